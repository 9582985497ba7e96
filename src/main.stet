// The command: runs one simulation, audits it and prints it.
import cli
import io
import ./audit
import ./options { Options }
import ./plan { Plan }
import ./printout
import ./simulation { Outcome }

fn main() -> u8 {
  // It never exits with 0 after an audit that found something, nor with a run left unaudited.
  claim every audit.findings(_, _) returned found {
    if not found.is_empty() { result != 0 }
  }

  claim if result == 0 {
    after simulation.run(_) returned _ { audit.findings called }
  }

  options = cli.read<Options>("baletally") catch e { return cli.report(e) }
  plan = options.plan()
  audit_and_print(plan, simulation.run(plan), options.timeline)
}

// Returns the exit code.
fn audit_and_print(plan: Plan, outcome: Outcome, has_timeline: Bool) -> u8 {
  findings = audit.findings(plan, outcome)
  io.with_stdout(add => {
    if has_timeline { add("{printout.timeline(plan, outcome)}\n") }
    add(printout.books(plan, outcome))
    add(printout.summary(outcome, findings))
  }) catch e {
    return io.report(3, "baletally: the output is incomplete: {e}")
  }

  if findings.is_empty() { 0 } else { 1 }
}
