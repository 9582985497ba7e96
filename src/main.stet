// The command: runs one simulation, audits it and prints it.
import cli
import io
import ./audit
import ./options { read_options }
import ./plan { Plan }
import ./printout
import ./simulation { Outcome, Snapshot }

fn main() -> u8 {
  // It never exits with 0 after an audit that found something, nor with a run left unaudited.
  claim every audit.findings(_, _) returned found {
    if not found.is_empty() { result != 0 }
  }

  claim if result == 0 {
    after simulation.run(_) returned _ { audit.findings called }
  }

  claim if result == 0 {
    after simulation.run_with_snapshot(_, _) returned _ { audit.findings called }
  }

  options = read_options() catch e { return cli.report(e) }
  plan = options.plan()
  if options.as_of is some(time) {
    (outcome, snapshot) = simulation.run_with_snapshot(plan, time.ms())
    return audit_and_print(plan, outcome, options.timeline, snapshot)
  }

  audit_and_print(plan, simulation.run(plan), options.timeline)
}

// Returns the exit code. With a snapshot, the audit is still of the whole run.
fn audit_and_print(
  plan: Plan,
  outcome: Outcome,
  has_timeline: Bool,
  snapshot: Snapshot? = none,
) -> u8 {
  findings = audit.findings(plan, outcome)
  io.with_stdout(add => {
    if has_timeline { add("{printout.timeline(outcome, until: snapshot?.time)}\n") }

    if snapshot is some(saved) {
      add(printout.books_as_of(plan, saved))
    } else {
      add(printout.books(plan, outcome))
      add(printout.counts(outcome))
    }

    add(printout.verdict(findings))
  }) catch e {
    return io.report(3, "baletally: the output is incomplete: {e}")
  }

  if findings.is_empty() { 0 } else { 1 }
}
