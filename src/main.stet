// The command: runs one simulation, audits it and prints it.
import cli
import io
import ./audit
import ./options { Options }
import ./printout
import ./simulation

fn main() -> u8 {
  options = cli.read<Options>("baletally") catch e { return cli.report(e) }
  plan = options.plan()
  outcome = simulation.run(plan)
  findings = audit.findings(plan, outcome)
  io.with_stdout(add => {
    if options.timeline { add("{printout.timeline(plan, outcome)}\n") }
    add(printout.books(plan, outcome))
    add(printout.summary(outcome, findings))
  }) catch e {
    return io.report(3, "baletally: the output is incomplete: {e}")
  }

  if findings.is_empty() { 0 } else { 1 }
}
