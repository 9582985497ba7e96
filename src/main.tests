// The command's exit codes. Its other tests are in command/, by subject.
import system { FakeStdout }
import server/scenarios { CommandResult, run_command }
import ./helpers { calm }

// Runs the real main on a simulated machine. It's here since main is private to this module.
pub fn run_tool(options: Str) -> CommandResult {
  var result = CommandResult {}
  scenarios.run(main, autostart: false, () => { result = run_command(options) })
  result
}

// No options make the audit fail, so this spoils a run between the simulation and the audit.
test "a run that fails its audit says so, and exits with 1"
    with Stdout, Console = FakeStdout.new() {
  var outcome = simulation.run(calm)
  expect audit_and_print(calm, outcome, has_timeline: false) == 0
  outcome.closings[0].time = calm.shift_length
  expect audit_and_print(calm, outcome, has_timeline: false) == 1
  expect Stdout.out.ends_with("delayed.\nAudit FAILED: shift 1 closed before it was over.\n")
}

test "the books at a time end with the whole run's audit, even of what came later"
    with Stdout, Console = FakeStdout.new() {
  (good_outcome, snapshot) = simulation.run_with_snapshot(calm, 0)
  outcome = Outcome {
    ..good_outcome,
    final_times: good_outcome.final_times.filter((shift, _) => shift < 2),
  }

  expect audit_and_print(calm, outcome, has_timeline: false, snapshot: snapshot) == 1
  expect Stdout.out.ends_with("0\n\nAudit FAILED: shift 3 never became final.\n")
}
