// These tests run the real main on a simulated machine.
import system { FakeStdout }
import server/scenarios { CommandResult, run_command }
import ./helpers { calm }

fn with_tool(scene: fn()) { scenarios.run(main, autostart: false, scene) }

// Runs the command. The tests in command/ reach the private `main` through this.
pub fn run_tool(options: Str) -> CommandResult {
  var result = CommandResult {}
  scenarios.run(main, autostart: false, () => { result = run_command(options) })
  result
}

const no_faults = "--loss 0 --repeat 0 --delay 0 --random-crashes 0 --random-cuts 0"

fn expect_output(options: Str, output: Str) {
  with_tool(() => {
    expect run_command(options) == CommandResult { exit_code: 0, stdout: "{output}\n" }
  })
}

test "no shift that ends during a line's maintenance names it or waits for it" with scenarios {
  options = "{no_faults} --lines 2 --shifts 3 --shift-length 8h --bale-interval 15m"
    + " --maintenance 2:10h-50h --timeline --as-of 25h"
  expect_output(options, """
    08:00:40  shift 1 is closed with no line missing
    08:00:40  shift 1 is final: 37,432 kg, including 0 kg of corrections
    10:00:00  line 2 goes into maintenance
    16:00:40  shift 2 is closed with no line missing
    16:00:40  shift 2 is final: 24,077 kg, including 0 kg of corrections
    24:00:40  shift 3 is closed with no line missing
    24:00:40  shift 3 is final: 11,991 kg, including 0 kg of corrections

    Books as of 25:00:00

    Shift 1, 00:00:00 to 08:00:00, closed with no line missing, final at 08:00:40
      kg          total  corrections     sum
      paper       6,050            0   6,050
      cardboard   9,020            0   9,020
      plastic     4,996            0   4,996
      aluminum    3,657            0   3,657
      steel      13,709            0  13,709
      all        37,432            0  37,432

    Shift 2, 08:00:00 to 16:00:00, closed with no line missing, final at 16:00:40
      kg          total  corrections     sum
      paper       4,996            0   4,996
      cardboard   4,972            0   4,972
      plastic     4,693            0   4,693
      aluminum    1,470            0   1,470
      steel       7,946            0   7,946
      all        24,077            0  24,077

    Shift 3, 16:00:00 to 24:00:00, closed with no line missing, final at 24:00:40
      kg          total  corrections     sum
      paper       3,262            0   3,262
      cardboard   2,509            0   2,509
      plastic     3,749            0   3,749
      aluminum    1,691            0   1,691
      steel         780            0     780
      all        11,991            0  11,991

    Audit passed: the books match the scales.
    """)
}

test "a shift that ends as a stop begins doesn't wait, and one that ends with it does"
    with scenarios {
  options = "{no_faults} --lines 1 --shifts 4 --shift-length 1h --bale-interval 10m"
    + " --maintenance 1:1h-3h --timeline --as-of 3h5m"
  expect_output(options, """
    01:00:00  line 1 goes into maintenance
    01:00:10  shift 1 is closed with no line missing
    01:00:10  shift 1 is final: 2,568 kg, including 0 kg of corrections
    02:00:10  shift 2 is closed with no line missing
    02:00:10  shift 2 is final: 0 kg, including 0 kg of corrections
    03:00:00  line 1 comes out of maintenance
    03:00:40  shift 3 is closed with no line missing
    03:00:40  shift 3 is final: 0 kg, including 0 kg of corrections

    Books as of 03:05:00

    Shift 1, 00:00:00 to 01:00:00, closed with no line missing, final at 01:00:10
      kg         total  corrections    sum
      paper          0            0      0
      cardboard    574            0    574
      plastic      360            0    360
      aluminum     569            0    569
      steel      1,065            0  1,065
      all        2,568            0  2,568

    Shift 2, 01:00:00 to 02:00:00, closed with no line missing, final at 02:00:10
      kg         total  corrections  sum
      paper          0            0    0
      cardboard      0            0    0
      plastic        0            0    0
      aluminum       0            0    0
      steel          0            0    0
      all            0            0    0

    Shift 3, 02:00:00 to 03:00:00, closed with no line missing, final at 03:00:40
      kg         total  corrections  sum
      paper          0            0    0
      cardboard      0            0    0
      plastic        0            0    0
      aluminum       0            0    0
      steel          0            0    0
      all            0            0    0

    Shift 4, 03:00:00 to 04:00:00, open
      kg         total  corrections  sum
      paper          0            0    0
      cardboard      0            0    0
      plastic        0            0    0
      aluminum       0            0    0
      steel          0            0    0
      all            0            0    0

    Audit passed: the books match the scales.
    """)
}

test "a line's stops that overlap or touch are one stop" with scenarios {
  options = "{no_faults} --lines 2 --shifts 2 --shift-length 1h --bale-interval 10m"
    + " --maintenance 2:30m-50m --maintenance 2:50m-1h10m --maintenance 2:1h5m-1h20m"
    + " --maintenance 1:1h30m-1h40m --timeline --as-of 1h50m"
  expect_output(options, """
    00:30:00  line 2 goes into maintenance
    01:00:40  shift 1 is closed with no line missing
    01:00:40  shift 1 is final: 3,880 kg, including 0 kg of corrections
    01:20:00  line 2 comes out of maintenance
    01:30:00  line 1 goes into maintenance
    01:40:00  line 1 comes out of maintenance

    Books as of 01:50:00

    Shift 1, 00:00:00 to 01:00:00, closed with no line missing, final at 01:00:40
      kg         total  corrections    sum
      paper        497            0    497
      cardboard      0            0      0
      plastic      685            0    685
      aluminum       0            0      0
      steel      2,698            0  2,698
      all        3,880            0  3,880

    Shift 2, 01:00:00 to 02:00:00, open
      kg         total  corrections    sum
      paper          0            0      0
      cardboard  1,464            0  1,464
      plastic      414            0    414
      aluminum     264            0    264
      steel          0            0      0
      all        2,142            0  2,142

    Audit passed: the books match the scales.
    """)
}

test "a line that a crash keeps down after its stop is silent from the stop's end" with scenarios {
  options = "{no_faults} --lines 2 --shifts 3 --shift-length 1h --bale-interval 10m"
    + " --maintenance 2:30m-1h50m5s --crash 2:1h40m-2h30m --timeline --as-of 2h15m"
  expect_output(options, """
    00:30:00  line 2 goes into maintenance
    01:00:40  shift 1 is closed with no line missing
    01:00:40  shift 1 is final: 3,880 kg, including 0 kg of corrections
    01:40:00  line 2 crashes
    01:50:05  line 2 comes out of maintenance
    01:55:10  line 2 is declared missing
    02:00:40  shift 2 is closed with line 2 missing

    Books as of 02:15:00

    Shift 1, 00:00:00 to 01:00:00, closed with no line missing, final at 01:00:40
      kg         total  corrections    sum
      paper        497            0    497
      cardboard      0            0      0
      plastic      685            0    685
      aluminum       0            0      0
      steel      2,698            0  2,698
      all        3,880            0  3,880

    Shift 2, 01:00:00 to 02:00:00, closed with line 2 missing, waiting for line 2
      kg         total  corrections    sum
      paper          0            0      0
      cardboard    937            0    937
      plastic        0            0      0
      aluminum     579            0    579
      steel      1,044            0  1,044
      all        2,560            0  2,560

    Shift 3, 02:00:00 to 03:00:00, open
      kg         total  corrections    sum
      paper        677            0    677
      cardboard      0            0      0
      plastic      409            0    409
      aluminum     290            0    290
      steel          0            0      0
      all        1,376            0  1,376

    Audit passed: the books match the scales.
    """)
}

test "a stop doesn't excuse another line, and outlasts the aggregator's crash" with scenarios {
  options = "{no_faults} --lines 3 --shifts 3 --shift-length 1h --bale-interval 20m"
    + " --maintenance 2:20m-2h30m --cut 3:45m-1h20m --crash aggregator:1h50m15s-2h10m15s"
    + " --timeline --as-of 2h20m"
  expect_output(options, """
    00:20:00  line 2 goes into maintenance
    00:45:00  line 3 is cut off
    00:49:40  line 3 is declared missing
    01:00:40  shift 1 is closed with line 3 missing
    01:20:00  line 3 is reconnected
    01:20:00  line 3 is heard from again
    01:20:00  shift 1 is corrected: 495 kg of paper, line 3's bale 2, weighed at 00:57:39
    01:20:00  shift 1 is final: 2,776 kg, including 495 kg of corrections
    01:50:15  the aggregator crashes
    02:10:15  the aggregator restarts
    02:10:40  shift 2 is closed with no line missing
    02:10:40  shift 2 is final: 3,189 kg, including 0 kg of corrections

    Books as of 02:20:00

    Shift 1, 00:00:00 to 01:00:00, closed with line 3 missing, final at 01:20:00
      kg         total  corrections    sum
      paper        571          495  1,066
      cardboard      0            0      0
      plastic        0            0      0
      aluminum       0            0      0
      steel      1,710            0  1,710
      all        2,281          495  2,776

    Shift 2, 01:00:00 to 02:00:00, closed with no line missing, final at 02:10:40
      kg         total  corrections    sum
      paper          0            0      0
      cardboard    530            0    530
      plastic    1,320            0  1,320
      aluminum     348            0    348
      steel        991            0    991
      all        3,189            0  3,189

    Shift 3, 02:00:00 to 03:00:00, open
      kg         total  corrections  sum
      paper          0            0    0
      cardboard    505            0  505
      plastic        0            0    0
      aluminum       0            0    0
      steel          0            0    0
      all          505            0  505

    Audit passed: the books match the scales.
    """)
}

test "a stop may begin at 0s, and every line may be in maintenance at once" with scenarios {
  options = "{no_faults} --lines 2 --shifts 2 --shift-length 1h --bale-interval 10m"
    + " --maintenance 1:0s-1h30m --maintenance 2:58m-1h10m --timeline --as-of 1h5m"
  expect_output(options, """
    00:00:00  line 1 goes into maintenance
    00:58:00  line 2 goes into maintenance
    01:00:10  shift 1 is closed with no line missing
    01:00:10  shift 1 is final: 3,134 kg, including 0 kg of corrections

    Books as of 01:05:00

    Shift 1, 00:00:00 to 01:00:00, closed with no line missing, final at 01:00:10
      kg         total  corrections    sum
      paper          0            0      0
      cardboard  1,052            0  1,052
      plastic    1,026            0  1,026
      aluminum       0            0      0
      steel      1,056            0  1,056
      all        3,134            0  3,134

    Shift 2, 01:00:00 to 02:00:00, open
      kg         total  corrections  sum
      paper          0            0    0
      cardboard      0            0    0
      plastic        0            0    0
      aluminum       0            0    0
      steel          0            0    0
      all            0            0    0

    Audit passed: the books match the scales.
    """)
}

test "a line that restarts during its stop is said to be still in maintenance" with scenarios {
  options = "{no_faults} --lines 2 --shifts 2 --shift-length 1h --bale-interval 10m"
    + " --silence-limit 10m --maintenance 2:30m-5h --crash 2:25m-40m7s --crash 2:1h10m-1h20m"
    + " --crash 2:4h-5h --timeline --as-of 6h"
  expect_output(options, """
    00:25:00  line 2 crashes
    00:30:00  line 2 goes into maintenance
    00:40:07  line 2 restarts, but is still in maintenance
    01:00:40  shift 1 is closed with no line missing
    01:00:40  shift 1 is final: 3,880 kg, including 0 kg of corrections
    01:10:00  line 2 crashes
    01:20:00  line 2 restarts, but is still in maintenance
    02:00:40  shift 2 is closed with no line missing
    02:00:40  shift 2 is final: 2,560 kg, including 0 kg of corrections
    04:00:00  line 2 crashes
    05:00:00  line 2 restarts
    05:00:00  line 2 comes out of maintenance

    Books as of 06:00:00

    Shift 1, 00:00:00 to 01:00:00, closed with no line missing, final at 01:00:40
      kg         total  corrections    sum
      paper        497            0    497
      cardboard      0            0      0
      plastic      685            0    685
      aluminum       0            0      0
      steel      2,698            0  2,698
      all        3,880            0  3,880

    Shift 2, 01:00:00 to 02:00:00, closed with no line missing, final at 02:00:40
      kg         total  corrections    sum
      paper          0            0      0
      cardboard    937            0    937
      plastic        0            0      0
      aluminum     579            0    579
      steel      1,044            0  1,044
      all        2,560            0  2,560

    Audit passed: the books match the scales.
    """)
}

// No options make the audit fail, so this spoils a run between the simulation and the audit.
test "a run that fails its audit says so, and exits with 1"
    with Stdout, Console = FakeStdout.new() {
  var outcome = simulation.run(calm)
  expect audit_and_print(calm, outcome, has_timeline: false) == 0
  outcome.closings[0].time = calm.shift_length
  expect audit_and_print(calm, outcome, has_timeline: false) == 1
  expect Stdout.out.ends_with("delayed.\nAudit FAILED: shift 1 closed before it was over.\n")
}

test "the books at a time end with the whole run's audit, even of what came later"
    with Stdout, Console = FakeStdout.new() {
  (good_outcome, snapshot) = simulation.run_with_snapshot(calm, 0)
  outcome = Outcome {
    ..good_outcome,
    final_times: good_outcome.final_times.filter((shift, _) => shift < 2),
  }

  expect audit_and_print(calm, outcome, has_timeline: false, snapshot: snapshot) == 1
  expect Stdout.out.ends_with("0\n\nAudit FAILED: shift 3 never became final.\n")
}
