// The report that a line sends as its stop begins, and what happens while it can't get through.
import server/scenarios
import ./tool { expected_books, no_faults, printout_of, short_shifts }

with scenarios

test "a last report that's lost is sent again, so the books are as if it hadn't been" {
  options = "{no_faults} --lines 2 --shifts 3 --maintenance 2:10h-50h --timeline --as-of 25h"
  lost = printout_of("{options} --crash aggregator:10h-10h1s")
  expect lost.timeline == """
    08:00:40  shift 1 is closed with no line missing
    08:00:40  shift 1 is final: 37,432 kg, including 0 kg of corrections
    10:00:00  the aggregator crashes
    10:00:00  line 2 goes into maintenance
    10:00:01  the aggregator restarts
    16:00:40  shift 2 is closed with no line missing
    16:00:40  shift 2 is final: 24,077 kg, including 0 kg of corrections
    24:00:40  shift 3 is closed with no line missing
    24:00:40  shift 3 is final: 11,991 kg, including 0 kg of corrections
    """
  expect lost.books == printout_of(options).books
}

test "a line that's cut off repeats its last report until it's reconnected" {
  options = "{no_faults} {short_shifts} --lines 2 --shifts 2"
    + " --maintenance 2:30m-5h --cut 2:10m-1h20m15s --timeline --as-of 2h5m"
  printout = printout_of(options)
  expect printout.timeline == """
    00:10:00  line 2 is cut off
    00:14:40  line 2 is declared missing
    00:30:00  line 2 goes into maintenance
    01:00:40  shift 1 is closed with line 2 missing
    01:20:15  line 2 is reconnected
    01:20:30  line 2 is heard from again
    01:20:30  shift 1 is corrected: 335 kg of plastic, line 2's bale 1, weighed at 00:10:24
    01:20:30  shift 1 is corrected: 1056 kg of steel, line 2's bale 2, weighed at 00:24:21
    01:20:30  shift 1 is final: 3,880 kg, including 1,391 kg of corrections
    02:00:40  shift 2 is closed with no line missing
    02:00:40  shift 2 is final: 2,560 kg, including 0 kg of corrections
    """
  expect printout.books == expected_books("last_report_cut_off")
}

test "if no last report arrives, only the shift that the stop interrupts names the line" {
  options = "{no_faults} --lines 2 --shifts 3 --maintenance 2:10h-50h --cut 2:9h55m30s-50h"
  expect printout_of("{options} --timeline").timeline.lines()[2..] == [
    "09:55:30  line 2 is cut off",
    "10:00:00  line 2 goes into maintenance",
    "16:00:40  line 2 is declared missing",
    "16:00:40  shift 2 is closed with line 2 missing",
    "24:00:40  shift 3 is closed with no line missing",
    "24:00:40  shift 3 is final: 11,991 kg, including 0 kg of corrections",
    "50:00:00  line 2 is reconnected",
    "50:00:00  line 2 comes out of maintenance",
    "50:00:00  line 2 is heard from again",
    "50:00:00  shift 2 is corrected: 794 kg of steel, line 2's bale 45, weighed at 09:55:41",
    "50:00:00  shift 2 is final: 24,077 kg, including 794 kg of corrections",
  ]
  expect printout_of("{options} --timeline --as-of 30h").headings()[1..] == [
    "Shift 2, 08:00:00 to 16:00:00, closed with line 2 missing, waiting for line 2",
    "Shift 3, 16:00:00 to 24:00:00, closed with no line missing, final at 24:00:40",
  ]
}

test "a lost last report does no harm if no shift ends during the stop" {
  options = "{no_faults} --maintenance 2:10h-12h --cut 2:9h59m-{each(11, 12)}h --timeline"
  printout = printout_of(options)
  text = printout.timeline + printout.books
  expect not text.contains("declared") and not text.contains("with line")
}

test "a line in maintenance isn't declared missing once the work is final" {
  options = "{no_faults} --lines 2 --shifts 1 --maintenance 2:9h-20h --cut 2:8h59m-19h --timeline"
  expect printout_of(options).timeline.lines()[2..] == [
    "08:59:00  line 2 is cut off",
    "09:00:00  line 2 goes into maintenance",
    "19:00:00  line 2 is reconnected",
    "20:00:00  line 2 comes out of maintenance",
  ]
}

test "a stop after the work makes no line missing, even if no last report arrives" {
  options = "{no_faults} {short_shifts} --lines 2 --shifts 1"
    + " --maintenance 2:1h10m-4h --cut 2:1h9m-4h1s --timeline --as-of 5h"
  printout = printout_of(options)
  expect printout.timeline == """
    01:00:40  shift 1 is closed with no line missing
    01:00:40  shift 1 is final: 5,958 kg, including 0 kg of corrections
    01:09:00  line 2 is cut off
    01:10:00  line 2 goes into maintenance
    04:00:00  line 2 comes out of maintenance
    04:00:01  line 2 is reconnected
    """
  expect printout.books == expected_books("stop_after_the_work")
}

test "a shift within a stop can be final while an earlier one waits for the last report" {
  options = "{no_faults} {short_shifts} --lines 2 --shifts 3"
    + " --cut 2:20m-4h --maintenance 2:30m-4h --timeline --as-of 2h10m"
  printout = printout_of(options)
  expect printout.timeline == """
    00:20:00  line 2 is cut off
    00:24:40  line 2 is declared missing
    00:30:00  line 2 goes into maintenance
    01:00:40  shift 1 is closed with line 2 missing
    02:00:40  shift 2 is closed with no line missing
    02:00:40  shift 2 is final: 2,560 kg, including 0 kg of corrections
    """
  expect printout.books == expected_books("final_out_of_order")
}
