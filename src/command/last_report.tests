// The report that a line sends as its stop begins, and what happens while it can't get through.
import server/scenarios
import ./tool { expected_books, no_faults, printout_of, short_shifts }

with scenarios

test "a shift within a stop can be final while an earlier one waits for the last report" {
  options = "{no_faults} {short_shifts} --lines 2 --shifts 3"
    + " --cut 2:20m-4h --maintenance 2:30m-4h --timeline --as-of 2h10m"
  printout = printout_of(options)
  expect printout.timeline == """
    00:20:00  line 2 is cut off
    00:24:40  line 2 is declared missing
    00:30:00  line 2 goes into maintenance
    01:00:40  shift 1 is closed with line 2 missing
    02:00:40  shift 2 is closed with no line missing
    02:00:40  shift 2 is final: 2,560 kg, including 0 kg of corrections
    """
  expect printout.books == expected_books("final_out_of_order")
}
