// Planned stops, and how they go together with crashes and cuts.
import server/scenarios
import ./tool { expected_books, no_faults, printout_of, short_shifts }

with scenarios

test "no shift that ends during a line's maintenance names it or waits for it" {
  options = "{no_faults} --lines 2 --shifts 3" + " --maintenance 2:10h-50h --timeline --as-of 25h"
  printout = printout_of(options)
  expect printout.timeline == """
    08:00:40  shift 1 is closed with no line missing
    08:00:40  shift 1 is final: 37,432 kg, including 0 kg of corrections
    10:00:00  line 2 goes into maintenance
    16:00:40  shift 2 is closed with no line missing
    16:00:40  shift 2 is final: 24,077 kg, including 0 kg of corrections
    24:00:40  shift 3 is closed with no line missing
    24:00:40  shift 3 is final: 11,991 kg, including 0 kg of corrections
    """
  expect printout.books == expected_books("long_stop")
}

test "a shift that ends as a stop begins doesn't wait, and one that ends with it does" {
  options = "{no_faults} {short_shifts} --lines 1 --shifts 4"
    + " --maintenance 1:1h-3h --timeline --as-of 3h5m"
  printout = printout_of(options)
  expect printout.timeline == """
    01:00:00  line 1 goes into maintenance
    01:00:10  shift 1 is closed with no line missing
    01:00:10  shift 1 is final: 2,568 kg, including 0 kg of corrections
    02:00:10  shift 2 is closed with no line missing
    02:00:10  shift 2 is final: 0 kg, including 0 kg of corrections
    03:00:00  line 1 comes out of maintenance
    03:00:40  shift 3 is closed with no line missing
    03:00:40  shift 3 is final: 0 kg, including 0 kg of corrections
    """
  expect printout.books == expected_books("stop_at_changeovers")
}

test "a line's stops that overlap or touch are one stop" {
  options = "{no_faults} {short_shifts} --lines 2 --shifts 2"
    + " --maintenance 2:30m-50m --maintenance 2:50m-1h10m --maintenance 2:1h5m-1h20m"
    + " --maintenance 1:1h30m-1h40m --timeline --as-of 1h50m"
  printout = printout_of(options)
  expect printout.timeline == """
    00:30:00  line 2 goes into maintenance
    01:00:40  shift 1 is closed with no line missing
    01:00:40  shift 1 is final: 3,880 kg, including 0 kg of corrections
    01:20:00  line 2 comes out of maintenance
    01:30:00  line 1 goes into maintenance
    01:40:00  line 1 comes out of maintenance
    """
  expect printout.books == expected_books("merged_stops")
}

test "a stop may begin at 0s, and every line may be in maintenance at once" {
  options = "{no_faults} {short_shifts} --lines 2 --shifts 2"
    + " --maintenance 1:0s-1h30m --maintenance 2:58m-1h10m --timeline --as-of 1h5m"
  printout = printout_of(options)
  expect printout.timeline == """
    00:00:00  line 1 goes into maintenance
    00:58:00  line 2 goes into maintenance
    01:00:10  shift 1 is closed with no line missing
    01:00:10  shift 1 is final: 3,134 kg, including 0 kg of corrections
    """
  expect printout.books == expected_books("every_line_stopped")
}

test "a stop doesn't excuse another line, and outlasts the aggregator's crash" {
  options = "{no_faults} --lines 3 --shifts 3 --shift-length 1h --bale-interval 20m"
    + " --maintenance 2:20m-2h30m --cut 3:45m-1h20m --crash aggregator:1h50m15s-2h10m15s"
    + " --timeline --as-of 2h20m"
  printout = printout_of(options)
  expect printout.timeline == """
    00:20:00  line 2 goes into maintenance
    00:45:00  line 3 is cut off
    00:49:40  line 3 is declared missing
    01:00:40  shift 1 is closed with line 3 missing
    01:20:00  line 3 is reconnected
    01:20:00  line 3 is heard from again
    01:20:00  shift 1 is corrected: 495 kg of paper, line 3's bale 2, weighed at 00:57:39
    01:20:00  shift 1 is final: 2,776 kg, including 495 kg of corrections
    01:50:15  the aggregator crashes
    02:10:15  the aggregator restarts
    02:10:40  shift 2 is closed with no line missing
    02:10:40  shift 2 is final: 3,189 kg, including 0 kg of corrections
    """
  expect printout.books == expected_books("stop_among_faults")
}

test "a line that restarts during its stop is said to be still in maintenance" {
  options = "{no_faults} {short_shifts} --lines 2 --shifts 2 --silence-limit 10m"
    + " --maintenance 2:30m-5h --crash 2:25m-40m7s --crash 2:1h10m-1h20m --crash 2:4h-5h"
    + " --timeline --as-of 6h"
  printout = printout_of(options)
  expect printout.timeline == """
    00:25:00  line 2 crashes
    00:30:00  line 2 goes into maintenance
    00:40:07  line 2 restarts, but is still in maintenance
    01:00:40  shift 1 is closed with no line missing
    01:00:40  shift 1 is final: 3,880 kg, including 0 kg of corrections
    01:10:00  line 2 crashes
    01:20:00  line 2 restarts, but is still in maintenance
    02:00:40  shift 2 is closed with no line missing
    02:00:40  shift 2 is final: 2,560 kg, including 0 kg of corrections
    04:00:00  line 2 crashes
    05:00:00  line 2 restarts
    05:00:00  line 2 comes out of maintenance
    """
  expect printout.books == expected_books("restart_in_a_stop")
}

test "a line that a crash keeps down after its stop is silent from the stop's end" {
  options = "{no_faults} {short_shifts} --lines 2 --shifts 3"
    + " --maintenance 2:30m-1h50m5s --crash 2:1h40m-2h30m --timeline --as-of 2h15m"
  printout = printout_of(options)
  expect printout.timeline == """
    00:30:00  line 2 goes into maintenance
    01:00:40  shift 1 is closed with no line missing
    01:00:40  shift 1 is final: 3,880 kg, including 0 kg of corrections
    01:40:00  line 2 crashes
    01:50:05  line 2 comes out of maintenance
    01:55:10  line 2 is declared missing
    02:00:40  shift 2 is closed with line 2 missing
    """
  expect printout.books == expected_books("crash_outlasts_a_stop")
}

test "a crash that ends as a stop begins is over first" {
  options = "{no_faults} {short_shifts} --lines 2 --shifts 2"
    + " --crash 2:27m-30m --maintenance 2:30m-2h --timeline --as-of 1h5m"
  printout = printout_of(options)
  expect printout.timeline == """
    00:27:00  line 2 crashes
    00:30:00  line 2 restarts
    00:30:00  line 2 goes into maintenance
    01:00:40  shift 1 is closed with no line missing
    01:00:40  shift 1 is final: 3,880 kg, including 0 kg of corrections
    """
  expect printout.books == expected_books("crash_ends_as_stop_begins")
}

test "a stop's end starts a missing line's silence again, but it's declared missing just once" {
  options = "{no_faults} {short_shifts} --lines 2 --shifts 3"
    + " --crash 2:20m15s-2h30m --maintenance 2:1h5m-1h57m --timeline --as-of 2h40m"
  printout = printout_of(options)
  expect printout.timeline == """
    00:20:15  line 2 crashes
    00:25:10  line 2 is declared missing
    01:00:40  shift 1 is closed with line 2 missing
    01:05:00  line 2 goes into maintenance
    01:57:00  line 2 comes out of maintenance
    02:02:10  shift 2 is closed with line 2 missing
    02:30:00  line 2 restarts
    02:30:00  line 2 is heard from again
    02:30:00  shift 1 is final: 2,824 kg, including 0 kg of corrections
    02:30:00  shift 2 is final: 2,560 kg, including 0 kg of corrections
    """
  expect printout.books == expected_books("stop_within_a_crash")
}

test "a seed gives just this run of a stop on a bad network" {
  options = "--seed 5 --lines 2 --shifts 2 --shift-length 1h --bale-interval 15m --loss 60"
    + " --repeat 30 --delay 50 --random-crashes 2 --random-cuts 2 --max-outage 30m"
    + " --maintenance 2:40m-2h30m --timeline"
  printout = printout_of(options)
  expect printout.timeline == """
    00:00:11  line 2 is cut off
    00:02:02  line 2 is reconnected
    00:28:09  the aggregator crashes
    00:37:38  the aggregator restarts
    00:40:00  line 2 goes into maintenance
    01:00:40  shift 1 is closed with no line missing
    01:00:40  shift 1 is final: 1,517 kg, including 0 kg of corrections
    01:06:30  the aggregator is cut off
    01:06:31  line 2 crashes
    01:11:40  line 1 is declared missing
    01:12:01  the aggregator is reconnected
    01:13:00  line 1 is heard from again
    01:17:33  line 2 restarts, but is still in maintenance
    02:03:10  shift 2 is closed with no line missing
    02:03:10  shift 2 is final: 2,728 kg, including 0 kg of corrections
    02:30:00  line 2 comes out of maintenance
    """
  expect printout.books == expected_books("stop_on_a_bad_network")
}
