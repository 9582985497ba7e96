// Planned stops, and how they go together with crashes and cuts.
import server/scenarios
import ./tool { expected_books, no_faults, printout_of, short_shifts }

with scenarios

test "a crash that ends as a stop begins is over first" {
  options = "{no_faults} {short_shifts} --lines 2 --shifts 2"
    + " --crash 2:27m-30m --maintenance 2:30m-2h --timeline --as-of 1h5m"
  printout = printout_of(options)
  expect printout.timeline == """
    00:27:00  line 2 crashes
    00:30:00  line 2 restarts
    00:30:00  line 2 goes into maintenance
    01:00:40  shift 1 is closed with no line missing
    01:00:40  shift 1 is final: 3,880 kg, including 0 kg of corrections
    """
  expect printout.books == expected_books("crash_ends_as_stop_begins")
}

test "a stop's end starts a missing line's silence again, but it's declared missing just once" {
  options = "{no_faults} {short_shifts} --lines 2 --shifts 3"
    + " --crash 2:20m15s-2h30m --maintenance 2:1h5m-1h57m --timeline --as-of 2h40m"
  printout = printout_of(options)
  expect printout.timeline == """
    00:20:15  line 2 crashes
    00:25:10  line 2 is declared missing
    01:00:40  shift 1 is closed with line 2 missing
    01:05:00  line 2 goes into maintenance
    01:57:00  line 2 comes out of maintenance
    02:02:10  shift 2 is closed with line 2 missing
    02:30:00  line 2 restarts
    02:30:00  line 2 is heard from again
    02:30:00  shift 1 is final: 2,824 kg, including 0 kg of corrections
    02:30:00  shift 2 is final: 2,560 kg, including 0 kg of corrections
    """
  expect printout.books == expected_books("stop_within_a_crash")
}

test "a seed gives just this run of a stop on a bad network" {
  options = "--seed 5 --lines 2 --shifts 2 --shift-length 1h --bale-interval 15m --loss 60"
    + " --repeat 30 --delay 50 --random-crashes 2 --random-cuts 2 --max-outage 30m"
    + " --maintenance 2:40m-2h30m --timeline"
  printout = printout_of(options)
  expect printout.timeline == """
    00:00:11  line 2 is cut off
    00:02:02  line 2 is reconnected
    00:28:09  the aggregator crashes
    00:37:38  the aggregator restarts
    00:40:00  line 2 goes into maintenance
    01:00:40  shift 1 is closed with no line missing
    01:00:40  shift 1 is final: 1,517 kg, including 0 kg of corrections
    01:06:30  the aggregator is cut off
    01:06:31  line 2 crashes
    01:11:40  line 1 is declared missing
    01:12:01  the aggregator is reconnected
    01:13:00  line 1 is heard from again
    01:17:33  line 2 restarts, but is still in maintenance
    02:03:10  shift 2 is closed with no line missing
    02:03:10  shift 2 is final: 2,728 kg, including 0 kg of corrections
    02:30:00  line 2 comes out of maintenance
    """
  expect printout.books == expected_books("stop_on_a_bad_network")
}
