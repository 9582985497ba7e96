// When a closed shift becomes final, and which lines it waits for until then.
import server/scenarios
import ./tool { expected_books, no_faults, printout_of, short_shifts }

with scenarios

test "the timeline and the books say when each shift is final" {
  printout = printout_of("{no_faults} --lines 2 --shifts 2 --cut 2:7h30m-9h --timeline")
  expect printout.timeline == """
    07:30:00  line 2 is cut off
    07:34:40  line 2 is declared missing
    08:00:40  shift 1 is closed with line 2 missing
    09:00:00  line 2 is reconnected
    09:00:00  line 2 is heard from again
    09:00:00  shift 1 is corrected: 274 kg of aluminum, line 2's bale 33, weighed at 07:33:32
    09:00:00  shift 1 is corrected: 348 kg of aluminum, line 2's bale 34, weighed at 07:41:48
    09:00:00  shift 1 is corrected: 329 kg of aluminum, line 2's bale 35, weighed at 07:44:14
    09:00:00  shift 1 is final: 37,432 kg, including 951 kg of corrections
    16:00:40  shift 2 is closed with no line missing
    16:00:40  shift 2 is final: 36,883 kg, including 0 kg of corrections
    """
  expect printout.headings() == [
    "Shift 1, 00:00:00 to 08:00:00, closed with line 2 missing, final at 09:00:00",
    "Shift 2, 08:00:00 to 16:00:00, closed with no line missing, final at 16:00:40",
  ]
  expect printout.books == expected_books("cut_over_a_changeover")
}

test "a shift that closes whole on a lossy network is final at once" {
  options = "--seed 3 --lines 2 --shifts 1 --random-crashes 0 --random-cuts 0 --loss 40"
  printout = printout_of(options)
  expect printout.headings()
    == ["Shift 1, 00:00:00 to 08:00:00, closed with no line missing, final at 08:00:40"]
  expect printout.books == expected_books("lossy_network")
}

test "a shift doesn't wait for a named line that had accounted for it" {
  options = "{no_faults} --lines 3 --shifts 4 --shift-length 1h --bale-interval 20m"
    + " --cut 2:1h15s-2h --crash 3:59m-1h1s --crash 3:1h5s-3h --as-of 2h --timeline"
  printout = printout_of(options)
  expect printout.timeline == """
    00:59:00  line 3 crashes
    01:00:01  line 3 restarts
    01:00:05  line 3 crashes
    01:00:15  line 2 is cut off
    01:05:10  line 2 is declared missing
    01:05:10  line 3 is declared missing
    01:05:10  shift 1 is closed with lines 2, 3 missing
    02:00:00  line 2 is reconnected
    """
  expect printout.headings() == [
    "Shift 1, 00:00:00 to 01:00:00, closed with lines 2, 3 missing, waiting for line 2",
    "Shift 2, 01:00:00 to 02:00:00, open",
    "Shift 3, 02:00:00 to 03:00:00, open",
  ]
  expect printout.books == expected_books("named_but_not_awaited")
}

test "a shift waits for a dead line, and after the run the books are finished" {
  options = "{no_faults} {short_shifts} --lines 2 --shifts 1"
    + " --crash 2:1h15s-50h --as-of 100h --timeline"
  printout = printout_of(options)
  expect printout.timeline == """
    01:00:15  line 2 crashes
    01:05:10  line 2 is declared missing
    01:05:10  shift 1 is closed with line 2 missing
    50:00:00  line 2 restarts
    50:00:00  line 2 is heard from again
    50:00:00  shift 1 is final: 5,958 kg, including 0 kg of corrections
    """
  expect printout.headings()
    == ["Shift 1, 00:00:00 to 01:00:00, closed with line 2 missing, final at 50:00:00"]
  expect printout.books == expected_books("dead_line")
}

test "a shift still waits for a line that's back, and sending its backlog" {
  options = "{no_faults} --lines 1 --shifts 2 --shift-length 1h --bale-interval 30s"
    + " --cut 1:30m-1h50m --as-of 1h50m15s"
  printout = printout_of(options)
  expect printout.headings() == [
    "Shift 1, 00:00:00 to 01:00:00, closed with line 1 missing, waiting for line 1",
    "Shift 2, 01:00:00 to 02:00:00, open",
  ]
  expect printout.books == expected_books("backlog_on_its_way")
}
