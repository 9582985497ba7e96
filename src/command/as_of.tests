// The books at a given time.
import server/scenarios
import ./tool { expected_books, no_faults, printout_of }

with scenarios

test "the books at a time show a shift that waits, and what has arrived of an open one" {
  printout = printout_of("{no_faults} --lines 2 --shifts 2 --cut 2:7h30m-9h --as-of 8h30m")
  expect printout.headings() == [
    "Shift 1, 00:00:00 to 08:00:00, closed with line 2 missing, waiting for line 2",
    "Shift 2, 08:00:00 to 16:00:00, open",
  ]
  expect printout.sums() == ["36,481", "751"]
  expect printout.books == expected_books("waiting_and_open")
}

test "while the aggregator is down, the books are as it last saved them" {
  options = "{no_faults} --lines 1 --shifts 3 --shift-length 1h --bale-interval 30m"
    + " --cut 1:40m-55m --crash aggregator:50m-2h10m --crash aggregator:2h11m-2h12m"
    + " --crash aggregator:2h20m-2h50m --as-of 2h40m --timeline"
  printout = printout_of(options)
  expect printout.timeline == """
    00:40:00  line 1 is cut off
    00:44:40  line 1 is declared missing
    00:50:00  the aggregator crashes
    00:55:00  line 1 is reconnected
    02:10:00  the aggregator restarts
    02:10:00  shift 1 is closed with line 1 missing
    02:10:00  shift 2 is closed with line 1 missing
    02:10:00  line 1 is heard from again
    02:10:00  shift 1 is corrected: 360 kg of plastic, line 1's bale 1, weighed at 00:42:10
    02:10:00  shift 2 is corrected: 257 kg of aluminum, line 1's bale 2, weighed at 01:05:39
    02:10:00  shift 2 is corrected: 574 kg of cardboard, line 1's bale 3, weighed at 01:09:55
    02:10:00  shift 2 is corrected: 1065 kg of steel, line 1's bale 4, weighed at 01:43:01
    02:10:00  shift 1 is final: 360 kg, including 360 kg of corrections
    02:10:00  shift 2 is final: 1,896 kg, including 1,896 kg of corrections
    02:11:00  the aggregator crashes
    02:12:00  the aggregator restarts
    02:20:00  the aggregator crashes
    """
  expect printout.sums() == ["360", "1,896", "0"]
  expect printout.books == expected_books("aggregator_down")
}

test "the books at 0s have just the first shift, and it's open" {
  printout = printout_of("--as-of 0s")
  expect printout.books.starts_with("Books as of 00:00:00\n\nShift 1, ")
  expect printout.headings() == ["Shift 1, 00:00:00 to 08:00:00, open"]
}
