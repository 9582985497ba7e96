// Crashes and cuts: who is declared missing, and when each shift closes.
import server/scenarios
import ./tool { expected_books, no_faults, no_random_outages, printout_of, short_shifts }

with scenarios

test "a line that's cut off over a changeover is named, and corrects its shift" {
  printout = printout_of("{no_random_outages} --lines 2 --shifts 2 --cut 2:7h30m-9h --timeline")
  expect printout.timeline == """
    07:30:00  line 2 is cut off
    07:34:10  line 2 is declared missing
    08:01:10  shift 1 is closed with line 2 missing
    09:00:00  line 2 is reconnected
    09:00:00  line 2 is heard from again
    09:00:00  shift 1 is corrected: 274 kg of aluminum, line 2's bale 33, weighed at 07:33:32
    09:00:00  shift 1 is corrected: 348 kg of aluminum, line 2's bale 34, weighed at 07:41:48
    09:00:00  shift 1 is corrected: 329 kg of aluminum, line 2's bale 35, weighed at 07:44:14
    09:00:00  shift 1 is final: 37,432 kg, including 951 kg of corrections
    16:00:40  shift 2 is closed with no line missing
    16:00:40  shift 2 is final: 36,883 kg, including 0 kg of corrections
    """
  expect printout.books.lines().first_items(6) == [
    "Shift 1, 00:00:00 to 08:00:00, closed with line 2 missing, final at 09:00:00",
    "  kg          total  corrections  weighed",
    "  paper       6,050            0    6,050",
    "  cardboard   9,020            0    9,020",
    "  plastic     4,996            0    4,996",
    "  aluminum    2,706          951    3,657",
  ]
  expect printout.books.ends_with("Audit passed: the books match the scales.\n")
}

test "with a longer silence limit, the shift waits for that line instead" {
  options = "{no_random_outages} --lines 2 --shifts 2 --cut 2:7h30m-9h --silence-limit 2h"
  books = printout_of(options).books
  expect books.lines()[0]
    == "Shift 1, 00:00:00 to 08:00:00, closed with no line missing, final at 09:00:10"
  expect books.contains("  aluminum    3,657            0    3,657\n")
}

test "a shift that ends while the aggregator is down closes once it's back" {
  options = "{no_random_outages} --lines 2 --shifts 2 --loss 0 --delay 0"
    + " --crash aggregator:7h-9h --timeline"
  expect printout_of(options).timeline.lines().first_items(3) == [
    "07:00:00  the aggregator crashes",
    "09:00:00  the aggregator restarts",
    "09:00:00  shift 1 is closed with no line missing",
  ]
}

test "a dead line can't hold a shift open while the aggregator keeps restarting" {
  var options = "{no_faults} --lines 2 --shifts 2 --crash 1:1h-15h --timeline"
  for minute in 470..=718 by 4 { options.add(" --crash aggregator:{minute}m-{minute}m5s") }
  timeline = printout_of(options).timeline
  expect timeline.lines().filter(line => not line.contains("aggregator")).first_items(5) == [
    "01:00:00  line 1 crashes",
    "01:04:40  line 1 is declared missing",
    "08:00:40  shift 1 is closed with line 1 missing",
    "15:00:00  line 1 restarts",
    "15:00:00  line 1 is heard from again",
  ]
}

test "a run goes on until a missing line is heard from again" {
  options =
    "{no_faults} {short_shifts} --lines 2 --shifts 1" + " --crash 2:2h-3h --timeline --as-of 4h"
  printout = printout_of(options)
  expect printout.timeline == """
    01:00:40  shift 1 is closed with no line missing
    01:00:40  shift 1 is final: 5,958 kg, including 0 kg of corrections
    02:00:00  line 2 crashes
    02:04:40  line 2 is declared missing
    03:00:00  line 2 restarts
    03:00:00  line 2 is heard from again
    """
  expect printout.books == expected_books("heard_after_the_work")
}

test "a line whose crash and cut end together restarts first, and is heard 30 seconds later" {
  options = "{no_faults} {short_shifts} --lines 2 --shifts 2"
    + " --cut 2:20m-1h10m --crash 2:50m-1h10m --timeline --as-of 1h30m"
  printout = printout_of(options)
  expect printout.timeline == """
    00:20:00  line 2 is cut off
    00:24:40  line 2 is declared missing
    00:50:00  line 2 crashes
    01:00:40  shift 1 is closed with line 2 missing
    01:10:00  line 2 restarts
    01:10:00  line 2 is reconnected
    01:10:30  line 2 is heard from again
    01:10:30  shift 1 is corrected: 1056 kg of steel, line 2's bale 2, weighed at 00:24:21
    01:10:30  shift 1 is corrected: 405 kg of plastic, line 2's bale 3, weighed at 00:37:44
    01:10:30  shift 1 is corrected: 286 kg of plastic, line 2's bale 4, weighed at 00:39:20
    01:10:30  shift 1 is corrected: 481 kg of cardboard, line 2's bale 5, weighed at 00:40:37
    01:10:30  shift 1 is corrected: 571 kg of cardboard, line 2's bale 6, weighed at 00:44:51
    01:10:30  shift 1 is final: 5,623 kg, including 2,799 kg of corrections
    """
  expect printout.books == expected_books("crash_and_cut_end_together")
}

test "an aggregator that's cut off declares every line missing" {
  options = "{no_faults} {short_shifts} --lines 2 --shifts 2"
    + " --cut aggregator:45m15s-1h15m15s --timeline --as-of 1h30m"
  printout = printout_of(options)
  expect printout.timeline == """
    00:45:15  the aggregator is cut off
    00:50:10  line 1 is declared missing
    00:50:10  line 2 is declared missing
    01:00:10  shift 1 is closed with lines 1, 2 missing
    01:15:15  the aggregator is reconnected
    01:15:30  line 2 is heard from again
    01:15:30  shift 1 is corrected: 335 kg of plastic, line 2's bale 7, weighed at 00:59:52
    01:15:30  line 1 is heard from again
    01:15:30  shift 1 is corrected: 723 kg of steel, line 1's bale 4, weighed at 00:52:32
    01:15:30  shift 1 is final: 5,958 kg, including 1,058 kg of corrections
    """
  expect printout.books == expected_books("aggregator_cut_off")
}

test "a seed gives just this run of random crashes and cuts" {
  options = "--seed 7 --lines 3 --shifts 2 --shift-length 1h --bale-interval 15m --max-outage 40m"
    + " --timeline"
  printout = printout_of(options)
  expect printout.timeline == """
    00:05:47  the aggregator is cut off
    00:08:55  the aggregator is reconnected
    00:16:16  line 3 is cut off
    00:20:04  line 2 is cut off
    00:25:25  line 1 crashes
    00:26:10  line 3 is declared missing
    00:27:10  line 2 is declared missing
    00:27:22  line 2 is reconnected
    00:28:00  line 2 is heard from again
    00:30:10  line 1 is declared missing
    00:32:27  line 3 crashes
    00:46:16  line 3 restarts
    00:46:59  line 3 is reconnected
    00:47:08  line 3 is heard from again
    00:50:33  line 1 restarts
    00:51:03  line 1 is heard from again
    00:57:16  line 3 crashes
    01:02:20  line 3 is declared missing
    01:02:20  shift 1 is closed with line 3 missing
    01:02:42  line 3 is cut off
    01:11:20  line 3 is reconnected
    01:12:43  the aggregator is cut off
    01:14:53  line 2 is cut off
    01:17:10  line 1 is declared missing
    01:17:40  line 2 is declared missing
    01:23:48  line 3 is cut off
    01:25:17  line 3 restarts
    01:31:51  the aggregator is reconnected
    01:32:03  line 1 is heard from again
    01:38:38  line 2 is reconnected
    01:39:30  line 2 is heard from again
    01:51:29  the aggregator crashes
    01:54:37  line 3 is reconnected
    01:55:54  the aggregator is cut off
    02:04:56  the aggregator restarts
    02:06:52  the aggregator is reconnected
    02:07:10  shift 2 is closed with line 3 missing
    02:07:17  line 3 is heard from again
    02:07:17  shift 2 is corrected: 816 kg of steel, line 3's bale 4, weighed at 01:34:45
    02:07:17  shift 1 is final: 4,951 kg, including 0 kg of corrections
    02:07:17  shift 2 is final: 3,687 kg, including 816 kg of corrections
    """
  expect printout.books == expected_books("random_outages")
}
