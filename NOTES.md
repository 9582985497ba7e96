# Notes

## Open questions
None.

## What must always hold
1. No bale is counted twice, made up or lost. Once the network recovers, totals plus corrections
   count each one, toward its own material and the shift in which it was weighed.
2. A closed total never changes, and has every bale of every line that it doesn't name as missing.
3. A shift closes only when it's over, and every line is missing or has accounted for it: by a
   watermark past its end, or by a stop that leaves no bale of the shift to come. A watermark counts
   only once the bales that it covers have arrived.
4. A line is missing only if it has been silent too long, and a dead line can't hold a shift open,
   however often the aggregator restarts.
5. Once the network recovers, every shift becomes final. A final shift stays so, whatever crashes.
   Its total plus its corrections is exactly what was weighed in it, and no correction follows.
6. Asking for the books at a time changes nothing in the run, and shows nothing that the aggregator
   hadn't received by then.
7. A line weighs no bale while it's in maintenance.
8. Once any copy of a line's last report arrives, no shift that ends during that stop waits for the
   line. The line repeats the report until it knows that one has, or the stop ends.

## Other rules
### Messages and crashes
- A line sends each bale as it's weighed. Every 30 seconds it sends a new watermark, with its oldest
  32 bales that have no receipt. So a very fast line falls behind on a lossy network, and there's no
  limit on how late a shift closes.
- The aggregator answers each report with a receipt for the line's bales up to the first gap.
- Each node saves before it sends, and a crash loses only its timers. A crashed line weighs no
  bales, but one that's cut off goes on weighing.

### Closing a shift
- Shifts close in order, at the aggregator's checks. Those come more often just after a start, and
  the first is at once. So a restarted aggregator can name a line that's well, before it listens.
- A shift names a missing line even if that line had accounted for it, but then doesn't wait for it.
- A bale weighed at the instant of a changeover is in the new shift, and a watermark at exactly that
  instant isn't past the old shift's end.

### Silence
- Any report that arrives ends a line's silence, even an old or repeated one. Open shifts then wait
  for that line again, however long its bales take.
- Silence adds up over the aggregator's restarts. A crash loses only the time since its last report
  or check, which is at most 10 seconds, and about half of the time that it had been up.
- A silence limit under 30 seconds is allowed, and makes healthy lines missing.
- An aggregator that's cut off can't tell, so it declares every line missing.

### Maintenance
- A stop runs from FROM up to, but not including, UNTIL. Every node knows it from the start.
- The line sends its last report at FROM, every 30 seconds after that, and at once after a crash. A
  receipt for an earlier report doesn't end that, even if it covers every bale. Having signed off,
  it sends nothing even after a crash, and goes back to work at UNTIL unless a crash has it down.
- A line has accounted for a shift that ends during its stop if the shift also began in it, or once
  a watermark from FROM or later counts. So a shift can be final before an earlier one is. One that
  ends at UNTIL or later treats the line as usual.

### Outages and the end of a run
- A node's crashes count as one if they overlap or touch, and so do its cuts, and its stops.
- At one instant, crashes and cuts begin, then they end, and then stops begin and end. A `--crash`
  goes ahead of a `--cut`, so if they end together, the line's first report is lost, and it's heard
  30 seconds later.
- The network recovers when the last shift, outage and stop are all over. Messages that it had
  already delayed still arrive late. The empty shifts that close meanwhile aren't printed.
- A run also goes on until each line that's declared missing has been heard from since the recovery.
  It doesn't wait for one that a very short silence limit has made missing again.

### The timeline and the books
- The timeline declares a line missing once, until it's heard from again. During a stop, it does so
  only as a shift that was worked closes naming the line.
- It says that a line "restarts, but is still in maintenance" if the crash ends after FROM and
  before UNTIL.
- It calls shifts final after all of a check's closings or a report's corrections, oldest first.
- `--as-of` takes in all that happened up to and at TIME, which is 0s or more. It shows each shift
  worked that had begun, with what has arrived of an open one, and stops the timeline there. The
  whole run still takes place, and its audit gives the last lines and the exit code.
- The counts of messages are of those that reached the network. "Lost" is the random loss alone,
  without those that came to a node that was down or cut off.

### Clocks
- The clock counts milliseconds, and drops any part of one. An option's length of time is 1 second
  or more.
- A line's timestamps never go back. If its clock does, it goes on reporting, with the latest time
  that it has used. If its clock is slow, shifts wait for it.
- If the aggregator's clock goes back, silences go on growing from where they were. If it jumps
  ahead, lines go missing and shifts close early, for good.
