# Notes

## Open questions
None.

## What must always hold
1. No bale is counted twice, and none is made up.
2. No bale is lost: once the network recovers, totals plus corrections count every one.
3. A bale counts toward its own material and the shift in which it was weighed, however late it is.
4. A closed total never changes.
5. A shift closes only when it's over, and every line is missing or has accounted for it: by a
   watermark past its end, or by maintenance that leaves no bale of the shift to come. A watermark
   counts only once the bales that it covers have arrived.
6. A closed total can be trusted: it has every bale of every line that it doesn't name as missing.
7. A line is missing only if it has been silent too long, and a dead line can't hold a shift open,
   however often the aggregator restarts.
8. Once a shift is final, its total plus its corrections is exactly what was weighed in it, and no
   correction to it ever follows, whatever crashes.
9. Once the network recovers, every shift becomes final, and stays so.
10. Asking for the books at a time changes nothing in the run, and shows nothing that the aggregator
    hadn't received by then.
11. A line weighs no bale while it's in maintenance.
12. Without `--maintenance`, a run is just as it would be if there were no such option.
13. Once any copy of a line's last report arrives, no shift that ends during that stop waits for the
    line. The line repeats the report until it knows that one has, or the stop ends.

## Other rules
### Closing a shift
- A shift names every line that's missing when it closes, even one that had already got its
  watermark past the shift's end. Maintenance is the exception, as below.
- A shift has to be over by the aggregator's clock before it closes, even if every line is missing.
- A restarted aggregator closes the shifts that are ready at once, without listening first.
- There's no limit on how soon a shift must close, and the audit checks none.
- A bale weighed at the instant of a changeover is in the new shift, and a watermark at exactly
  that instant isn't past the old shift's end.

### Silence
- Any report that arrives ends a line's silence, even an old or repeated one. Open shifts then wait
  for that line again, however long its bales take.
- Silence is the time that the aggregator has been up without hearing from a line, and it adds up
  over restarts. A crash loses only the time since the aggregator's last report or check. That's 10
  seconds at most, and no more than about half of the time that it had been up. A missing line
  stays missing until it's heard from, even if it came back while the aggregator was down.
- The time that the aggregator is down isn't silence. So a line that dies just before a long crash
  is still waited for after it, for the rest of the limit.
- A silence limit may be shorter than the 30 seconds between a line's reports.
- An aggregator that's cut off can't tell, so it declares every line missing.

### Final shifts
- A closed shift waits for each line that hasn't accounted for it (rule 5), and for no other,
  whether or not it names that line. Hearing from the line isn't enough.
- A shift becomes final the moment that it's closed and waits for no line: at its closing, or when a
  report arrives. No silence makes it final, and a crash neither undoes nor repeats it.
- The timeline says so once for each shift worked, after all of that check's closings or that
  report's corrections, oldest shift first. Its weights cover all materials.
- The run goes on until every shift worked is final. The audit fails if one never became final, or
  did so twice, or before it closed, or before all of its bales had arrived.

### Maintenance
- A stop runs from FROM up to, but not including, UNTIL. One line's stops count as one if they
  overlap or touch. Every node knows them from the start, and through any crash.
- At FROM the line stops weighing, and sends its last report, with every bale that has no receipt,
  however many. It repeats that every 30 seconds until it has a receipt for it, or the stop ends. A
  receipt for an earlier report isn't enough, even if it covers every bale.
- A crash only interrupts this, even one that has the line down at FROM. If it restarts during the
  stop without that receipt, it sends the report at once, and the 30 seconds run from then. A crash
  or cut that begins or ends at the instant of FROM does so first.
- With that receipt the line is silent, even after a crash. It goes back to work at UNTIL, unless a
  crash has it down.
- For a crash that ends after FROM and before UNTIL, the timeline says "restarts, but is still in
  maintenance". For one that ends at either instant, it says just "restarts".
- Until the report arrives, the shift that the stop interrupts and any earlier one that the line
  hasn't accounted for treat it as if it had crashed, so that no short total is final (rules 6, 8).
- A line has accounted for a shift that ends at FROM or later, but before UNTIL, if the shift began
  at FROM or later, or once a watermark at FROM or later counts. That shift then neither names the
  line nor waits for it, however late it closes. So it can be final before an earlier one is.
- A line in maintenance isn't declared missing, and isn't named by a shift that it has accounted
  for. If it holds up another shift and has been silent too long, it's declared missing as that
  shift closes, but only if that shift was worked.
- A line's silence starts again at each UNTIL, even if it was missing. The timeline doesn't declare
  it missing a second time unless it has been heard from in between.
- A shift that ends at UNTIL or later treats the line as usual.
- A stop is an outage, so the network doesn't recover until it's over.

### The books at a given time
- `--as-of TIME` shows what the aggregator had last saved, after all that happened up to and at that
  instant. After the run's end, that's the finished books. TIME is written as in `--cut`, is 0s or
  more, and is rounded down to the millisecond.
- It shows each shift worked that starts at or before TIME. An open shift's total is what has
  arrived so far. There's no `weighed` column, and there are no Bales and Messages lines.
- The timeline stops at TIME. The whole run still takes place, and its audit gives the last lines
  and the exit code.

### Clocks and the simulation
- Each node trusts its own clock, and doesn't guard against a wrong one.
- A line's timestamps never go back. If its clock does, it goes on reporting, with the latest time
  that it has used. If the aggregator's clock goes back, it goes on checking, and silences go on
  growing from where they were. In the simulation, all nodes have the same clock.
- A crashed line weighs no bales. One that's cut off goes on weighing.
- Outages of one kind on one node count as one if they overlap or touch.
- If a line's `--crash` and `--cut` end at the same instant, it restarts first. So the report that
  it sends then is lost, and it's heard 30 seconds later.
- The network recovers when the last shift and the last outage are both over. Messages that it had
  already delayed still arrive late. The empty shifts that close meanwhile aren't printed.
- A run goes on while a line that's declared missing hasn't been heard from since the network
  recovered. It doesn't wait for one that a very short silence limit has made missing again.
- The counts of messages are of those that reached the network. "Lost" is the random loss alone,
  without those that came to a node that was down or cut off.
- The options that give a length of time take 1 second or more, and the clock counts milliseconds.
