# Notes

## Open questions
- **Is a line named as missing if it had already accounted for the shift?** A line can get its
  watermark past a shift's end and then fall silent, while the shift waits for another line. The
  spec says that totals "name any missing lines", so it's named, though none of its bales is absent.
- **May a shift close early if every line is missing?** The spec's rule would allow that, even for
  shifts that haven't begun. Here a shift also has to be over, by the aggregator's clock.
- **Does the time that the aggregator is down count as a line's silence?** The spec doesn't say.
  Here it doesn't, or a long crash would make every line missing. So a line that dies just before a
  long crash is still waited for after it, for the rest of the limit.
- **Should a restarted aggregator listen before it closes shifts?** Here it doesn't, so it can name
  a line that came back while it was down. On a perfect network, `--lines 1 --cut 1:6h-7h30m --crash
  aggregator:7h-17h` closes shift 2 empty, with the line missing, though the line was well for all
  of it. Waiting one round would avoid that, but frequent crashes could then hold a shift open.
- **Should an old, delayed report end a line's silence?** Here it does, so a dead line can hold a
  shift open for as long as its old reports keep arriving. The alternative is to count only a report
  with a newer watermark, which would name a live line whose clock had been set back.
- **Should a silence limit under 30 seconds be refused?** Lines only report that often. Here it's
  allowed, and with `--silence-limit 20s` on a perfect network, every shift names every line.
- **How soon must a shift close?** The spec sets no limit, and the audit checks none. A line sends
  at most 32 bales again every 30 seconds, so a very fast one falls behind on a lossy network. With
  `--bale-interval 1s --loss 50` and no outages, shift 1 closes nearly 9 hours late. Larger batches,
  or the next batch at each receipt, would cure that at the cost of more traffic.
- **Should the nodes guard against a wrong clock?** Here each trusts its own. If a line's jumps
  ahead and is put right, its bales go to that later shift until the time catches up. If it's slow,
  shifts wait for it. If the aggregator's jumps ahead, lines go missing and shifts close early, for
  good. The command can't show any of this, since its nodes share one clock.

## What must always hold
1. No bale is counted twice, and none is made up.
2. No bale is lost: once the network recovers, totals plus corrections count every one.
3. A bale counts toward its own material and the shift in which it was weighed, however late it is.
4. A closed total never changes.
5. A shift closes only when it's over, and every line is missing or has a watermark past its end.
   A watermark counts only once the bales that it covers have arrived.
6. A closed total can be trusted: it has every bale of every line that it doesn't name as missing.
7. A line is missing only if it has been silent too long, and a dead line can't hold a shift open,
   however often the aggregator restarts.

## Other rules
- A bale weighed at the instant of a changeover is in the new shift, and a watermark at exactly
  that instant isn't past the old shift's end.
- Any report that arrives ends a line's silence, even an old or repeated one. Open shifts then wait
  for that line again, however long its bales take.
- Silence is the time that the aggregator has been up without hearing from a line, and it adds up
  over restarts. A crash loses only the time since the aggregator's last report or check. That's 10
  seconds at most, and no more than about half of the time that it had been up. A missing line
  stays missing until it's heard from, even if it came back while the aggregator was down.
- An aggregator that's cut off can't tell, so it declares every line missing.
- A line's timestamps never go back. If its clock does, it goes on reporting, with the latest time
  that it has used. If the aggregator's clock goes back, it goes on checking, and silences go on
  growing from where they were. In the simulation, all nodes have the same clock.
- A crashed line weighs no bales. One that's cut off goes on weighing.
- Outages of one kind on one node count as one if they overlap or touch.
- The network recovers when the last shift and the last outage are both over. Messages that it had
  already delayed still arrive late. The empty shifts that close meanwhile aren't printed.
- The counts of messages are of those that reached the network. "Lost" is the random loss alone,
  without those that came to a node that was down or cut off.
- The options that give a length of time take 1 second or more, and the clock counts milliseconds.
