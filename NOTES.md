# Notes

## Open questions
- **Is a line named as missing if it had already accounted for the shift?** A line can get its
  watermark past a shift's end and then fall silent, while the shift waits for another line. The
  spec says that totals "name any missing lines", so it's named, though none of its bales is absent.
- **May a shift close early if every line is missing?** The spec's rule would allow that, even for
  shifts that haven't begun. Here a shift also has to be over, by the aggregator's clock.

## What must always hold
1. No bale is counted twice, and none is made up.
2. No bale is lost: once the network recovers, totals plus corrections count every one.
3. A bale counts toward its own material and the shift in which it was weighed, however late it is.
4. A closed total never changes.
5. A shift closes only when it's over, and every line is missing or has a watermark past its end.
   A watermark counts only once the bales that it covers have arrived.
6. A closed total can be trusted: it has every bale of every line that it doesn't name as missing.
7. A line is missing only if it has been silent too long, and a dead line can't hold a shift open.
