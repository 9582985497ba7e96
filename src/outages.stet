// Crashes and cut links, which no node knows of in advance.
import random
import ./bales { Span, Time }

pub type Node = aggregator | line(Size)

// A crashed node does nothing, and keeps only what it saved. A node that's cut off keeps working,
// but no message leaves it or reaches it.
pub type Trouble = crash | cut

pub data Outage { node: Node, trouble: Trouble, from: Time, until: Time } where from < until

// Makes up an outage of any node, which begins before `latest`.
pub fn Outage.at_random(
  edit rng: random.Rng,
  trouble: Trouble,
  line_count: Size,
  latest: Span,
  max_length: Span,
) -> Outage {
  id = rng.between(0, line_count)
  node: Node = if id == line_count { :aggregator } else { :line(id) }
  from = rng.below(latest)
  Outage { node, trouble, from, until: from + rng.between(1, max_length) }
}
