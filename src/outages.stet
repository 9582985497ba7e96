// Crashes, cut links and maintenance.
import random
import ./bales { Span, Time }

pub type Node = aggregator | line(Size)

// A crashed node does nothing, and keeps only what it saved. A node that's cut off keeps working,
// but no message leaves it or reaches it. Maintenance is like a crash, but it's planned.
pub type Trouble = crash | cut | maintenance

pub data Outage { node: Node, trouble: Trouble, from: Time, until: Time }
  where from < until, trouble is not :maintenance or node is :line(_)

// Makes up an outage of any node, which begins before `latest`.
pub fn Outage.at_random(
  edit rng: random.Rng,
  trouble: Trouble,
  line_count: Size,
  latest: Span,
  max_length: Span,
) -> Outage {
  id = rng.between(0, line_count)
  node: Node = if id == line_count { :aggregator } else { :line(id) }
  from = rng.below(latest)
  Outage { node, trouble, from, until: from + rng.between(1, max_length) }
}

// The outages that are under way. They may overlap, and a trouble lasts until the last one ends.
pub type Troubles { counts: Map<(Node, Trouble), Int> = Map() }

pub fn Troubles.new() -> Troubles { Troubles {} }

pub fn Troubles.has(self, node: Node, trouble: Trouble) -> Bool { @counts.has((node, trouble)) }

// Returns true if the node didn't have this trouble already.
pub fn Troubles.begin(edit self, outage: Outage) -> Bool {
  edit count = @counts.get_or_insert((outage.node, outage.trouble), 0)
  count += 1
  count == 1
}

// Returns true if the node is now free of this trouble.
pub fn Troubles.end(edit self, outage: Outage) -> Bool {
  key = (outage.node, outage.trouble)
  @counts[key] -= 1
  if @counts[key] > 0 { return false }
  _ = @counts.swap_remove(key)
  true
}
