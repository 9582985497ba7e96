// When each outage and stop begins and ends, and what happens first at any one instant.
import ./bales { Time }
import ./outages { Node, Trouble }
import ./plan { Plan }

// In a stop, a line weighs nothing. Unlike one that has crashed, it still sends its last report and
// takes receipts.
pub type Interruption = outage(Node, Trouble) | stop(line: Size)

pub type Change = begin(Interruption) | end(Interruption)

// Returns the plan's changes in the order that they happen. At any one instant:
// 1. Outages begin.
// 2. Outages end. So one that ends as a stop begins is over in time for the last report.
// 3. Stops begin.
// 4. Stops end.
// 5. The presses, the nodes' timers and the messages have their turns, in the order that they were
//    put on the simulation's agenda.
// Within each of the first four, the plan's own order decides. A node acts on each change before
// the next. So if a crash ends just ahead of a cut, the report that the line sends is lost.
pub fn changes(plan: Plan) -> List<(Time, Change)> {
  var all = List<(Time, Change)>()
  for it in plan.outages { all.push((it.from, :begin(:outage(it.node, it.trouble)))) }
  for it in plan.outages { all.push((it.until, :end(:outage(it.node, it.trouble)))) }
  for it in plan.stops { all.push((it.stop.from, :begin(:stop(it.line)))) }
  for it in plan.stops { all.push((it.stop.until, :end(:stop(it.line)))) }

  // The sort is stable, so it keeps that order within an instant.
  all.sort_by_int(((time, _)) => time)
  without_overlaps(all)
}

// The same interruption counts as one where it overlaps or touches itself. So this keeps just the
// first beginning and the last end of each stretch.
fn without_overlaps(changes: [(Time, Change)]) -> List<(Time, Change)> {
  var kept = List<(Time, Change)>(), counts = Map<Interruption, Int>()
  for (time, change) in changes {
    match change {
      :begin(interruption) => {
        edit count = counts.get_or_insert(interruption, 0)
        count += 1
        if count == 1 { kept.push((time, change)) }
      }
      :end(interruption) => {
        edit count = counts[interruption]
        count -= 1
        if count == 0 { kept.push((time, change)) }
      }
    }
  }

  kept
}
