// A line's planned maintenance, which every node knows from the start.
import ./bales { Time }

// The line is switched off from `from` up to, but not including, `until`.
pub data Stop { from: Time, until: Time } where from < until

pub spec fn Stop.covers(self, time: Int) -> Bool { @from <= time < @until }

// One line's stops.
pub type Schedule { pub readonly stops: List<Stop> = [] }
  // They're in order, and neither overlap nor touch.
  claim every at, stop in @stops {
    every earlier in 0..at { @stops[earlier].until < stop.from }
  }

pub spec fn Schedule.covers(self, time: Int) -> Bool {
  any stop in @stops { stop.covers(time) }
}

pub fn Schedule.new() -> Schedule { Schedule {} }

// The stops may be in any order. Those that overlap or touch become one.
pub fn Schedule.of(planned: [Stop]) -> Schedule {
  claim every time: Int {
    result.covers(time) == any stop in planned { stop.covers(time) }
  }

  var stops = List<Stop>()
  in_order = planned.sorted_by(stop => stop.from)
  for at, stop in in_order {
    invariant every kept in stops {
      every later in at..in_order.size { kept.from <= in_order[later].from }
    }

    invariant every time: Int {
      (any kept in stops { kept.covers(time) }) == any done in 0..at { in_order[done].covers(time) }
    }

    if stops.last() is some(last) and stop.from <= last.until {
      stops[stops.size - 1] = Stop { from: last.from, until: max(last.until, stop.until) }
    } else {
      stops.push(stop)
    }
  }

  Schedule { stops }
}

// The stop that's under way at a time.
pub fn Schedule.stop_at(self, time: Time) -> Stop? {
  claim (result is not none) == @covers(time)
  claim if result is some(found) { @stops.has(found) and found.covers(time) }
  claim every stop in @stops {
    if stop.covers(time) { result == stop }
  }

  stop = try @stops.get(@ended_count(time))
  if stop.from <= time { stop } else { none }
}

// When the latest stop that's over by a time ended, or 0 if none is.
pub fn Schedule.latest_end(self, time: Time) -> Time {
  claim result <= time and every stop in @stops { stop.until <= result or stop.until > time }
  claim result == 0 or any stop in @stops { stop.until == result }

  count = @ended_count(time)
  if count == 0 { 0 } else { @stops[count - 1].until }
}

// When the first stop that isn't over by a time will end.
pub fn Schedule.next_end(self, time: Time) -> Time? {
  claim every stop in @stops {
    stop.until <= time or (result is some(end) and end <= stop.until)
  }

  @stops.get(@ended_count(time))?.until
}

// How many of the stops are over by a time.
fn Schedule.ended_count(self, time: Time) -> Size {
  claim result <= @stops.size
  claim every at, stop in @stops { (at < result) == (stop.until <= time) }

  @stops.partition_point(stop => stop.until <= time)
}
