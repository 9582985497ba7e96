// The simulation's queue of things that are yet to happen.
import ./bales { Time }

type Entry<T> { time: Time, order: Int, event: T }

pub type Agenda<T> { entries: Heap<Entry<T>>, added_count: Int = 0 }

pub fn Agenda.new<T>() -> Agenda<T> { Agenda { entries: Heap() } }

pub fn Agenda.add(edit self, time: Time, take event: T) {
  @entries.push(Entry { time, order: @added_count, event }, (a, b) => comes_before(a, b))
  @added_count += 1
}

// Removes the earliest event. Those with the same time come in the order that they were added.
pub fn Agenda.next(edit self) -> (Time, T)? {
  entry = try @entries.pop((a, b) => comes_before(a, b))
  (entry.time, entry.event)
}

// When the earliest event is due.
pub fn Agenda.next_time(self) -> Time? { @entries.peek()?.time }

fn comes_before<T>(a: Entry<T>, b: Entry<T>) -> Bool { (a.time, a.order) < (b.time, b.order) }

test "events come in order of time, and ties as they were added" (times: List<u8>) {
  var agenda = Agenda.new<Int>(), added = List<(Time, Int)>()
  for at, time in times {
    agenda.add(time, at)
    added.push((time, at))
  }

  for expected in added.sorted() {
    expect agenda.next_time() == expected.0
    expect agenda.next() == expected
  }

  expect agenda.next_time() is none and agenda.next() is none
}
