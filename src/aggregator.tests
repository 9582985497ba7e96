import ./bales { Bale }
import ./helpers { no_stops }
import ./maintenance { Schedule, Stop }
import ./messages { Watermark }

// Two lines, with shifts that are 100 long, and a silence limit of 20.
fn new_aggregator() -> Aggregator { Aggregator.start(Records.new(no_stops(2), 100), 20, 0) }

// Delivers a report whose watermark is at `now`.
fn Aggregator.hear(edit self, line: Size, now: Time, bale_count: Size = 0) {
  _ = @receive(Report { line, bales: [], watermark: Watermark { time: now, bale_count } }, now)
}

fn bale_report(number: Size) -> Report {
  Report {
    line: 1,
    bales: [Bale { line: 1, number, material: :paper, kilograms: 500, weighed_at: 10 }],
    watermark: Watermark { time: 10, bale_count: number + 1 },
  }
}

// Ticks, and returns the lines that each closed shift names.
fn Aggregator.closed_at(edit self, now: Time) -> List<List<Size>> {
  @tick(now)
  @records.ledger.closed.map(closed => closed.named_lines)
}

test "a receipt stops at the first bale that hasn't arrived" {
  var aggregator = new_aggregator()
  expect [1, 0, 0].map(number => aggregator.receive(bale_report(number), 10).bale_count)
    == [0, 2, 2]
}

test "a receipt gives its own report's watermark once that counts, and never a later one" {
  var aggregator = new_aggregator()
  later = Report { ..bale_report(1), watermark: Watermark { time: 50, bale_count: 2 } }
  reports = [later, bale_report(0), later]
  expect reports.map(report => aggregator.receive(report, 60).watermark_time) == [0, 10, 50]
}

test "a line is missing only once its silence is over the limit" {
  var aggregator = new_aggregator()
  aggregator.hear(1, 90)
  aggregator.hear(0, 105)
  expect aggregator.closed_at(110).is_empty()
  expect aggregator.closed_at(111) == [[1]]
}

test "a line that comes back is waited for again, until its bales are in" {
  var aggregator = new_aggregator()
  aggregator.tick(90)
  expect aggregator.missing_lines() == [0, 1]
  aggregator.hear(0, 105)
  aggregator.hear(1, 105, bale_count: 1)
  expect aggregator.closed_at(110).is_empty()
  _ = aggregator.receive(bale_report(0), 112)
  expect aggregator.closed_at(115) == [[]]
}

test "a line that falls silent after it has accounted for the shift is still named" {
  var aggregator = new_aggregator()
  aggregator.hear(0, 105)
  aggregator.hear(1, 130)
  expect aggregator.closed_at(130) == [[0]]
}

test "no line is blamed for the time that the aggregator was down" {
  var aggregator = Aggregator.start(new_aggregator().records, 20, 150)
  expect aggregator.closed_at(170).is_empty()
  expect aggregator.closed_at(171) == [[0, 1]]
}

test "a missing line stays missing through a restart" {
  var aggregator = new_aggregator()
  aggregator.tick(21)
  aggregator.restart(105)
  aggregator.hear(0, 105)
  expect aggregator.closed_at(105) == [[1]]
}

test "silence adds up over restarts that come more often than the limit" {
  var aggregator = new_aggregator()
  for start in [110, 130, 150, 170] {
    aggregator.restart(start)
    aggregator.hear(0, start + 2)
    expect aggregator.closed_at(start + 5).is_empty()
  }

  expect aggregator.closed_at(176) == [[1]]
}

test "checks come quickly after a start, and then every 10 seconds" {
  var aggregator = new_aggregator(), times = List<Time>()
  aggregator.restart(9990)
  for _ in 0..18 {
    times.push(aggregator.next_check_at)
    aggregator.tick(aggregator.next_check_at)
  }

  expect times.first_items(7) == [9990, 9991, 9992, 9994, 9998, 10_000, 10_010]
  expect times.last_items(4) == [15_110, 20_000, 30_000, 40_000]
}

test "a clock that's set back doesn't prolong the wait for a dead line" {
  var aggregator = new_aggregator()
  aggregator.restart(1_000_000)
  aggregator.hear(1, 1_000_000, bale_count: 1)
  aggregator.hear(0, 110)
  expect aggregator.closed_at(130).is_empty()
  aggregator.hear(0, 131)
  expect aggregator.closed_at(131) == [[1]]
}

test "a clock that's set back doesn't put off the next check" {
  var aggregator = new_aggregator()
  aggregator.tick(3_600_000)
  aggregator.hear(0, 110)
  expect aggregator.next_check_at <= 110 + 10_000
}

test "a clock that's set back to before the start doesn't bring a check every millisecond" {
  var aggregator = new_aggregator(), check_count = 0
  aggregator.restart(3_600_000)
  aggregator.tick(0)
  while aggregator.next_check_at <= 60_000 {
    aggregator.tick(aggregator.next_check_at)
    check_count += 1
  }

  // The gaps double from 1 to 8,192, and then there's a check every 10 seconds.
  expect check_count == 14 + 6
}

test "a bale whose receipt was lost in a crash isn't counted again" {
  var aggregator = new_aggregator()
  _ = aggregator.receive(bale_report(0), 10)
  aggregator = Aggregator.start(aggregator.records, 20, 50)
  expect aggregator.receive(bale_report(0), 50)
    == Receipt { line: 1, bale_count: 1, watermark_time: 10 }
  expect aggregator.records.ledger.total(0, :paper) == 500
}

test "a shift that waits for no line is final as it closes, even if it names one" {
  var aggregator = new_aggregator()
  aggregator.hear(0, 105)
  aggregator.hear(1, 130)
  expect aggregator.records.final_times.is_empty()
  expect aggregator.closed_at(131) == [[0]]
    and aggregator.records.final_times == Map.of_pairs([(0, 131)])
}

// Shifts 0 and 1 have closed, with both lines missing.
fn after_a_blackout() -> Aggregator {
  var aggregator = new_aggregator()
  aggregator.tick(201)
  aggregator
}

test "no silence makes a shift final" {
  var aggregator = after_a_blackout()
  aggregator.hear(0, 205)
  aggregator.tick(1_000_000)
  expect aggregator.records.final_times.is_empty()
}

test "a shift waits for a line that's back, until the bales that its watermark covers are in" {
  var aggregator = after_a_blackout()
  aggregator.hear(0, 205)
  aggregator.hear(1, 205, bale_count: 1)
  expect aggregator.records.final_times.is_empty()
  _ = aggregator.receive(bale_report(0), 207)
  expect aggregator.records.final_times == Map.of_pairs([(0, 207), (1, 207)])
}

test "a watermark at a shift's very end makes only the shifts before it final" {
  var aggregator = after_a_blackout()
  line = each(0, 1)
  aggregator.hear(1 - line, 205)
  at_end = Report { line, bales: [], watermark: Watermark { time: 200, bale_count: 0 } }
  _ = aggregator.receive(at_end, 206)
  expect aggregator.records.final_times == Map.of_pairs([(0, 206)])
  aggregator.hear(line, 208)
  expect aggregator.records.final_times == Map.of_pairs([(0, 206), (1, 208)])
}

test "a crash neither undoes a final shift nor repeats it" {
  var aggregator = after_a_blackout()
  aggregator.hear(0, 205)
  aggregator.restart(206)
  aggregator.hear(1, 207)
  aggregator.restart(220)
  aggregator.tick(220)
  aggregator.hear(1, 221)
  expect aggregator.records.final_times == Map.of_pairs([(0, 207), (1, 207)])
}

// The same as `new_aggregator`, but line 1 has one stop.
fn with_stop(from: Time, until: Time) -> Aggregator {
  schedules = [Schedule.new(), Schedule.of([Stop { from, until }])]
  Aggregator.start(Records.new(schedules, 100), 20, 0)
}

// Ticks, and returns whether line 1 is missing.
fn Aggregator.misses_at(edit self, now: Time) -> Bool {
  @tick(now)
  @missing_lines().has(1)
}

test "a line in maintenance isn't missing, and its silence is counted from the stop's end" {
  var aggregator = with_stop(30, 60)
  expect [29, 30, 59, 65, 80, 81].map(now => aggregator.misses_at(now))
    == [true, false, false, false, false, true]
}

test "if a stop ends while the aggregator is down, silence is counted from the restart" {
  var aggregator = with_stop(10, 50)
  aggregator.tick(40)
  aggregator.restart(60)
  aggregator.tick(70)
  aggregator.restart(75)
  expect not aggregator.misses_at(85) and aggregator.misses_at(86)
}

test "a stop's end starts a line's silence again only once, even if the clock is set back" {
  var aggregator = with_stop(10, 50)
  aggregator.tick(60)
  aggregator.tick(49)
  expect not aggregator.misses_at(59) and aggregator.misses_at(60)
}

test "a shift that closes during a stop names the line only if it lacks its watermark" {
  var aggregator = with_stop(110, 500)
  heard_at = each(100, 101)
  aggregator.hear(1, heard_at)
  aggregator.hear(0, 150)
  expect aggregator.closed_at(150) == if heard_at == 100 { [[1]] } else { [[]] }
}

test "a shift that ends during a stop doesn't wait for the line, unless it ends with the stop" {
  var aggregator = with_stop(each(50, 100), 300)
  aggregator.hear(1, aggregator.records.inboxes[1].schedule.stops[0].from)
  aggregator.hear(0, 301)
  expect aggregator.closed_at(301) == [[], []]
  expect aggregator.records.final_times == Map.of_pairs([(0, 301), (1, 301)])
}

test "nor does it name the line, even if that has gone missing by the time that it closes" {
  var aggregator = with_stop(50, 200)
  aggregator.hear(1, 50)
  aggregator.hear(0, 250)
  expect aggregator.closed_at(250) == [[], [1]]
  expect aggregator.records.final_times == Map.of_pairs([(0, 250)])
}

test "without the last report's bales, just the shift that the stop interrupted is held up" {
  var aggregator = with_stop(50, 500)
  if each(true, false) { aggregator.hear(1, 49) } else { aggregator.hear(1, 50, bale_count: 1) }
  aggregator.hear(0, 305)
  expect aggregator.closed_at(305) == [[1], [], []]
  expect aggregator.records.final_times == Map.of_pairs([(1, 305), (2, 305)])

  // The report was only delayed.
  last_report = Report { ..bale_report(0), watermark: Watermark { time: 50, bale_count: 1 } }
  _ = aggregator.receive(last_report, 310)
  expect aggregator.records.final_times.get(0) == 310
  expect aggregator.records.ledger.corrections.size == 1
}
