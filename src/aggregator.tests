import ./bales { Bale }
import ./messages { Watermark }

// Two lines, with shifts that are 100 long, and a silence limit of 20.
fn new_aggregator() -> Aggregator { Aggregator.start(Records.new(2, 100), 20, 0) }

// Delivers a report whose watermark is at `now`.
fn Aggregator.hear(edit self, line: Size, now: Time, bale_count: Size = 0) {
  _ = @receive(Report { line, bales: [], watermark: Watermark { time: now, bale_count } }, now)
}

fn bale_report(number: Size) -> Report {
  Report {
    line: 1,
    bales: [Bale { line: 1, number, material: :paper, kilograms: 500, weighed_at: 10 }],
    watermark: Watermark { time: 10, bale_count: number + 1 },
  }
}

// Ticks, and returns the missing lines of each closed shift.
fn Aggregator.closed_at(edit self, now: Time) -> List<List<Size>> {
  @tick(now)
  @records.ledger.closed.map(closed => closed.missing_lines)
}

test "a receipt stops at the first bale that hasn't arrived" {
  var aggregator = new_aggregator()
  expect [1, 0, 0].map(number => aggregator.receive(bale_report(number), 10).bale_count)
    == [0, 2, 2]
}

test "a line is missing only once its silence is over the limit" {
  var aggregator = new_aggregator()
  aggregator.hear(1, 90)
  aggregator.hear(0, 105)
  expect aggregator.closed_at(110).is_empty()
  expect aggregator.closed_at(111) == [[1]]
}

test "a line that comes back is waited for again, until its bales are in" {
  var aggregator = new_aggregator()
  expect aggregator.missing_lines(90) == [0, 1]
  aggregator.hear(0, 105)
  aggregator.hear(1, 105, bale_count: 1)
  expect aggregator.closed_at(110).is_empty()
  _ = aggregator.receive(bale_report(0), 112)
  expect aggregator.closed_at(115) == [[]]
}

test "a line that falls silent after it has accounted for the shift is still named" {
  var aggregator = new_aggregator()
  aggregator.hear(0, 105)
  aggregator.hear(1, 130)
  expect aggregator.closed_at(130) == [[0]]
}

test "no line is blamed for the time that the aggregator was down" {
  var aggregator = Aggregator.start(new_aggregator().records, 20, 150)
  expect aggregator.closed_at(170).is_empty()
  expect aggregator.closed_at(171) == [[0, 1]]
}

test "a bale whose receipt was lost in a crash isn't counted again" {
  var aggregator = new_aggregator()
  _ = aggregator.receive(bale_report(0), 10)
  aggregator = Aggregator.start(aggregator.records, 20, 50)
  expect aggregator.receive(bale_report(0), 50) == Receipt { line: 1, bale_count: 1 }
  expect aggregator.records.ledger.total(0, :paper) == 500
}
