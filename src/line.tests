fn line_with_bales(count: Size, stops: [Stop] = []) -> Line {
  var line = Line.start(Journal.new(2, Schedule.of(stops)), 0)
  for time in 0..count { _ = line.weigh(:paper, 500, time) }
  line
}

fn Line.numbers_resent(edit self, now: Time) -> List<Size> {
  report = @tick(now) else panic("a report is due")
  report.bales.map(bale => bale.number)
}

test "a new bale is sent at once, with a watermark that covers the earlier ones" {
  var line = line_with_bales(2)
  expect line.weigh(:steel, 700, 50) == Report {
    line: 2,
    bales: [Bale { line: 2, number: 2, material: :steel, kilograms: 700, weighed_at: 50 }],
    watermark: Watermark { time: 50, bale_count: 3 },
  }
}

test "an idle line reports every 30 seconds" {
  var line = line_with_bales(0)
  expect line.tick(0)?.watermark == Watermark { time: 0, bale_count: 0 }
  expect line.tick(29_999) is none
  expect line.tick(30_000)?.watermark == Watermark { time: 30_000, bale_count: 0 }
}

test "bales are sent again until a receipt covers them" {
  var line = line_with_bales(3)
  expect line.numbers_resent(30_000) == [0, 1, 2]
  line.receive(Receipt { line: 2, bale_count: 2, watermark_time: 0 })
  line.receive(Receipt { line: 2, bale_count: each(1, 2), watermark_time: 0 })
  expect line.numbers_resent(60_000) == [2]
  line.receive(Receipt { line: 2, bale_count: 3, watermark_time: 0 })
  expect line.numbers_resent(90_000).is_empty()
}

test "a backlog is sent a batch at a time, oldest first" {
  var line = line_with_bales(34)
  expect line.numbers_resent(30_000) == List.filled_by(32, number => Size(number))
  line.receive(Receipt { line: 2, bale_count: 32, watermark_time: 0 })
  expect line.numbers_resent(60_000) == [32, 33]
}

test "a restarted line sends its bales again, and doesn't reuse their numbers" {
  var line = Line.start(line_with_bales(2).journal, 10)
  expect line.numbers_resent(10) == [0, 1]
  expect line.weigh(:paper, 500, 20).bales[0].number == 2
}

test "a clock that goes back can't break a promise, even across a restart" {
  var line = line_with_bales(0)
  _ = line.tick(1000)
  line = Line.start(line.journal, 400)
  expect line.weigh(:paper, 500, 400).bales[0].weighed_at == 1000
}

test "a line whose clock is set back an hour goes on reporting, and sending its bales again" {
  var line = line_with_bales(1)
  _ = line.tick(7_200_000)
  expect line.tick(3_630_000)?.bales.size == 1
  expect line.tick(3_659_999) is none
  expect line.tick(3_660_000)?.watermark == Watermark { time: 7_200_000, bale_count: 1 }
}

const long_stop = Stop { from: 1000, until: 500_000 }

test "the last report has the whole backlog, even if no report was due" {
  var line = line_with_bales(100, [long_stop])
  _ = line.tick(999)
  line.receive(Receipt { line: 2, bale_count: 10, watermark_time: 9 })
  line.restart(1000)
  report = line.tick(1000) else panic("a report is due")
  expect report.bales.map(bale => bale.number) == List.filled_by(90, at => Size(10 + at))
  expect report.watermark == Watermark { time: 1000, bale_count: 100 }
}

test "the last report is repeated every 30 seconds and after a crash, until the stop ends" {
  var line = line_with_bales(100, [long_stop])
  expect line.numbers_resent(1000).size == 100
  expect line.tick(30_999) is none
  expect line.numbers_resent(31_000).size == 100
  line = Line.start(line.journal, 40_000)
  expect line.numbers_resent(40_000).size == 100
  expect line.numbers_resent(500_000).size == batch_size
}

test "a line signs off only on a receipt for its last report, and a crash doesn't undo that" {
  var line = line_with_bales(3, [long_stop])
  earlier = Receipt { line: 2, bale_count: 3, watermark_time: 999 }
  _ = line.tick(1000)
  line.receive(earlier)
  expect line.tick(31_000) is not none

  line.receive(Receipt { ..earlier, watermark_time: 1000 })
  line.receive(earlier)
  expect line.tick(61_000) is none
  line = Line.start(line.journal, 70_000)
  expect line.tick(70_000) is none
  expect line.tick(500_000) is not none
}

test "each stop has a last report of its own, even one that begins at 0s" {
  var line = line_with_bales(0, [Stop { from: 0, until: 999 }, long_stop])
  expect line.tick(0)?.watermark.time == 0
  line.restart(1000)
  expect line.tick(1000)?.watermark.time == 1000
  line.receive(Receipt { line: 2, bale_count: 0, watermark_time: 0 })
  expect line.tick(31_000) is not none
}

test "a line goes on reporting if its clock is set back, into a stop or out of one" {
  (before, after) = each((600_000, 2000), (2000, 500))
  var line = line_with_bales(0, [long_stop])
  _ = line.tick(before)
  line.receive(Receipt { line: 2, bale_count: 0, watermark_time: before })
  expect line.tick(after)?.watermark.time == before
}

test "a line can't weigh during a stop, even after a crash or with its clock set back" {
  var line = Line.start(Journal.new(2, Schedule.of([Stop { from: 100, until: 200 }])), 0)
  expect line.can_weigh(99) and not line.can_weigh(100)
  _ = line.tick(100)
  line.restart(150)
  expect not line.can_weigh(each(99, 150, 199)) and line.can_weigh(200)
}

test "a line whose clock once jumps into a stop can't weigh until that stop is over" {
  var line = line_with_bales(0, [long_stop])
  _ = line.tick(2000)
  line.restart(100)
  expect not line.can_weigh(each(100, 999, 499_999)) and line.can_weigh(500_000)
}
