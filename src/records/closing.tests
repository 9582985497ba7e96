import /src/helpers { no_stops }

test "a shift waits for every line's watermark to be past its end" {
  var records = Records.new(no_stops(2), 100)
  records.add_report(report(0, [], 150, 0))
  expect records.closed_count_at(150) == 0
  records.add_report(report(1, [], 100, 0))
  expect records.closed_count_at(150) == 0
  records.add_report(report(1, [], 101, 0))
  expect records.closed_count_at(150) == 1
}

test "a shift waits for the bales that a watermark covers" {
  var records = Records.new(no_stops(1), 100)
  records.add_report(report(0, [1], 150, 2))
  expect records.closed_count_at(150) == 0
  records.add_report(report(0, [0], 10, 1))
  expect records.closed_count_at(150) == 1
  expect records.ledger.total(0, :paper) == 1000
}

test "a missing line's total has the bales that came, and the rest correct it once" {
  var records = Records.new(no_stops(2), 100)
  records.add_report(report(0, [], 150, 0))
  records.add_report(report(1, [1], 10, 2))
  expect records.closed_count_at(150, [1]) == 1
  for _ in 0..2 { records.add_report(report(1, [0, 1], 160, 2)) }
  expect records.ledger.closed[0].named_lines == [1]
  expect records.ledger.total(0, :paper) == 500
  expect records.ledger.corrections.map(correction => correction.bale.number) == [0]
}

test "only shifts that are over close, if every line is missing or its clock is far ahead" {
  var records = Records.new(no_stops(2), 100)
  records.add_report(report(0, [], Int.max_value(), 0))
  expect records.closed_count_at(100, [0, 1]) == 0
  expect records.closed_count_at(250, [0, 1]) == 2
  expect records.closed_count_at(350, [1]) == 3
}
