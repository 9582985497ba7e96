import /src/helpers { no_stops }

test "a watermark's move makes just the shifts that it has passed final" {
  var records = Records.new(no_stops(1), 100)
  expect records.closed_count_at(501, [0]) == 5
  for (earlier, later, final_shifts) in [(0, 100, 0), (100, 101, 1), (101, 400, 3), (400, 900, 5)] {
    records.add_report(report(0, [], later, 0))
    records.finalize_between(earlier, later, 900)
    expect records.final_times.keys() == List.filled_by(final_shifts, shift => Size(shift))
  }
}
