import ./helpers { no_stops }

// Shifts are 100 long, and each bale is 500 kg of paper that was weighed in the first.
fn report(line: Size, numbers: [Size], time: Time, bale_count: Size) -> Report {
  Report {
    line,
    bales: numbers.map(number => Bale {
      line,
      number,
      material: :paper,
      kilograms: 500,
      weighed_at: 10,
    }),
    watermark: Watermark { time, bale_count },
  }
}

fn Records.closed_count_at(edit self, now: Time, silent_lines: [Size] = []) -> Size {
  @close_shifts(silent_lines, now)
  @ledger.closed.size
}

test "a repeat is dropped, but bales that only look alike all count" {
  var records = Records.new(no_stops(2), 100)
  records.add_report(report(0, [0, 1], 10, 2))
  records.add_report(report(0, [1, 0, 1], 10, 2))
  records.add_report(report(1, [0], 10, 1))
  expect records.ledger.total(0, :paper) == 1500
}
