type LineId = Int where 0 <= it <= 1
type Weight = Int where 1 <= it <= 1000

// A delivery picks its message by counting back from the newest.
type Step =
  | wait(u8)
  | weigh(LineId, Material, Weight)
  | tick_line(LineId)
  | tick_aggregator
  | deliver_report(age: u8)
  | deliver_receipt(age: u8)
  | restart_line(LineId)
  | restart_aggregator

const shift_length = 100_000

test "a final shift matches the scales, and after any steps and a recovery, all are final" (
  steps: List<Step>,
  stops: List<(u8, u8)>,
) {
  planned = stops.map(((from, length)) => {
    Stop { from: Int(from) * 10_000, until: (Int(from) + length + 1) * 10_000 }
  })

  var plant = Plant.new([Schedule.new(), Schedule.of(planned)], shift_length, 40_000), now = 0
  var scales = Map<(Int, Material), Int>()
  for step in steps {
    match step {
      :wait(seconds) => now += Int(seconds) * 1000
      :weigh(id, material, kilograms) => if plant.lines[id].can_weigh(now) {
        plant.weigh(id, material, kilograms, now)
        scales.get_or_insert((now / shift_length, material), 0) += kilograms
      }
      :tick_line(id) => plant.tick_line(id, now)
      :tick_aggregator => plant.tick_aggregator(now)
      :deliver_report(age) => if plant.reports.size > 0 {
        plant.deliver_report((-1 - Int(age)).floor_mod(plant.reports.size), now)
      }
      :deliver_receipt(age) => if plant.receipts.size > 0 {
        plant.deliver_receipt((-1 - Int(age)).floor_mod(plant.receipts.size))
      }
      :restart_line(id) => plant.restart_line(id, now)
      :restart_aggregator => plant.restart_aggregator(now)
    }

    plant.expect_final_shifts_to_match(scales)
  }

  shift_count = now / shift_length + 1
  plant.recover(now + shift_length + report_interval, steps.size + 1)
  expect plant.lines.all(line => line.journal.unconfirmed.is_empty())
  for shift in 0..shift_count { expect plant.aggregator.records.final_times.has(shift) }
  plant.expect_final_shifts_to_match(scales)
}

fn Plant.expect_final_shifts_to_match(self, scales: Map<(Int, Material), Int>) {
  ledger = @aggregator.records.ledger
  for shift, _ in @aggregator.records.final_times {
    for material in Material.all {
      late = ledger.corrections.filter(it => it.shift == shift and it.bale.material == material)
      expect ledger.closed[shift].totals.of(material) + late.sum(it => it.bale.kilograms)
        == (scales.get((shift, material)) else 0)
    }
  }
}
