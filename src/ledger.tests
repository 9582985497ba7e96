import ./bales { Kilograms, Time }

fn bale(material: Material, kilograms: Kilograms, weighed_at: Time) -> Bale {
  Bale { line: 0, number: 0, material, kilograms, weighed_at }
}

test "weights are totaled by material and shift" {
  var ledger = Ledger.new(100)
  ledger.enter(bale(:paper, 500, 0))
  ledger.enter(bale(:paper, 7, 100))
  ledger.enter(bale(:steel, 900, 50))
  ledger.enter(bale(:paper, 450, 99))
  ledger.close_next([])
  expect Material.all.map(material => ledger.closed[0].totals.of(material)) == [950, 0, 0, 0, 900]
  expect ledger.total(1, :paper) == 7
}

test "a straggler corrects the shift in which it was weighed, and leaves its total alone" {
  var ledger = Ledger.new(100)
  ledger.enter(bale(:paper, 500, 10))
  ledger.close_next([0])
  ledger.close_next([0])
  closed = copy ledger.closed
  ledger.enter(bale(:paper, 450, 20))
  expect ledger.closed == closed
  expect ledger.corrections == [Correction { shift: 0, bale: bale(:paper, 450, 20) }]
  expect ledger.total(2, :paper) == 0
}

test "a shift with no bales closes at zero, and names its missing lines" {
  var ledger = Ledger.new(100)
  ledger.close_next([1, 3])
  expect ledger.closed == [ClosedShift { totals: Totals {}, named_lines: [1, 3] }]
}

test "a bale from far in the future waits for its own shift" {
  var ledger = Ledger.new(1)
  ledger.enter(bale(:steel, 800, Int.max_value()))
  ledger.close_next([])
  expect ledger.total(0, :steel) == 0 and ledger.total(Int.max_value(), :steel) == 800
}
