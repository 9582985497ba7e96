// Checks a finished run's books against the scales. It shares no logic with the nodes.
import ./bales { Bale, Material }
import ./plan { Plan }
import ./simulation { Outcome }

pub type Finding =
  | never_closed(shift: Int)
  // The closed total isn't the one that was announced, or was announced more than once.
  | changed(shift: Int)
  // The total plus the corrections isn't what was weighed.
  | miscounted(shift: Int, Material)
  // The bale is made up or corrected twice, or the shift isn't its own or didn't name its line.
  | bad_correction(shift: Int, Bale)

// Returns all that's wrong with the books.
pub fn findings(plan: Plan, outcome: Outcome) -> List<Finding> {
  var found = List<Finding>()
  for shift in outcome.closed.size..Int(plan.shift_count) { found.push(:never_closed(shift)) }
  found + changes(outcome) + miscounts(plan, outcome) + bad_corrections(plan, outcome)
}

fn changes(outcome: Outcome) -> List<Finding> {
  var found = List<Finding>(), announced = Set<Int>()
  for (_, news) in outcome.history {
    :closed(shift, closed) = news else continue
    if announced.has(shift) or outcome.closed.get(shift) != closed { found.push(:changed(shift)) }
    announced.add(shift)
  }

  found
}

fn miscounts(plan: Plan, outcome: Outcome) -> List<Finding> {
  var uncorrected = Map<(Int, Material), Int>()
  for bale in outcome.scales {
    shift = bale.weighed_at / plan.shift_length
    uncorrected.get_or_insert((shift, bale.material), 0) += bale.kilograms
  }

  for correction in outcome.corrections {
    bale = correction.bale
    uncorrected.get_or_insert((correction.shift, bale.material), 0) -= bale.kilograms
  }

  var found = List<Finding>()
  for shift, closed in outcome.closed {
    for material in Material.all {
      expected = uncorrected.get((shift, material)) else 0
      if closed.totals.of(material) != expected { found.push(:miscounted(shift, material)) }
    }
  }

  found
}

fn bad_corrections(plan: Plan, outcome: Outcome) -> List<Finding> {
  var found = List<Finding>(), unused = Set.of(outcome.scales)
  for correction in outcome.corrections {
    (shift, bale) = (correction.shift, correction.bale)
    is_right = unused.swap_remove(bale)
      and shift == bale.weighed_at / plan.shift_length
      and outcome.closed.get(shift) is some(closed)
      and closed.missing_lines.has(bale.line)
    if not is_right { found.push(:bad_correction(shift, bale)) }
  }

  found
}
