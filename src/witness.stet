// What the simulation sees for itself, for the audit to hold the nodes to.
import ./bales { Bale, Kilograms, Material, Time }
import ./ledger { ClosedShift }
import ./messages { Report }

// When the network last delivered a report from a line, and the furthest watermark that it has
// delivered. Both are 0 until there's a report.
pub data Contact { heard_at: Time = 0, watermark_time: Time = 0 }

// When a shift closed, as what, and how things stood with each line.
pub data Closing { time: Time, closed: ClosedShift, contacts: List<Contact> }

pub type Witness {
  // Every bale that has been weighed. They're numbered here, and not taken from any line's word.
  pub readonly scales: List<Bale> = [],
  bale_counts: List<Size>,
  pub readonly contacts: List<Contact>,
  // One for each shift, even after the work, since the nodes' rules still hold then.
  pub readonly closings: List<Closing> = [],
}

pub fn Witness.new(line_count: Size) -> Witness {
  Witness { bale_counts: List.filled(line_count, 0), contacts: List.filled(line_count, Contact {}) }
}

pub fn Witness.see_bale(
  edit self,
  line: Size,
  material: Material,
  kilograms: Kilograms,
  now: Time,
) {
  @scales.push(Bale { line, number: @bale_counts[line], material, kilograms, weighed_at: now })
  @bale_counts[line] += 1
}

// A report has reached the aggregator.
pub fn Witness.see_report(edit self, report: Report, now: Time) {
  edit contact = @contacts[report.line]
  contact.heard_at = now
  contact.watermark_time = max(contact.watermark_time, report.watermark.time)
}

// It's shown all of the closed shifts after each of the aggregator's checks.
pub fn Witness.see_closings(edit self, closed: [ClosedShift], now: Time) {
  for shift in @closings.size..closed.size {
    @closings.push(Closing { time: now, closed: closed[shift], contacts: @contacts })
  }
}
