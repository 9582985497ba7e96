// A run, in words. People count lines, shifts and bales from 1, so each number goes up by one here.
import unicode
import ./audit { Finding }
import ./bales { Bale, Material, Time, shift_at, shift_end, shift_start }
import ./history { News }
import ./ledger { ClosedShift, Correction, Ledger }
import ./outages { Node }
import ./plan { Plan }
import ./records { Records }
import ./simulation { Outcome, Snapshot }

// One line for each piece of news, in order of time, up to and at `until` if that's given.
pub fn timeline(outcome: Outcome, until: Time? = none) -> Text {
  var text = ""
  for (time, news) in outcome.history {
    if until is some(end) and time > end { break }
    text.add("{clock(time)}  {headline(news)}\n")
  }

  text
}

// A table for each shift that was worked.
pub fn books(plan: Plan, outcome: Outcome) -> Text {
  weighed = outcome.scales.group_by(bale => shift_at(bale.weighed_at, plan.shift_length))
  stragglers = stragglers_by_shift(outcome.corrections)
  var text = ""
  for shift, closed in outcome.closed {
    if not plan.is_worked(shift) { break }
    final_time = outcome.final_times.get(shift)
    text.add("{shift_title(plan, shift)}, {closed_standing(closed, final_time)}\n")
    rows = weighed_rows(closed, stragglers.get(shift) else [], weighed.get(shift) else [])
    text.add("{weight_table("weighed", rows)}\n")
  }

  text
}

// A table for each shift worked that had begun. It's given nothing of the run but the snapshot.
pub fn books_as_of(plan: Plan, snapshot: Snapshot) -> Text {
  ledger = snapshot.records.ledger
  stragglers = stragglers_by_shift(ledger.corrections)
  var text = "Books as of {clock(snapshot.time)}\n\n"
  for shift in 0..=shift_at(snapshot.time, plan.shift_length) {
    if not plan.is_worked(shift) { break }
    text.add("{shift_title(plan, shift)}, {standing(snapshot.records, shift)}\n")
    text.add("{weight_table("sum", sum_rows(ledger, shift, stragglers.get(shift) else []))}\n")
  }

  text
}

pub fn counts(outcome: Outcome) -> Text {
  traffic = outcome.traffic
  var text = "Bales: {outcome.scales.size.with_commas()} weighed, "
  text.add("{outcome.corrections.size.with_commas()} of them counted as corrections.\n")
  text.add("Messages: {traffic.sent.with_commas()} sent, {traffic.lost.with_commas()} lost, ")
  text.add("{traffic.repeated.with_commas()} repeated, {traffic.delayed.with_commas()} delayed.\n")
  text
}

pub fn verdict(findings: [Finding]) -> Text {
  var text = ""
  if findings.is_empty() { text.add("Audit passed: the books match the scales.\n") }
  for finding in findings { text.add("Audit FAILED: {complaint(finding)}.\n") }
  text
}

fn shift_title(plan: Plan, shift: Int) -> Text {
  (start, end) = (shift_start(shift, plan.shift_length), shift_end(shift, plan.shift_length))
  "Shift {shift + 1}, {clock(start)} to {clock(end)}"
}

fn standing(records: Records, shift: Size) -> Text {
  closed = records.ledger.closed.get(shift) else return "open"
  final_time = records.final_times.get(shift)
  var text = closed_standing(closed, final_time)
  if final_time is none {
    text.add(", waiting for {line_list(records.awaited_lines(shift))}")
  }

  text
}

fn closed_standing(closed: ClosedShift, final_time: Time?) -> Text {
  var text = attendance(closed.named_lines)
  if final_time is some(time) { text.add(", final at {clock(time)}") }
  text
}

fn stragglers_by_shift(corrections: [Correction]) -> Map<Int, List<Bale>> {
  var stragglers = Map<Int, List<Bale>>()
  for it in corrections { stragglers.get_or_insert(it.shift, []).push(it.bale) }
  stragglers
}

// One line of a shift's table, in kilograms.
data Row { name: Str, total: Int, corrections: Int, last_column: Int }

// The last column is what the scales weighed.
fn weighed_rows(closed: ClosedShift, stragglers: [Bale], weighed: [Bale]) -> List<Row> {
  Material.all.map(material => Row {
    name: material.name,
    total: closed.totals.of(material),
    corrections: kilograms_of(material, stragglers),
    last_column: kilograms_of(material, weighed),
  })
}

// The last column is the sum of the other two, and the last row is for all materials.
fn sum_rows(ledger: Ledger, shift: Int, stragglers: [Bale]) -> List<Row> {
  var rows = Material.all.map(material => {
    sum_row(material.name, ledger.total(shift, material), kilograms_of(material, stragglers))
  })

  rows.push(sum_row("all", ledger.whole_total(shift), stragglers.sum(bale => bale.kilograms)))
  rows
}

fn sum_row(name: Str, total: Int, corrections: Int) -> Row {
  Row { name, total, corrections, last_column: total + corrections }
}

fn weight_table(last_heading: Str, rows: [Row]) -> Text {
  var cells: List<List<Text>> = [["  kg", "total", "corrections", last_heading]]
  for row in rows {
    cells.push([
      "  {row.name}",
      row.total.with_commas(),
      row.corrections.with_commas(),
      row.last_column.with_commas(),
    ])
  }

  unicode.format_table(cells, [:left, :right, :right, :right])
}

fn kilograms_of(material: Material, bales: [Bale]) -> Int {
  bales.sum(bale => if bale.material == material { bale.kilograms } else { 0 })
}

fn headline(news: News) -> Text {
  match news {
    :began(:outage(node, :crash)) => "{node_name(node)} crashes"
    :began(:outage(node, :cut)) => "{node_name(node)} is cut off"
    :began(:stop(line)) => "line {line + 1} goes into maintenance"
    :ended(:outage(node, :crash)) => "{node_name(node)} restarts"
    :ended(:outage(node, :cut)) => "{node_name(node)} is reconnected"
    :ended(:stop(line)) => "line {line + 1} comes out of maintenance"
    :restarted_in_stop(line) => "line {line + 1} restarts, but is still in maintenance"
    :missing(line) => "line {line + 1} is declared missing"
    :back(line) => "line {line + 1} is heard from again"
    :closed(shift, named_lines) => "shift {shift + 1} is {attendance(named_lines)}"
    :corrected(correction) =>
      "shift {correction.shift + 1} is corrected: {describe(correction.bale)}"
    :final(shift, figures) =>
      "shift {shift + 1} is final: {(figures.total + figures.corrections).with_commas()} kg, "
        + "including {figures.corrections.with_commas()} kg of corrections"
  }
}

fn complaint(finding: Finding) -> Text {
  match finding {
    :never_closed(shift) => "shift {shift + 1} never closed"
    :changed(shift) => "shift {shift + 1} changed after it closed"
    :miscounted(shift, material) => "shift {shift + 1} has the wrong weight of {material.name}"
    :bad_correction(shift, bale) => "shift {shift + 1} has a bad correction: {describe(bale)}"
    :closed_early(shift) => "shift {shift + 1} closed before it was over"
    :wrongly_named(shift, line) =>
      "shift {shift + 1} names line {line + 1}, which hadn't been silent too long"
    :named_in_maintenance(shift, line) =>
      "shift {shift + 1} names line {line + 1}, which was in maintenance throughout"
    :not_named(shift, line) =>
      "shift {shift + 1} doesn't name line {line + 1}, which had been silent too long"
    :not_waited_for(shift, line) => "shift {shift + 1} closed without line {line + 1}'s watermark"
    :never_final(shift) => "shift {shift + 1} never became final"
    :final_twice(shift) => "shift {shift + 1} became final twice"
    :final_before_closing(shift) => "shift {shift + 1} became final before it closed"
    :final_before_bales(shift) =>
      "shift {shift + 1} became final before all of its bales had arrived"
  }
}

fn attendance(named_lines: [Size]) -> Text {
  if named_lines.is_empty() { return "closed with no line missing" }
  "closed with {line_list(named_lines)} missing"
}

fn line_list(lines: [Size]) -> Text {
  noun = if lines.size == 1 { "line" } else { "lines" }
  "{noun} {lines.map(line => "{line + 1}").join(", ")}"
}

fn describe(bale: Bale) -> Text {
  "{bale.kilograms} kg of {bale.material.name}, "
    + "line {bale.line + 1}'s bale {bale.number + 1}, weighed at {clock(bale.weighed_at)}"
}

fn node_name(node: Node) -> Text {
  match node {
    :aggregator => "the aggregator"
    :line(line) => "line {line + 1}"
  }
}

// Hours, minutes and seconds since the first shift began.
fn clock(time: Time) -> Text {
  seconds = time / 1000
  "{(seconds / 3600).zero_pad(2)}:{(seconds / 60 % 60).zero_pad(2)}:{(seconds % 60).zero_pad(2)}"
}
