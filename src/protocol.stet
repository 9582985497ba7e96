// The real nodes on the worst possible network, for proving what holds of the plant as a whole.
// Every message stays on the network for good, and may be delivered at any time, any number of
// times, or never. Each step is given its own time, so clocks may disagree or go back.
import ./aggregator { Aggregator }
import ./bales { Bale, Kilograms, Material, Span, Time, shift_at }
import ./inbox { remembered_watermark_counts }
import ./ledger { corrected_weight, weight }
import ./line { Journal, Line, carries_all_it_covers, report_interval }
import ./maintenance { Schedule, Stop }
import ./messages { Receipt, Report, Watermark }
import ./records { Records, times_listed }

data LastReport { stop: Stop, report: Report }

pub type Plant {
  lines: List<Line>,
  aggregator: Aggregator,
  reports: List<Report> = [],
  receipts: List<Receipt> = [],
  // Every bale that has really been weighed, on any line.
  scales: ProofOnly<List<Bale>> = proof_only([]),
  // The latest time that each line's machine has shown at a weighing or a report.
  latest_times: ProofOnly<List<Int>>,
  // Every report that has reached the aggregator.
  delivered: ProofOnly<List<Report>> = proof_only([]),
  // Every report that a line has sent during a stop.
  last_reports: ProofOnly<List<LastReport>> = proof_only([]),
}
  claim @lines.size == @aggregator.records.inboxes.size
  claim every id, line in @lines { line.journal.line == id }
  // Each line and the aggregator agree on its maintenance.
  claim every id, line in @lines {
    identical(line.journal.schedule, @aggregator.records.inboxes[id].schedule)
  }
  // No line runs ahead of its machine's clock.
  claim @latest_times.size == @lines.size
    and every id, line in @lines { line.journal.clock <= @latest_times[id] }
  claim every bale: Bale {
    is_real = bale.line < @lines.size and @lines[bale.line].journal.has_weighed(bale)
    @scales.count_of(bale) == if is_real { 1 } else { 0 }
  }
  // Every message on the network is true.
  claim every report in @reports {
    report.line < @lines.size and @lines[report.line].journal.bears_out(report)
  }
  claim every receipt in @receipts {
    receipt.line < @lines.size
      and receipt.bale_count <= @aggregator.records.inboxes[receipt.line].first_gap
      and receipt.watermark_time <= @aggregator.records.inboxes[receipt.line].watermark.time
  }
  // No bale is made up or altered.
  claim every bale in @aggregator.records.ledger.entered {
    bale.line < @lines.size and @lines[bale.line].journal.has_weighed(bale)
  }
  // A line only forgets bales that have arrived, and the aggregator only holds true watermarks.
  claim every id, inbox in @aggregator.records.inboxes {
    journal = @lines[id].journal
    journal.confirmed_count <= inbox.first_gap and every held: Watermark {
      if inbox.holds(held) { journal.keeps_promise(held) }
    }
  }
  // A line never takes a watermark to count before it does.
  claim every id, inbox in @aggregator.records.inboxes {
    if @lines[id].journal.confirmed_time is some(time) { time <= inbox.watermark.time }
  }
  // However old a last report is, it has every bale that its watermark might wait for.
  claim every last in @last_reports {
    last.report.line < @lines.size
      and last.report.watermark.time >= last.stop.from
      and carries_all_it_covers(last.report, @lines[last.report.line].journal)
  }
  // No watermark that has arrived is forgotten, even in a crash.
  claim every report in @delivered {
    report.line < @lines.size
      and @aggregator.records.inboxes[report.line].remembers(report.watermark)
  }
  // A shift is only ever corrected by a line that it named as missing.
  claim every correction in @aggregator.records.ledger.corrections {
    @aggregator.records.ledger.closed[correction.shift].named_lines.has(correction.bale.line)
  }
  // No shift that could be final is left waiting for a later step.
  claim @aggregator.records.is_finalized()
  // A final shift stays so, with its time, and is never corrected again, even after a crash.
  claim every method {
    (old @aggregator.records).finals_are_kept_by(@aggregator.records)
      and every at, correction in @aggregator.records.ledger.corrections {
        at < old @aggregator.records.ledger.corrections.size
          or not (old @aggregator.records.final_times).has(correction.shift)
      }
  }
  // Closed totals never change, even in a crash.
  claim every method {
    (old @aggregator.records.ledger).is_kept_by(@aggregator.records.ledger)
  }

pub fn Plant.new(schedules: [Schedule], shift_length: Span, silence_limit: Span) -> Plant {
  claim every id, line in result.lines { identical(line.journal.schedule, schedules[id]) }
  claim result.lines.size == schedules.size and result.aggregator.silence_limit == silence_limit
  claim result.aggregator.records.ledger.shift_length == shift_length
  claim result.aggregator.records.ledger.closed.is_empty()

  Plant {
    lines: List.filled_by(schedules.size, id => Line.start(Journal.new(id, schedules[id]), 0)),
    aggregator: Aggregator.start(Records.new(schedules, shift_length), silence_limit, 0),
    latest_times: proof_only(List.filled(schedules.size, 0)),
  }
}

pub fn Plant.weigh(edit self, id: Size, material: Material, kilograms: Kilograms, now: Time) {
  require id < @lines.size and @lines[id].can_weigh(now)

  // A bale has its true time, and so its true shift, unless its line's clock has been set back.
  claim @scales.size == old @scales.size + 1
  claim @scales.last() is some(bale)
    and bale.line == id
    and bale.material == material
    and bale.kilograms == kilograms
    and now <= bale.weighed_at <= max(now, (old @latest_times)[id])

  @note_time(id, now)
  report = @lines[id].weigh(material, kilograms, now)
  @scales = proof_only(@scales + report.bales)
  @reports.push(report)
}

pub fn Plant.tick_line(edit self, id: Size, now: Time) {
  require id < @lines.size

  @note_time(id, now)
  current_stop = @lines[id].journal.current_stop(now)
  report = @lines[id].tick(now) else return
  @reports.push(report.value)
  if current_stop is some(stop) {
    @last_reports = proof_only(@last_reports + [LastReport { stop, report: report.value }])
  }
}

fn Plant.note_time(edit self, id: Size, now: Time) {
  require id < @lines.size

  @latest_times = proof_only(@latest_times.with_item_at(id, max(@latest_times[id], now)))
}

pub fn Plant.tick_aggregator(edit self, now: Time) { @aggregator.tick(now) }

pub fn Plant.deliver_report(edit self, index: Size, now: Time) {
  require index < @reports.size

  // So a new bale can only correct a shift that closed without its line.
  prove every bale in @reports[index].bales { @is_in_unless_awaited(bale) } by {
    accounted_bale_has_arrived(self, bale)
  }

  receipt = @aggregator.receive(@reports[index], now)
  @delivered = proof_only(@delivered + [@reports[index]])
  @receipts.push(receipt)
}

// Whether a bale has arrived, or else its line hasn't accounted for its shift.
spec fn Plant.is_in_unless_awaited(self, bale: Bale) -> Bool {
  inbox = @aggregator.records.inboxes[bale.line]
  length = @aggregator.records.ledger.shift_length
  inbox.has_arrived(bale.number)
    or not inbox.accounts_for(shift_at(bale.weighed_at, length), length)
}

// A line that has accounted for a shift has no bale of it still to come.
proof fn accounted_bale_has_arrived(plant: Plant, bale: Bale) {
  require bale.line < plant.lines.size and plant.lines[bale.line].journal.has_weighed(bale)

  claim plant.is_in_unless_awaited(bale)

  spec inbox = plant.aggregator.records.inboxes[bale.line]
  spec length = plant.aggregator.records.ledger.shift_length

  // The line weighed nothing during a stop, so its watermark is later than the bale, and covers it.
  prove if inbox.accounts_for(shift_at(bale.weighed_at, length), length) {
    bale.weighed_at < inbox.watermark.time and bale.number < inbox.watermark.bale_count
  }
}

pub fn Plant.deliver_receipt(edit self, index: Size) {
  require index < @receipts.size

  // A line panics on a receipt for bales that it hasn't weighed, but it's never sent one. The
  // exception is for a count of bales that overflows.
  claim never panics except [Journal.bale_count]

  receipt = @receipts[index]
  spec records = @aggregator.records
  prove if receipt.bale_count > 0 {
    times_listed(records.ledger.entered, receipt.line, receipt.bale_count - 1) == 1
  }

  @lines[receipt.line].receive(receipt)
}

pub fn Plant.restart_line(edit self, id: Size, now: Time) {
  require id < @lines.size

  @lines[id].restart(now)
}

pub fn Plant.restart_aggregator(edit self, now: Time) { @aggregator.restart(now) }

// One round of a network that has recovered: a line's report gets through, and so does its receipt.
pub fn Plant.exchange(edit self, id: Size, now: Time) {
  require id < @lines.size and now >= @lines[id].next_report_at

  // Whatever happened before, each round leaves the line with fewer bales to send, until it has
  // none.
  claim @lines[id].journal.unconfirmed.size <= max(old @lines[id].journal.unconfirmed.size - 1, 0)

  // If it then has none, the watermark that it has just sent counts, or in a stop its last one.
  claim if @lines[id].journal.unconfirmed.is_empty() {
    @aggregator.records.inboxes[id].is_up_to_date(now)
  }

  claim @lines[id].next_report_at == now + report_interval
  claim @lines.size == old @lines.size and @scales == old @scales
  claim every other, line in @lines { other == id or identical(line, (old @lines)[other]) }
  claim every other, inbox in @aggregator.records.inboxes {
    inbox.watermark.time >= (old @aggregator.records.inboxes)[other].watermark.time
  }

  has_signed_off = @lines[id].journal.has_signed_off(now)
  @tick_line(id, now)
  if has_signed_off { return }

  // Either kind of report has the oldest bale that has no receipt.
  spec journal = @lines[id].journal
  prove journal.unconfirmed.is_empty()
    or @reports[@reports.size - 1].bales.has(journal.weighed[journal.confirmed_count])
  @answer(@reports.size - 1, now)
}

// A report gets through, and so does its receipt.
fn Plant.answer(edit self, index: Size, now: Time) {
  require index < @reports.size

  spec report = (old @reports)[index]
  spec id = report.line
  spec sender = (old @lines)[id]
  claim @lines.size == old @lines.size and @scales == old @scales
  claim @lines[id].journal.weighed == sender.journal.weighed
  claim @lines[id].next_report_at == sender.next_report_at
  claim @lines[id].journal.confirmed_count >= sender.journal.confirmed_count
  claim every bale in report.bales { bale.number != @lines[id].journal.confirmed_count }
  claim if report.watermark.bale_count <= @lines[id].journal.confirmed_count {
    @aggregator.records.inboxes[id].watermark.time >= report.watermark.time
  }

  claim every other, line in @lines { other == id or identical(line, (old @lines)[other]) }
  claim every other, inbox in @aggregator.records.inboxes {
    (old @aggregator.records.inboxes)[other].is_kept_by(inbox)
  }

  @deliver_report(index, now)
  @deliver_receipt(@receipts.size - 1)
}

// A copy of a line's last report gets through, whatever has happened since it was sent.
pub fn Plant.deliver_last_report(edit self, index: Size, stop: Stop, now: Time) {
  proved require index < @reports.size
  proved require @last_reports.has(LastReport { stop, report: @reports[index] })
  proved require @lines[@reports[index].line].journal.schedule.stops.has(stop)

  // Whatever its backlog, the line has then accounted for every shift that ends during that stop.
  claim every shift: Size {
    inbox = @aggregator.records.inboxes[(old @reports)[index].line]
    length = @aggregator.records.ledger.shift_length
    if stop.covers((shift + 1) * length) { inbox.accounts_for(shift, length) }
  }

  spec report = @reports[index]
  @deliver_report(index, now)

  // The report has every bale that its watermark covers and the aggregator might lack.
  proof remembered_watermark_counts(@aggregator.records.inboxes[report.line], report.watermark)
}

// A round for every line, and then the aggregator's check.
fn Plant.exchange_all(edit self, now: Time) {
  require every line in @lines { now >= line.next_report_at }

  claim @lines.size == old @lines.size and @scales == old @scales
  claim every id, line in @lines {
    line.next_report_at == now + report_interval
      and line.journal.unconfirmed.size <= max((old @lines)[id].journal.unconfirmed.size - 1, 0)
  }

  claim if every line in @lines { line.journal.unconfirmed.is_empty() } {
    records = @aggregator.records
    records.ledger.next_end() >= now and every shift: Size {
      if (shift + 1) * records.ledger.shift_length < now { records.final_times.has(shift) }
    }
  }

  for id in 0..@lines.size {
    invariant every other in id..@lines.size { identical(@lines[other], (old @lines)[other]) }
    invariant every done in 0..id {
      backlog = @lines[done].journal.unconfirmed.size
      @lines[done].next_report_at == now + report_interval
        and backlog <= max((old @lines)[done].journal.unconfirmed.size - 1, 0)
        and (backlog > 0 or @aggregator.records.inboxes[done].is_up_to_date(now))
    }

    @exchange(id, now)
  }

  @tick_aggregator(now)
}

// The network recovers at `start`, whatever happened before and whatever the clocks have read, and
// every node then stays up. The rounds begin one interval later. It takes no more of them than the
// longest backlog has bales, and at least one.
pub fn Plant.recover(edit self, start: Time, round_count: Size) {
  require round_count >= 1
  require every line in @lines { line.journal.unconfirmed.size <= round_count }

  claim terminates

  // Every shift that was over has closed, and is final.
  claim every shift: Size {
    ledger = @aggregator.records.ledger
    if (shift + 1) * ledger.shift_length < start {
      shift < ledger.closed.size and @aggregator.records.final_times.has(shift)
    }
  }

  // No line has bales left to send, so `books_match_the_scales` applies.
  claim every line in @lines { line.journal.unconfirmed.is_empty() }
  claim @scales == old @scales

  for id in 0..@lines.size {
    invariant every done in 0..id { @lines[done].next_report_at <= start + report_interval }

    @tick_line(id, start)
  }

  for round in 0..round_count {
    invariant every line in @lines {
      start + (round + 1) * report_interval >= line.next_report_at
        and line.journal.unconfirmed.size <= round_count - round
    }

    @exchange_all(start + (round + 1) * report_interval)
  }
}

proof fn copies_share_an_id(bales: [Bale], bale: Bale) {
  claim bales.count_of(bale) <= times_listed(bales, bale.line, bale.number)
}

// A real bale whose number has arrived is itself in the ledger, and not some other with that
// number.
proof fn arrival_is_entered(plant: Plant, bale: Bale) {
  spec records = plant.aggregator.records

  require plant.scales.has(bale)

  claim bale.line < plant.lines.size and plant.lines[bale.line].journal.has_weighed(bale)
  claim if records.inboxes[bale.line].has_arrived(bale.number) { records.ledger.entered.has(bale) }
}

// At every moment, no bale is counted twice or made up, and one that isn't counted is still held by
// its line.
pub proof fn no_bale_is_doubled_or_lost(plant: Plant, bale: Bale) {
  claim plant.aggregator.records.ledger.entered.count_of(bale) <= plant.scales.count_of(bale) <= 1
  claim if plant.scales.has(bale) {
    plant.aggregator.records.ledger.entered.has(bale)
      or plant.lines[bale.line].journal.unconfirmed.has(bale)
  }

  copies_share_an_id(plant.aggregator.records.ledger.entered, bale)
}

// Once no line has bales left to send, each total plus its corrections is just what was weighed.
pub proof fn books_match_the_scales(plant: Plant, shift: Int, material: Material) {
  require every line in plant.lines { line.journal.unconfirmed.is_empty() }

  spec ledger = plant.aggregator.records.ledger
  claim ledger.total(shift, material) + corrected_weight(ledger.corrections, shift, material)
    == weight(plant.scales, ledger.shift_length, shift, material)

  prove every bale: Bale { ledger.entered.count_of(bale) == plant.scales.count_of(bale) } by {
    no_bale_is_doubled_or_lost(plant, bale)
  }

  prove is_permutation(ledger.entered, plant.scales)
}

// A closed total has every bale of every line that it doesn't name as missing: each is in the
// ledger, and not as a correction.
pub proof fn closed_total_is_complete(plant: Plant, bale: Bale) {
  spec ledger = plant.aggregator.records.ledger
  spec shift = shift_at(bale.weighed_at, ledger.shift_length)

  require plant.scales.has(bale)
  require shift < ledger.closed.size and not ledger.closed[shift].named_lines.has(bale.line)

  claim ledger.entered.has(bale)
  claim every correction in ledger.corrections { correction.bale != bale }

  arrival_is_entered(plant, bale)
}

// At every moment, a watermark that has arrived counts if the bales that it covers are in the
// ledger, whichever came first.
pub proof fn watermark_counts_once_its_bales_are_in(plant: Plant, report: Report) {
  spec records = plant.aggregator.records

  require plant.delivered.has(report)
  require every number in 0..report.watermark.bale_count {
    times_listed(records.ledger.entered, report.line, number) > 0
  }

  claim records.inboxes[report.line].watermark.time >= report.watermark.time

  remembered_watermark_counts(records.inboxes[report.line], report.watermark)
}

// At every moment, a shift is final just if it's closed and every line has accounted for it.
pub proof fn shift_is_final_once_it_waits_for_no_line(plant: Plant, shift: Size) {
  spec records = plant.aggregator.records
  claim records.final_times.has(shift)
    == (shift < records.ledger.closed.size
      and every inbox in records.inboxes { inbox.accounts_for(shift, records.ledger.shift_length) })
}

// A line only signs off once it has accounted for every shift that ends during its stop.
pub proof fn no_shift_waits_for_a_signed_off_line(plant: Plant, id: Size, now: Time, shift: Size) {
  require id < plant.lines.size and plant.lines[id].journal.has_signed_off(now)

  spec inbox = plant.aggregator.records.inboxes[id]
  spec length = plant.aggregator.records.ledger.shift_length
  claim inbox.schedule.covers(now) and every stop in inbox.schedule.stops {
    if stop.covers(now) and stop.covers((shift + 1) * length) { inbox.accounts_for(shift, length) }
  }
}

// No bale is ever weighed by a line that the aggregator takes to be in maintenance.
pub proof fn no_bale_is_weighed_in_maintenance(plant: Plant, bale: Bale) {
  require plant.scales.has(bale)

  claim not plant.aggregator.records.inboxes[bale.line].schedule.covers(bale.weighed_at)
}

// A final shift has every bale that was weighed in it, on any line.
proof fn final_shift_is_complete(plant: Plant, bale: Bale) {
  spec records = plant.aggregator.records

  require plant.scales.has(bale)
  require records.final_times.has(shift_at(bale.weighed_at, records.ledger.shift_length))

  claim records.ledger.entered.has(bale)

  arrival_is_entered(plant, bale)
  accounted_bale_has_arrived(plant, bale)
}

// At every moment, a final shift's total plus its corrections is just what was weighed in it.
pub proof fn final_shift_matches_the_scales(plant: Plant, shift: Size, material: Material) {
  require plant.aggregator.records.final_times.has(shift)

  spec ledger = plant.aggregator.records.ledger
  claim ledger.total(shift, material) + corrected_weight(ledger.corrections, shift, material)
    == weight(plant.scales, ledger.shift_length, shift, material)

  spec entered = in_shift(ledger.entered, ledger.shift_length, shift)
  spec weighed = in_shift(plant.scales, ledger.shift_length, shift)
  prove every bale: Bale { entered.count_of(bale) == weighed.count_of(bale) } by {
    no_bale_is_doubled_or_lost(plant, bale)
    if weighed.has(bale) { final_shift_is_complete(plant, bale) }
  }

  // The ledger and the scales have the same bales of this shift, and may differ only in others.
  prove is_permutation(entered, weighed)

  // Those others add nothing to the ledger's weight for this shift.
  other_shifts_add_no_weight(ledger.entered, ledger.shift_length, shift, material)

  // Nor do they add to that of the scales.
  other_shifts_add_no_weight(plant.scales, ledger.shift_length, shift, material)
}

spec fn in_shift(bales: [Bale], shift_length: Span, shift: Int) -> [Bale] {
  bales.filter(bale => shift_at(bale.weighed_at, shift_length) == shift)
}

proof fn other_shifts_add_no_weight(bales: [Bale], length: Span, shift: Int, material: Material) {
  claim weight(in_shift(bales, length, shift), length, shift, material)
    == weight(bales, length, shift, material)
}
