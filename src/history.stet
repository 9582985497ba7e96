// The news of a run, in order, which is what the timeline prints. It has only the shifts worked.
import ./aggregator { Aggregator }
import ./bales { Time }
import ./ledger { Correction }
import ./plan { Plan }
import ./records { Records }
import ./timetable { Interruption }

// What someone watching the plant would notice.
pub type News =
  | began(Interruption)
  | ended(Interruption)
  // This takes the place of `ended` for a crash that ends inside one of the line's stops.
  | restarted_in_stop(line: Size)
  | missing(line: Size)
  | back(line: Size)
  | closed(shift: Size, named_lines: List<Size>)
  | corrected(Correction)
  | final(shift: Size, Figures)

// A shift's closed total and its corrections, in kilograms of all materials.
pub data Figures { total: Int, corrections: Int }

// How far into the aggregator's records the history has read.
data Progress { closed_count: Size = 0, correction_count: Size = 0, final_count: Size = 0 }

pub type History {
  pub readonly entries: List<(Time, News)> = [],
  progress: Progress = Progress {},
  // The lines that it has declared missing, and that haven't been heard from since.
  pub readonly declared_lines: Set<Size> = Set(),
  // Those of them that haven't been heard from since the network recovered. The run can't wait for
  // the rest, since a short silence limit may always have some line missing.
  unheard_lines: Set<Size> = Set(),
  recovers_at: Time,
  is_heard_since_recovery: List<Bool>,
  // The weight of each shift's corrections so far.
  corrected_kilograms: Map<Int, Int> = Map(),
  // How many shifts it has called final.
  final_shift_count: Size = 0,
}

pub fn History.new(plan: Plan) -> History {
  History {
    recovers_at: plan.recovers_at(),
    is_heard_since_recovery: List.filled(plan.line_count, false),
  }
}

pub fn History.add(edit self, take news: News, now: Time) { @entries.push((now, news)) }

// Whether every shift worked is final, and every line that's declared missing has been heard from
// since the network recovered.
pub fn History.is_complete(self, plan: Plan) -> Bool {
  @final_shift_count >= plan.shift_count and @unheard_lines.is_empty()
}

// Adds the news of a check that the aggregator has just made.
pub fn History.note_check(edit self, plan: Plan, aggregator: Aggregator, now: Time) {
  @declare_missing(aggregator.missing_lines(), now)
  @note_closings(plan, aggregator.records, now)
  @note_final_shifts(plan, aggregator.records, now)
}

// Adds the news of a line's report that the aggregator has just taken in.
pub fn History.note_report(edit self, plan: Plan, line: Size, records: Records, now: Time) {
  if now >= @recovers_at { @is_heard_since_recovery[line] = true }
  if @declared_lines.swap_remove(line) {
    _ = @unheard_lines.swap_remove(line)
    @add(:back(line), now)
  }

  @note_corrections(records, now)
  @note_final_shifts(plan, records, now)
}

fn History.declare_missing(edit self, lines: [Size], now: Time) {
  for line in lines {
    if @declared_lines.has(line) { continue }
    @declared_lines.add(line)
    if not @is_heard_since_recovery[line] { @unheard_lines.add(line) }
    @add(:missing(line), now)
  }
}

fn History.note_closings(edit self, plan: Plan, records: Records, now: Time) {
  for shift in @progress.closed_count..records.ledger.closed.size {
    if not plan.is_worked(shift) { break }
    named_lines = records.ledger.closed[shift].named_lines

    // A line in maintenance isn't declared missing until a shift has to close without it.
    @declare_missing(named_lines, now)
    @add(:closed(shift, named_lines), now)
  }

  @progress.closed_count = records.ledger.closed.size
}

fn History.note_corrections(edit self, records: Records, now: Time) {
  for correction in records.ledger.corrections[@progress.correction_count..] {
    @corrected_kilograms.get_or_insert(correction.shift, 0) += correction.bale.kilograms
    @add(:corrected(correction), now)
  }

  @progress.correction_count = records.ledger.corrections.size
}

fn History.note_final_shifts(edit self, plan: Plan, records: Records, now: Time) {
  for at in @progress.final_count..records.final_times.size {
    shift = records.final_times.key_at(at)
    if not plan.is_worked(shift) { continue }
    @final_shift_count += 1
    total = records.ledger.whole_total(shift)
    corrections = @corrected_kilograms.get(shift) else 0
    @add(:final(shift, Figures { total, corrections }), now)
  }

  @progress.final_count = records.final_times.size
}
