// Checks a finished run's books and final shifts against the scales, and its closings against what
// the network delivered. It shares no logic with the nodes.
import ./bales { Bale, Material, Time }
import ./plan { Plan }
import ./simulation { Outcome }
import ./timetable { Interruption }

// The most of its uptime that the aggregator may forget in a crash, in milliseconds.
const max_forgotten = 10_000

pub type Finding =
  | never_closed(shift: Int)
  // The closed total isn't the one that was seen as it closed. Or the shift was worked, and the
  // timeline didn't announce it just once, with the lines that it names.
  | changed(shift: Int)
  // The total plus the corrections isn't what was weighed.
  | miscounted(shift: Int, Material)
  // The bale is made up or corrected twice, or the shift isn't its own or didn't name its line.
  | bad_correction(shift: Int, Bale)
  // The shift wasn't over when it closed.
  | closed_early(shift: Int)
  // The line is named as missing, but hadn't been silent too long.
  | wrongly_named(shift: Int, line: Size)
  // The line is named as missing, but was in maintenance for the whole shift.
  | named_in_maintenance(shift: Int, line: Size)
  // The line had been silent too long, and no maintenance excused it, but it isn't named.
  | not_named(shift: Int, line: Size)
  // The line isn't named, and no watermark had come from it that covers its work in the shift.
  | not_waited_for(shift: Int, line: Size)
  // The shift wasn't announced as final, or the books don't have it so.
  | never_final(shift: Int)
  | final_twice(shift: Int)
  | final_before_closing(shift: Int)
  // Some of what was weighed in the shift was in neither its total nor its corrections so far.
  | final_before_bales(shift: Int)

// Returns all that's wrong with the books.
pub fn findings(plan: Plan, outcome: Outcome) -> List<Finding> {
  var found = List<Finding>()
  for shift in outcome.closed.size..Int(plan.shift_count) { found.push(:never_closed(shift)) }
  found
    + changes(plan, outcome)
    + miscounts(plan, outcome)
    + bad_corrections(plan, outcome)
    + bad_closings(plan, outcome)
    + bad_finals(plan, outcome)
}

fn changes(plan: Plan, outcome: Outcome) -> List<Finding> {
  var changed = Set<Int>(), is_announced = List.filled(outcome.closed.size, false)
  for (_, news) in outcome.history {
    :closed(shift, named_lines) = news else continue
    is_right = outcome.closed.get(shift)?.named_lines == named_lines and not is_announced[shift]
    if is_right { is_announced[shift] = true } else { changed.add(shift) }
  }

  for shift in 0..max(outcome.closed.size, outcome.closings.size) {
    is_right = outcome.closings.get(shift) is some(seen)
      and outcome.closed.get(shift) == seen.closed
      and (is_announced[shift] or shift >= plan.shift_count)
    if not is_right { changed.add(shift) }
  }

  changed.map(shift => Finding.changed(shift))
}

fn miscounts(plan: Plan, outcome: Outcome) -> List<Finding> {
  var uncorrected = Map<(Int, Material), Int>()
  for bale in outcome.scales {
    shift = bale.weighed_at / plan.shift_length
    uncorrected.get_or_insert((shift, bale.material), 0) += bale.kilograms
  }

  for correction in outcome.corrections {
    bale = correction.bale
    uncorrected.get_or_insert((correction.shift, bale.material), 0) -= bale.kilograms
  }

  var found = List<Finding>()
  for shift, closed in outcome.closed {
    for material in Material.all {
      expected = uncorrected.get((shift, material)) else 0
      if closed.totals.of(material) != expected { found.push(:miscounted(shift, material)) }
    }
  }

  found
}

fn bad_corrections(plan: Plan, outcome: Outcome) -> List<Finding> {
  var found = List<Finding>(), unused = Set.of(outcome.scales)
  named_lines = outcome.closed.map(closed => Set.of(closed.named_lines))
  for correction in outcome.corrections {
    (shift, bale) = (correction.shift, correction.bale)
    is_right = unused.swap_remove(bale)
      and shift == bale.weighed_at / plan.shift_length
      and named_lines.get(shift) is some(named)
      and named.has(bale.line)
    if not is_right { found.push(:bad_correction(shift, bale)) }
  }

  found
}

fn bad_closings(plan: Plan, outcome: Outcome) -> List<Finding> {
  var found = List<Finding>()
  periods = downtimes(outcome)
  crashes = periods.get(:outage(:aggregator, :crash)) else []
  for shift, closing in outcome.closings {
    closed = outcome.closed.get(shift) else break
    end = (shift + 1) * plan.shift_length
    if closing.time <= end { found.push(:closed_early(shift)) }

    var unseen = Set.of(closed.named_lines)
    for line, contact in closing.contacts {
      stops = periods.get(:stop(line)) else []
      latest_end = stops[..ended_count(stops, closing.time)].last()?.until else 0
      silence = silence_between(max(contact.heard_at, latest_end), closing.time, crashes)
      off_since = stop_at(stops, end)?.from
      was_off_throughout = off_since is some(time) and time <= shift * plan.shift_length
      is_excused = off_since is not none or stop_at(stops, closing.time) is not none
      if unseen.swap_remove(line) {
        if silence.real <= plan.silence_limit { found.push(:wrongly_named(shift, line)) }
        if was_off_throughout { found.push(:named_in_maintenance(shift, line)) }
      } else if silence.least_counted > plan.silence_limit and not is_excused {
        found.push(:not_named(shift, line))
      } else if contact.watermark_time < (off_since else end + 1) and not was_off_throughout {
        found.push(:not_waited_for(shift, line))
      }
    }

    // The plant has no such lines.
    for line in unseen { found.push(:wrongly_named(shift, line)) }
  }

  found
}

// It goes by the order of the history and not its times, since a millisecond can hold several
// steps.
fn bad_finals(plan: Plan, outcome: Outcome) -> List<Finding> {
  var absent_kilograms = Map<Int, Int>()
  for bale in outcome.scales {
    absent_kilograms.get_or_insert(bale.weighed_at / plan.shift_length, 0) += bale.kilograms
  }

  for shift, closed in outcome.closed.first_items(plan.shift_count) {
    total = Material.all.sum(material => closed.totals.of(material))
    absent_kilograms.get_or_insert(shift, 0) -= total
  }

  var found = List<Finding>(), closed_shifts = Set<Int>(), final_shifts = Set<Int>()
  for (_, news) in outcome.history {
    match news {
      :closed(shift, _) => closed_shifts.add(shift)
      :corrected(correction) =>
        absent_kilograms.get_or_insert(correction.shift, 0) -= correction.bale.kilograms
      :final(shift, _) => {
        if final_shifts.has(shift) { found.push(:final_twice(shift)) }
        if not closed_shifts.has(shift) { found.push(:final_before_closing(shift)) }
        if (absent_kilograms.get(shift) else 0) > 0 { found.push(:final_before_bales(shift)) }
        final_shifts.add(shift)
      }
      :began(_) | :ended(_) | :restarted_in_stop(_) | :missing(_) | :back(_) => {}
    }
  }

  for shift in 0..Int(plan.shift_count) {
    is_final = final_shifts.has(shift) and outcome.final_times.has(shift)
    if not is_final { found.push(:never_final(shift)) }
  }

  found
}

data Downtime { from: Time, until: Time }

// The aggregator's crashes and each line's stops. Each list is in order of time, with no overlaps.
fn downtimes(outcome: Outcome) -> Map<Interruption, List<Downtime>> {
  var found = Map<Interruption, List<Downtime>>(), starts = Map<Interruption, Time>()
  for (time, news) in outcome.history {
    if news is :began(what) and bears_on_silence(what) { starts[what] = time }
    if news is :ended(what) and bears_on_silence(what) {
      found.get_or_insert(what, []).push(Downtime { from: starts[what], until: time })
    }
  }

  found
}

fn bears_on_silence(interruption: Interruption) -> Bool {
  interruption is :outage(:aggregator, :crash) | :stop(_)
}

fn ended_count(periods: [Downtime], time: Time) -> Size {
  periods.partition_point(period => period.until <= time)
}

fn stop_at(stops: [Downtime], time: Time) -> Downtime? {
  stop = try stops.get(ended_count(stops, time))
  if stop.from <= time { stop } else { none }
}

// How long the aggregator was up, and how much of that it has to have remembered. The two are the
// same unless it crashed.
data Silence { real: Int, least_counted: Int }

// The aggregator took a step at `end`, so only `start` can be inside a crash.
fn silence_between(start: Time, end: Time, crashes: [Downtime]) -> Silence {
  var real = 0, forgotten = 0, up_since = start
  for crash in crashes[ended_count(crashes, start)..] {
    if crash.until > end { break }
    stint = max(crash.from - up_since, 0)
    real += stint
    forgotten += min(stint, max_forgotten)
    up_since = crash.until
  }

  real += end - up_since
  Silence { real, least_counted: real - forgotten }
}
