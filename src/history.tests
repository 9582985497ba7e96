import ./helpers { calm, is_under_way, stop }
import ./line { report_interval }
import ./simulation { Outcome }
import ./witness { Closing }

test "a shift that nobody worked closes and is final, but isn't news" {
  outcome = simulation.run(Plan { ..calm, shift_count: 1, stops: [stop(1, 30m, 50m)] })
  expect outcome.closings.size == 2 and outcome.final_times.size == 2
  expect outcome.history.map(((_, news)) => news)
    is [:closed(0, _), :final(0, _), :began(:stop(1)), :ended(:stop(1))]
}

// Checks each rule that the history of any run has to keep.
pub fn expect_true_timeline(plan: Plan, outcome: Outcome) {
  expect_each_silence_declared_once(plan, outcome)
  expect_named_lines_declared_first(outcome)
  expect_closings_to_agree_on_who_is_missing(plan, outcome)
  expect_stopped_lines_declared_only_when_named(plan, outcome)
  expect_every_correction(outcome)
  expect_true_final_weights(plan, outcome)
  expect_true_final_times(plan, outcome)
  expect_final_in_order_until_a_stop(outcome)
}

fn expect_each_silence_declared_once(plan: Plan, outcome: Outcome) {
  var declared = Set<Size>()
  for (_, news) in outcome.history {
    if news is :back(line) { expect declared.swap_remove(line) }
    if news is :missing(line) {
      expect not declared.has(line)
      declared.add(line)
    }
  }

  // Every line is well by the end, so only a limit that names healthy lines can leave one missing.
  expect declared.is_empty() or plan.silence_limit <= report_interval
}

fn expect_named_lines_declared_first(outcome: Outcome) {
  for at, (_, news) in outcome.history {
    if news is :closed(_, named_lines) {
      for line in named_lines { expect is_declared_missing(outcome.history[..at], line) }
    }
  }
}

fn is_declared_missing(history: [(Time, News)], line: Size) -> Bool {
  history.last_where(((_, news)) => news == :missing(line) or news == :back(line))
    is some((_, :missing(_)))
}

// This covers the shifts that close after the work too.
fn expect_closings_to_agree_on_who_is_missing(plan: Plan, outcome: Outcome) {
  for shift, closing in outcome.closings {
    named = outcome.closed[shift].named_lines
    expect named == Set.of(named).keys().sorted() and named.all(line => line < plan.line_count)
    for line in 0..Int(plan.line_count) {
      if named.has(line) {
        // A line in maintenance isn't declared missing for a shift that nobody worked.
        is_spared = shift >= plan.shift_count and is_under_way(plan, :stop(line), closing.time)
        expect was_declared_missing(outcome, closing, line) or is_spared
      } else {
        // Once a line has had a stop, a shift may leave it out though it's missing.
        has_stopped = plan.stops.any(it => it.line == line and it.stop.from <= closing.time)
        expect not was_declared_missing(outcome, closing, line) or has_stopped
      }
    }
  }
}

// A report can arrive just after a closing, in the same millisecond. The contact tells which it
// was.
fn was_declared_missing(outcome: Outcome, closing: Closing, line: Size) -> Bool {
  so_far = outcome.history[..outcome.history.partition_point(((time, _)) => time <= closing.time)]
  so_far.last_where(((time, news)) => {
    news == :missing(line) or (news == :back(line) and time <= closing.contacts[line].heard_at)
  }) is some((_, :missing(_)))
}

// During a stop, a line is declared missing only as a shift that was worked closes naming it.
fn expect_stopped_lines_declared_only_when_named(plan: Plan, outcome: Outcome) {
  for (time, news) in outcome.history {
    if news is :missing(line) and is_under_way(plan, :stop(line), time) {
      expect outcome.history.any(((at, other)) => {
        at == time
          and other is :closed(shift, named_lines)
          and shift < plan.shift_count
          and named_lines.has(line)
      })
    }
  }
}

pub fn corrections_in(history: [(Time, News)]) -> List<Correction> {
  history.filter_map(((_, news)) => if news is :corrected(correction) { correction } else { none })
}

fn expect_every_correction(outcome: Outcome) {
  expect corrections_in(outcome.history) == outcome.corrections
}

// A final shift has the weight that the scales give, and the corrections that came before it.
fn expect_true_final_weights(plan: Plan, outcome: Outcome) {
  for at, (_, news) in outcome.history {
    :final(shift, figures) = news else continue
    weighed = outcome.scales.filter(bale => bale.weighed_at / plan.shift_length == shift)
    late = corrections_in(outcome.history[..at]).filter(it => it.shift == shift)
    expect figures.total + figures.corrections == weighed.sum(bale => bale.kilograms)
    expect figures.corrections == late.sum(it => it.bale.kilograms)
  }
}

// Each shift worked is called final at the time that the books give, and no other shift is.
fn expect_true_final_times(plan: Plan, outcome: Outcome) {
  var final_times = Map<Size, Time>()
  for (time, news) in outcome.history {
    if news is :final(shift, _) { final_times[shift] = time }
  }

  expect final_times == outcome.final_times.filter((shift, _) => shift < plan.shift_count)
}

// A shift within a stop needs no report from that line, so it can overtake an earlier one.
fn expect_final_in_order_until_a_stop(outcome: Outcome) {
  var final_count = 0
  for (_, news) in outcome.history {
    if news is :began(:stop(_)) { break }
    if news is :final(shift, _) {
      expect shift == final_count
      final_count += 1
    }
  }
}
