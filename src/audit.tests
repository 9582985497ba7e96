// Each test spoils a good run in one way, to show that the audit would notice.
import ./helpers { calm, crash, minute, stop }
import ./network { Faults }

// Every bale of the first two shifts is a correction, and none of the third's is.
const blackout = Plan { ..calm, faults: Faults { ..calm.faults, loss: 100 } }

fn findings_after(spoil: fn(edit Outcome)) -> List<Finding> {
  var outcome = simulation.run(blackout)
  spoil(edit outcome)
  findings(blackout, outcome)
}

test "a good run has no findings" {
  expect findings(blackout, simulation.run(blackout)).is_empty()
}

test "a shift that didn't close" {
  expect findings_after((edit outcome) => outcome.closed.truncate(2))
    == [:never_closed(2), :changed(2), :final_before_bales(2)]
}

test "a closed total that was edited" {
  expect findings_after((edit outcome) => outcome.closed[2].named_lines.push(0))
    == [:changed(2), :wrongly_named(2, 0)]
}

test "a closed total whose weights aren't those that it closed with" {
  expect findings_after(
    (edit outcome) => outcome.closings[2].closed.totals = outcome.closed[0].totals
  ) == [:changed(2)]
}

test "a shift that was announced with the wrong lines" {
  expect findings_after((edit outcome) => {
    at = outcome.history.find_where(((_, news)) => news is :closed(1, _)) else panic("it closes")
    outcome.history[at].1 = :closed(1, [0])
  }) == [:changed(1)]
}

test "a shift after the work that was edited, or went from the books" {
  plan = Plan { ..calm, stops: [stop(1, 70m, 90m)] }
  var outcome = simulation.run(plan)
  expect outcome.closed.size == 4 and findings(plan, outcome) == []
  outcome.closed[3].named_lines.push(0)
  expect findings(plan, outcome) == [:changed(3), :wrongly_named(3, 0)]
  outcome.closed.truncate(3)
  expect findings(plan, outcome) == [:changed(3)]
}

test "a shift that was announced twice" {
  expect findings_after((edit outcome) => outcome.history.push((0, :closed(1, [0, 1, 2]))))
    == [:changed(1)]
}

test "a shift that closed unseen" {
  expect findings_after((edit outcome) => outcome.closings.truncate(2)) == [:changed(2)]
  expect findings_after((edit outcome) => {
    outcome.history.retain(((_, news)) => news is not :closed(1, _))
  }) == [:changed(1), :final_before_closing(1)]
}

test "a bale that was lost" {
  lost = Bale { line: 0, number: 999, material: :steel, kilograms: 1, weighed_at: 0 }
  expect findings_after((edit outcome) => outcome.scales.push(lost))
    == [:miscounted(0, :steel), :final_before_bales(0)]
}

test "a bale that was corrected twice" {
  expect findings_after((edit outcome) => outcome.corrections.push(outcome.corrections[0]))
    is [:miscounted(0, _), :bad_correction(0, _)]
}

test "a correction to the wrong shift" {
  expect findings_after((edit outcome) => outcome.corrections[0].shift = 1)
    is [:miscounted(0, _), :miscounted(1, _), :bad_correction(1, _)]
}

test "a correction from a line that the total didn't name" {
  expect findings_after((edit outcome) => outcome.closed[0].named_lines.clear())
    is [:changed(0), :bad_correction(0, _), ..]
}

test "a shift that closed before it was over" {
  expect findings_after((edit outcome) => outcome.closings[0].time = 20 * minute + 1) == []
  expect findings_after((edit outcome) => outcome.closings[0].time = 20 * minute)
    == [:closed_early(0)]
}

test "a shift that closed without a watermark past its end" {
  time = each(60 * minute, 60 * minute + 1)
  expect findings_after((edit outcome) => outcome.closings[2].contacts[1].watermark_time = time)
    == if time == 60 * minute { [:not_waited_for(2, 1)] } else { [] }
}

test "a total that names a line that the plant doesn't have" {
  expect findings_after((edit outcome) => outcome.closed[2].named_lines.push(3))
    == [:changed(2), :wrongly_named(2, 3)]
}

fn Outcome.find_final(self, shift: Size) -> Size {
  @history.find_where(((_, news)) => news is :final(it, _) and it == shift) else panic("it's final")
}

test "a shift that never became final, or didn't stay so" {
  expect findings_after((edit outcome) => _ = outcome.history.remove(outcome.find_final(1)))
    == [:never_final(1)]
  expect findings_after((edit outcome) => _ = outcome.final_times.swap_remove(2))
    == [:never_final(2)]
}

test "a shift that became final twice" {
  expect findings_after((edit outcome) => {
    outcome.history.push(outcome.history[outcome.find_final(1)])
  }) == [:final_twice(1)]
}

test "a shift that became final just before it closed" {
  expect findings_after((edit outcome) => {
    at = outcome.find_final(2)
    outcome.history.swap(at - 1, at)
  }) == [:final_before_closing(2)]
}

test "a shift that became final just before its last bale arrived, in the same millisecond" {
  expect findings_after((edit outcome) => {
    last_correction = outcome.history.find_last_where(((_, news)) => {
      news is :corrected(correction) and correction.shift == 0
    }) else panic("shift 0 is corrected")

    (_, news) = outcome.history.remove(outcome.find_final(0))
    outcome.history.insert(last_correction, (outcome.history[last_correction].0, news))
  }) == [:final_before_bales(0)]
}

// The findings if line 1 had last been heard that long before the shift closed.
fn findings_if_silent(plan: Plan, shift: Size, length: Time) -> List<Finding> {
  var outcome = simulation.run(plan)
  edit closing = outcome.closings[shift]
  closing.contacts[1].heard_at = closing.time - length
  findings(plan, outcome)
}

test "a line is to be named just if its silence is over the limit" {
  expect findings_if_silent(blackout, 0, 2 * minute) == [:wrongly_named(0, 1)]
  expect findings_if_silent(blackout, 0, 2 * minute + 1) == []
  expect findings_if_silent(blackout, 2, 2 * minute) == []
  expect findings_if_silent(blackout, 2, 2 * minute + 1) == [:not_named(2, 1)]
}

test "the time that the aggregator was down isn't silence, and a crash may lose 10 seconds more" {
  outages = [10m, 19m, 30m].map(from => crash(:aggregator, from, from + 1m))
  naming = Plan { ..blackout, outages }
  expect findings_if_silent(naming, 0, 3 * minute) == [:wrongly_named(0, 1)]
  expect findings_if_silent(naming, 0, 3 * minute + 1) == []

  not_naming = Plan { ..calm, outages }
  expect findings_if_silent(not_naming, 0, 3 * minute + 10_000) == []
  expect findings_if_silent(not_naming, 0, 3 * minute + 10_001) == [:not_named(0, 1)]
}

test "a crash can't lose more uptime than there was" {
  crashes = [Downtime { from: 3000, until: 5000 }, Downtime { from: 9000, until: 20_000 }]
  expect silence_between(1000, 27_000, crashes) == Silence { real: 13_000, least_counted: 7000 }
  expect silence_between(5000, 20_000, crashes) == Silence { real: 4000, least_counted: 0 }
}

test "silence that starts during a crash is counted from the restart" {
  crashes = [Downtime { from: 3000, until: 5000 }]
  expect silence_between(4000, 9000, crashes) == Silence { real: 4000, least_counted: 4000 }
}

test "silence is counted from the end of a stop" {
  plan = Plan { ..blackout, stops: [stop(1, 1m, 18m)] }
  var outcome = simulation.run(plan)
  expect outcome.closings[0].time == 20 * minute + 10_000 and findings(plan, outcome) == []

  at = outcome.history.find((18 * minute, :ended(:stop(1)))) else panic("it ends")
  outcome.history[at].0 += 10_000
  expect findings(plan, outcome) == [:wrongly_named(0, 1)]
}

test "a shift that a stop interrupts needs a watermark from the stop's start" {
  plan = Plan { ..calm, stops: [stop(1, 10m, 45m)] }
  var outcome = simulation.run(plan)
  expect findings(plan, outcome) == []

  // The second shift was all in the stop, so it needs none.
  for edit closing in outcome.closings[..2] { closing.contacts[1].watermark_time -= 1 }
  expect findings(plan, outcome) == [:not_waited_for(0, 1)]
}

test "a shift that names a line that was in maintenance throughout" {
  plan = Plan { ..calm, stops: [stop(1, 20m, 45m)] }
  var outcome = simulation.run(plan)
  outcome.closed[1].named_lines.push(1)
  expect findings(plan, outcome) == [:changed(1), :named_in_maintenance(1, 1)]
}
