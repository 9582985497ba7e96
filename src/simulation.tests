// Whole runs. The tests in simulation/ use the helpers here too.
import ./audit
import ./generated { FewSeconds, Seconds, Spell, Weather, add_outages, plan_in }
import ./helpers { calm, cut, idle, minute, stormy }
import ./history { expect_true_timeline }
import ./messages { Watermark }
import ./network { Faults }
import ./outages { Outage }
import ./plan { PlannedStop }
import ./witness { Contact }

fn audited_run(take outages: List<Outage>, take stops: List<PlannedStop> = []) -> Outcome {
  plan = Plan { ..calm, outages, stops }
  outcome = run(plan)
  expect audit.findings(plan, outcome) == []
  expect_true_timeline(plan, outcome)
  outcome
}

fn Outcome.weighed(self) -> Int { @scales.sum(bale => bale.kilograms) }

fn Outcome.totaled(self) -> Int {
  @closed.sum(closed => Material.all.sum(material => closed.totals.of(material)))
}

fn Outcome.corrected(self) -> Int { @corrections.sum(correction => correction.bale.kilograms) }

fn Outcome.named_lines(self) -> List<List<Size>> { @closed.map(closed => closed.named_lines) }

fn Outcome.closing_times(self) -> List<Time> { @closings.map(closing => closing.time) }

// Line 0 has weighed a bale, and nothing else has happened or is due.
fn one_bale_weighed() -> Simulation {
  var simulation = Simulation.new(calm)
  simulation.press(0)
  simulation.agenda = Agenda.new()
  simulation
}

// The books, on good and bad networks.

test "with no faults, each shift closes whole within 40 seconds of its end, and is final" {
  outcome = run(calm)
  expect 150 < outcome.scales.size < 210
  expect outcome.totaled() == outcome.weighed() and outcome.corrections.is_empty()
  expect outcome.history.size == 6
  for shift in 0..3 {
    (time, news) = outcome.history[2 * shift]
    expect news is :closed(_, named_lines) and named_lines.is_empty()
    expect outcome.history[2 * shift + 1] is (final_time, :final(_, _)) and final_time == time
    expect 0 < time - (shift + 1) * 20 * minute <= 40_000
  }
}

test "on a bad network, corrections make up what the totals lack" {
  outcome = run(stormy)
  expect outcome.corrected() > 0
  expect outcome.totaled() + outcome.corrected() == outcome.weighed()
}

test "if every message is lost, shifts still close, and the bales come in after the recovery" {
  outcome = run(Plan { ..calm, faults: Faults { ..calm.faults, loss: 100 } })
  expect outcome.closed.map(closed => closed.named_lines) == [[0, 1, 2], [0, 1, 2], []]
  expect outcome.corrections.size == outcome.scales.count(bale => bale.weighed_at < 40 * minute)
  expect outcome.totaled() + outcome.corrected() == outcome.weighed()
}

test "the books are right whatever goes wrong" (
  seed: Int,
  weather: Weather,
  shift_length: Seconds,
  silence_limit: Seconds,
) {
  set_time_limit(120s)
  plan = plan_in(weather, seed, shift_length, silence_limit)
  outcome = run(plan)
  expect audit.findings(plan, outcome) == []
  expect_true_timeline(plan, outcome)
}

test "the seed decides the run, and the network's faults don't change the bales" {
  expect run(stormy) == run(stormy)
  expect run(stormy).scales == run(calm).scales
  expect run(Plan { ..calm, seed: 2 }).scales != run(calm).scales
}

test "both copies of a repeated report arrive, and each gets a receipt" {
  repeating = Plan { ..idle, faults: Faults { ..calm.faults, repeat: 100 } }

  // Each of three lines reports 120 times during the work, and twice more after the recovery.
  expect run(idle).traffic.sent == 3 * (120 * 2 + 2 * 2)
  expect run(repeating).traffic.sent == 3 * (120 * 3 + 2 * 2)
}

// What the witness and the history are shown.

test "a late report counts as contact, but doesn't set the watermark back" {
  var simulation = one_bale_weighed()
  simulation.now = 900
  for time in [500, 300] {
    watermark = Watermark { time, bale_count: 1 }
    simulation.deliver_report(Report { line: 0, bales: [], watermark })
  }

  expect simulation.witness.contacts[0] == Contact { heard_at: 900, watermark_time: 500 }
}

test "a check that closes several shifts announces them all before it calls any final" {
  var simulation = Simulation.new(Plan { ..calm, line_count: 1 })
  simulation.now = 41 * minute
  watermark = Watermark { time: simulation.now, bale_count: 0 }
  simulation.deliver_report(Report { line: 0, bales: [], watermark })
  simulation.wake_aggregator()
  expect simulation.history.entries.map(((_, news)) => news)
    is [:closed(0, _), :closed(1, _), :final(0, _), :final(1, _)]
}

// When a run ends.

test "a run lasts until every delayed message has arrived" {
  outcome =
    run(Plan { ..calm, faults: Faults { ..calm.faults, delay: 10, max_delay: 180 * minute } })
  expect outcome.closing_times().last() is some(time) and time > 200 * minute
}

test "a run lasts until a backlog of many batches is in" {
  plan = Plan { ..calm, line_count: 1, bale_interval: 5000, outages: [cut(:line(0), 0s, 60m)] }
  outcome = run(plan)
  expect outcome.scales.size > 600 and audit.findings(plan, outcome) == []
}

test "a run lasts until every shift is final, even if no bale is outstanding" {
  faults = Faults { ..calm.faults, loss: 100 }
  outcome = run(Plan { ..idle, shift_length: 20 * minute + 1000, faults })
  expect outcome.named_lines() == [[0, 1, 2], [0, 1, 2], [0, 1, 2]]
  expect outcome.closings[2].time == 60 * minute + 10_000
  expect outcome.final_times.map((_, time) => time / 1000) == [3630, 3630, 3630]
}

test "after a late outage, a run ends within one report, and has heard from each missing line" (
  outages: [Spell; 2],
  limit: FewSeconds,
) {
  var plan = Plan { ..calm, shift_count: 1, shift_length: minute, silence_limit: limit * 1000 }
  add_outages(edit plan, outages, start: 2m)

  var simulation = Simulation.new(plan)
  while not simulation.is_over() { simulation.step() }
  for id in simulation.history.declared_lines {
    expect simulation.witness.contacts[id].heard_at >= plan.recovers_at()
  }

  expect simulation.now < plan.recovers_at() + report_interval + 1000
  expect_true_timeline(plan, outcome_of(simulation))
}

test "a run ends even if some bales can never get through" {
  var simulation = Simulation.new(calm)
  simulation.begin_outage(:line(0), :cut)  // Its end isn't on the agenda.
  while not simulation.is_over() and simulation.now < 600 * minute { simulation.step() }
  expect simulation.is_over() and not simulation.lines[0].journal.unconfirmed.is_empty()
}
