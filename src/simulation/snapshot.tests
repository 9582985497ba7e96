import /src/generated { Seconds, Weather, plan_in }
import /src/helpers { calm, stormy }
import /src/history { corrections_in }

test "a snapshot changes nothing in the run, and has just what had happened by then" (
  seed: Int,
  weather: Weather,
  shift_length: Seconds,
  silence_limit: Seconds,
  pick: u16,
  is_just_before: Bool,
) {
  set_time_limit(120s)
  plan = plan_in(weather, seed, shift_length, silence_limit)
  outcome = run(plan)
  times = outcome.history.map(((time, _)) => time) + outcome.closing_times()
  news_time = times[pick % times.size]
  time = if is_just_before and news_time > 0 { news_time - 1 } else { news_time }

  (watched, snapshot) = run_with_snapshot(plan, time)
  expect watched == outcome and snapshot.time == time

  closed = outcome.closings.filter(it => it.time <= time).map(it => it.closed)
  corrections = corrections_in(outcome.history.filter(((at, _)) => at <= time))
  records = snapshot.records
  expect records.ledger.closed == closed and records.ledger.corrections == corrections
  expect records.final_times == outcome.final_times.filter((_, at) => at <= time)
}

fn records_at(plan: Plan, time: Time) -> Records { run_with_snapshot(plan, time).1.records }

test "an open shift has a bale from the instant that it arrives, and not as it's weighed" {
  var simulation = Simulation.new(calm)
  while simulation.aggregator.records.inboxes.all(inbox => inbox.first_gap == 0) {
    simulation.step()
  }

  bale = simulation.witness.scales[0]
  expect bale.weighed_at < simulation.now
  expect records_at(calm, simulation.now - 1).ledger.total(0, bale.material) == 0
  expect records_at(calm, simulation.now).ledger.total(0, bale.material) == bale.kilograms
}

test "a snapshot after the run's end has the finished books, and doesn't prolong the run" {
  (outcome, snapshot) = run_with_snapshot(stormy, Int.max_value())
  records = snapshot.records
  expect outcome == run(stormy)
  expect records.ledger.closed == outcome.closed and records.final_times == outcome.final_times
  expect records.ledger.corrections == outcome.corrections
}
