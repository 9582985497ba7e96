import /src/audit
import /src/generated { FewSeconds, Seconds, Spell, Weather, add_outages, add_stops, plan_in }
import /src/helpers { calm, crash, cut, idle, is_under_way, minute, stop }
import /src/history { expect_true_timeline }
import /src/outages { Outage }
import /src/plan { PlannedStop }

// Stops, and the books.

test "a line weighs nothing during a stop, and the other bales are as they were" {
  outcome = audited_run([], [stop(1, 10m, 45m)])
  expect outcome.scales.map(bale => (bale.line, bale.weighed_at))
    == run(calm).scales
      .filter(bale => not (bale.line == 1 and 10 <= bale.weighed_at / minute < 45))
      .map(bale => (bale.line, bale.weighed_at))
}

test "the network doesn't recover until a stop is over" {
  expect Plan { ..calm, stops: [stop(0, 50m, 90m)] }.recovers_at() == 90 * minute
}

test "with no faults, maintenance makes no line missing, and holds no shift up" (
  seed: Int,
  stops: List<Spell>,
) {
  set_time_limit(120s)
  var plan = Plan { ..calm, seed }
  add_stops(edit plan, stops)
  outcome = run(plan)
  expect audit.findings(plan, outcome) == []
  expect not outcome.history.any(((_, news)) => news is :missing(_) | :corrected(_))
  for shift in 0..3 {
    end = (shift + 1) * plan.shift_length
    expect outcome.final_times[shift] == outcome.closings[shift].time <= end + 40_000
  }
}

test "with maintenance too, the books are right whatever goes wrong" (
  seed: Int,
  weather: Weather,
  shift_length: Seconds,
  silence_limit: Seconds,
  stops: [Spell; 3],
) {
  set_time_limit(120s)
  var plan = plan_in(weather, seed, shift_length, silence_limit)
  add_stops(edit plan, stops)
  outcome = run(plan)
  expect audit.findings(plan, outcome) == []
  expect not outcome.scales.any(bale => is_under_way(plan, :stop(bale.line), bale.weighed_at))
  expect_true_timeline(plan, outcome)
}

// When a line reports, around a stop.

// The seconds in which line 0's reports arrived, in the first five minutes.
fn report_times(take stops: List<PlannedStop>, take outages: List<Outage> = []) -> List<Int> {
  var simulation = Simulation.new(Plan { ..idle, outages, stops })
  var times = List<Int>()
  while simulation.now < 5 * minute {
    simulation.step()
    times.push_unique(simulation.witness.contacts[0].heard_at / 1000)
  }

  times
}

test "a line sends one last report as a stop begins, and its next as the stop ends" {
  expect report_times([stop(0, 40s, 250s)]) == [0, 30, 40, 250, 280]
  expect report_times([stop(0, 100s, 250s), stop(0, 40s, 100s)]) == [0, 30, 40, 250, 280]
}

test "a line goes back to work only when both its stop and its crash are over" {
  stops = [stop(0, 40s, 250s)]
  expect report_times(stops, [crash(:line(0), 50s, each(60s, 250s))]) == [0, 30, 40, 250, 280]
  expect report_times(stops, [crash(:line(0), each(50s, 250s), 260s)]) == [0, 30, 40, 260, 290]
}

test "a crash adds no message once a line has signed off, even if it ends with the stop" {
  (stops, outage) = ([stop(0, 40s, 250s)], crash(:line(0), 50s, each(60s, 250s)))
  expect audited_run([outage], stops).traffic == audited_run([], stops).traffic
}

test "a line in a stop still reaches the aggregator, and takes receipts" {
  var simulation = Simulation.new(Plan { ..calm, stops: [stop(each(0, 1), 1s, 1m)] })
  simulation.press(0)
  simulation.agenda = Agenda.new()
  report = simulation.lines[0].tick(0) else panic("a report is due")
  simulation.now = 1000
  simulation.begin_stop(simulation.plan.stops[0].line)

  simulation.deliver(:report(report))
  expect simulation.aggregator.records.inboxes[0].has_arrived(0)
  simulation.deliver(:receipt(Receipt { line: 0, bale_count: 1, watermark_time: 0 }))
  expect simulation.lines[0].journal.unconfirmed.is_empty()
}

// Getting the last report through.

test "a last report brings in a backlog of many batches" {
  outcome = run(Plan {
    ..calm,
    bale_interval: 1000,
    outages: [cut(:line(0), 1m, 15m)],
    stops: [stop(0, 15m, 50m)],
  })

  expect outcome.named_lines() == [[], [], []] and outcome.final_times[0] < 21 * minute
}

test "after a crash a last report comes at the restart, and after a cut at the next repeat" {
  (stops, from) = ([stop(0, 40s, 250s)], each(35s, 40s))
  expect report_times(stops, [crash(:line(0), from, 50s)]) == [0, 30, 50, 250, 280]
  expect report_times(stops, [cut(:line(0), from, 50s)]) == [0, 30, 70, 250, 280]
  expect report_times(stops, [each(crash(:line(0), 35s, 40s), cut(:line(0), 35s, 40s))])
    == [0, 30, 40, 250, 280]
}

fn Simulation.run_through(edit self, time: Time) {
  while @has_event_by(time) { @step() }
}

test "a line sends its last report every 30 seconds and at each restart, until one gets through" (
  from: FewSeconds,
  length: FewSeconds,
  outages: [Spell; 3],
) {
  until = from + 2 * length
  stops = [stop(0, 1s * from, 1s * until)]
  var plan = Plan { ..calm, line_count: 1, bale_interval: 1000, stops }
  add_outages(edit plan, outages)

  // All times are whole seconds, so a report and its receipt travel in the second of the sending.
  var simulation = Simulation.new(plan), due = Int(from), has_arrived = false
  for second in from..until {
    under_way = plan.outages.filter(it => it.from <= second * 1000 < it.until)
    if under_way.any(it => it.node is :line(_) and it.trouble is :crash) { due = second + 1 }

    var message_count = 0
    if second == due and not has_arrived {
      due += 30

      // Outages that end together do so in order, so a line may restart just before it's
      // reconnected.
      ending = plan.outages.filter(it => it.node is :line(_) and it.until == second * 1000)
      is_too_soon = second > from
        and ending.any(it => it.trouble is :crash)
        and ending.last()?.trouble == Trouble.cut
      if not under_way.any(it => it.node is :line(_)) and not is_too_soon {
        has_arrived = under_way.is_empty()
        message_count = if has_arrived { 2 } else { 1 }
      }
    }

    earlier_count = simulation.network.traffic.sent
    simulation.run_through(second * 1000 + 999)
    inbox = simulation.aggregator.records.inboxes[0]
    expect (inbox.watermark.time >= from * 1000) == has_arrived

    // The first second's count has all that came before the stop.
    if second > from {
      expect simulation.network.traffic.sent - earlier_count == message_count
    }
  }
}

test "on any network, a line in maintenance goes on trying until its last report has arrived" (
  seed: Int,
  weather: Weather,
  stops: [Spell; 3],
) {
  set_time_limit(120s)
  var plan = plan_in(weather, seed, shift_length: 600, silence_limit: 120)
  add_stops(edit plan, stops)
  var simulation = Simulation.new(plan)
  for time in 0..plan.recovers_at() by report_interval {
    simulation.run_through(time)
    for id, inbox in simulation.aggregator.records.inboxes {
      current = inbox.schedule.stop_at(time) else continue
      if inbox.watermark.time < current.from and not simulation.is_down(:line(id)) {
        expect time < simulation.lines[id].next_report_at <= time + report_interval
      }
    }
  }
}

type ShiftCount = u32 where 1 <= it <= 3

test "the timeline is true if no last report arrives, whether the stop is in the work or after it" (
  shift_count: ShiftCount,
  stops: [Spell; 3],
  trouble: Trouble,
) {
  set_time_limit(120s)
  var plan = Plan { ..calm, shift_count }
  add_stops(edit plan, stops)
  plan.outages += plan.stops.map(it => {
    Outage { node: :line(it.line), trouble, from: it.stop.from, until: it.stop.until }
  })

  outcome = run(plan)
  expect audit.findings(plan, outcome) == []
  expect_true_timeline(plan, outcome)
}
