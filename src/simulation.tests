import ./audit
import ./generated { FewSeconds, Seconds, Spell, Weather, add_outages, add_stops, plan_in }
import ./helpers { calm, crash, cut, idle, is_under_way, minute, stop, stormy }
import ./history { corrections_in, expect_true_timeline }
import ./messages { Watermark }
import ./network { Faults }
import ./outages { Outage }
import ./plan { PlannedStop }
import ./witness { Contact }

fn Outcome.weighed(self) -> Int { @scales.sum(bale => bale.kilograms) }

fn Outcome.totaled(self) -> Int {
  @closed.sum(closed => Material.all.sum(material => closed.totals.of(material)))
}

fn Outcome.corrected(self) -> Int { @corrections.sum(correction => correction.bale.kilograms) }

test "with no faults, each shift closes whole within 40 seconds of its end, and is final" {
  outcome = run(calm)
  expect 150 < outcome.scales.size < 210
  expect outcome.totaled() == outcome.weighed() and outcome.corrections.is_empty()
  expect outcome.history.size == 6
  for shift in 0..3 {
    (time, news) = outcome.history[2 * shift]
    expect news is :closed(_, named_lines) and named_lines.is_empty()
    expect outcome.history[2 * shift + 1] is (final_time, :final(_, _)) and final_time == time
    expect 0 < time - (shift + 1) * 20 * minute <= 40_000
  }
}

test "on a bad network, corrections make up what the totals lack" {
  outcome = run(stormy)
  expect outcome.corrected() > 0
  expect outcome.totaled() + outcome.corrected() == outcome.weighed()
}

test "if every message is lost, shifts still close, and the bales come in after the recovery" {
  outcome = run(Plan { ..calm, faults: Faults { ..calm.faults, loss: 100 } })
  expect outcome.closed.map(closed => closed.missing_lines) == [[0, 1, 2], [0, 1, 2], []]
  expect outcome.corrections.size == outcome.scales.count(bale => bale.weighed_at < 40 * minute)
  expect outcome.totaled() + outcome.corrected() == outcome.weighed()
}

test "the seed decides the run, and the network's faults don't change the bales" {
  expect run(stormy) == run(stormy)
  expect run(stormy).scales == run(calm).scales
  expect run(Plan { ..calm, seed: 2 }).scales != run(calm).scales
}

fn audited_run(take outages: List<Outage>, take stops: List<PlannedStop> = []) -> Outcome {
  plan = Plan { ..calm, outages, stops }
  outcome = run(plan)
  expect audit.findings(plan, outcome) == []
  expect_true_timeline(plan, outcome)
  outcome
}

fn Outcome.missing_lines(self) -> List<List<Size>> { @closed.map(closed => closed.missing_lines) }

test "a line that's cut off is named, and what it weighed meanwhile comes in as corrections" {
  outcome = audited_run([cut(:line(1), 10m, 45m)])
  expect outcome.missing_lines() == [[1], [1], []]
  stragglers = outcome.scales.filter(bale => {
    bale.line == 1 and 10 * minute <= bale.weighed_at < 40 * minute
  })

  expect stragglers.size > 20
  expect outcome.corrections.map(it => it.bale).sorted_by(bale => bale.number) == stragglers
}

test "a cut that's shorter than the silence limit only holds the shift up" {
  outcome = audited_run([cut(:line(1), 1190s, 1250s)])
  expect outcome.missing_lines() == [[], [], []]
  expect outcome.history.any(((time, news)) => news is :closed(0, _) and time > 1_250_000)
}

test "a crashed line weighs nothing, and still has its unsent bales when it restarts" {
  outcome = audited_run([cut(:line(0), 5m, 15m), crash(:line(0), 12m, 30m)])
  expect outcome.missing_lines() == [[0], [], []]
  expect outcome.corrections.size > 0
  expect not outcome.scales.any(bale => bale.line == 0 and 12 <= bale.weighed_at / minute < 30)
}

test "a crashed aggregator catches up, and blames no line" {
  outcome = audited_run([crash(:aggregator, 10m, 50m)])
  expect outcome.missing_lines() == [[], [], []]
  expect outcome.history.all(((time, news)) => news is not :closed(_, _) or time > 50 * minute)
}

fn Outcome.closing_times(self) -> List<Time> { @closings.map(closing => closing.time) }

test "a line that dies between the aggregator's restarts is still declared missing" {
  var outages: List<Outage> = [crash(:line(0), 19m, 50m)]
  for from in 10..50 by 2 { outages.push(crash(:aggregator, 1m * from, 1m * (from + 1))) }
  expect audited_run(outages).missing_lines() == [[0], [0], []]

  // The aggregator is up in the odd minutes. With no bales to take in, each crash costs it the 10
  // seconds since its last check. It last heard the line just after 17:30, so by 23:00 it has
  // counted nearly 20 + 50 + 50 seconds, and a quick check after that restart is over the limit.
  quiet = run(Plan { ..idle, outages })
  expect quiet.scales.is_empty() and 23 * minute < quiet.closing_times()[0] <= 23 * minute + 64
}

test "a shift closes even if the only line is dead, and the aggregator is never up for long" {
  var outages: List<Outage> = [crash(:line(0), 19m, 50m)]
  for from in 600..3000 by 10 { outages.push(crash(:aggregator, 1s * from, 1s * (from + 1))) }

  outcome = run(Plan { ..calm, line_count: 1, outages })
  expect outcome.missing_lines() == [[0], [0], []]
  expect outcome.closing_times()[0] < 22 * minute
}

test "a line that's missing through a restart is announced once, and so is its return" {
  outcome = audited_run([cut(:line(1), 1m, 15m), crash(:aggregator, 5m, 6m)])
  expect outcome.history.map(((_, news)) => news).filter(news => news is :missing(_) | :back(_))
    == [:missing(1), :back(1)]
}

test "an aggregator that's cut off takes every line for missing" {
  expect audited_run([cut(:aggregator, 10m, 30m)]).missing_lines() == [[0, 1, 2], [], []]
}

test "outages that overlap or touch are one outage" {
  outcome = audited_run([crash(:line(2), 8m, 9m), crash(:line(2), 1m, 8m), crash(:line(2), 2m, 3m)])
  expect outcome.history.filter(((_, news)) => news is :began(_) | :ended(_)) == [
    (minute, :began(:outage(:line(2), :crash))),
    (9 * minute, :ended(:outage(:line(2), :crash))),
  ]
}

test "an outage may outlast the work" {
  outcome = audited_run([cut(:line(0), 0s, 90m)])
  expect outcome.corrections.size == outcome.scales.count(bale => bale.line == 0)
}

// The seconds in which line 0's reports arrived, in the first five minutes.
fn report_times(take stops: List<PlannedStop>, take outages: List<Outage> = []) -> List<Int> {
  var simulation = Simulation.new(Plan { ..idle, outages, stops })
  var times = List<Int>()
  while simulation.now < 5 * minute {
    simulation.step()
    times.push_unique(simulation.witness.contacts[0].heard_at / 1000)
  }

  times
}

test "a line sends one last report as a stop begins, and its next as the stop ends" {
  expect report_times([stop(0, 40s, 250s)]) == [0, 30, 40, 250, 280]
  expect report_times([stop(0, 100s, 250s), stop(0, 40s, 100s)]) == [0, 30, 40, 250, 280]
}

test "a last report that a crash holds up comes at the restart, and after a cut at the next repeat" {
  (stops, from) = ([stop(0, 40s, 250s)], each(35s, 40s))
  expect report_times(stops, [crash(:line(0), from, 50s)]) == [0, 30, 50, 250, 280]
  expect report_times(stops, [cut(:line(0), from, 50s)]) == [0, 30, 70, 250, 280]
  expect report_times(stops, [each(crash(:line(0), 35s, 40s), cut(:line(0), 35s, 40s))])
    == [0, 30, 40, 250, 280]
}

test "a crash adds no message once a line has signed off, even if it ends with the stop" {
  (stops, outage) = ([stop(0, 40s, 250s)], crash(:line(0), 50s, each(60s, 250s)))
  expect audited_run([outage], stops).traffic == audited_run([], stops).traffic
}

test "a line goes back to work only when both its stop and its crash are over" {
  stops = [stop(0, 40s, 250s)]
  expect report_times(stops, [crash(:line(0), 50s, each(60s, 250s))]) == [0, 30, 40, 250, 280]
  expect report_times(stops, [crash(:line(0), each(50s, 250s), 260s)]) == [0, 30, 40, 260, 290]
}

test "a line weighs nothing during a stop, and the other bales are as they were" {
  outcome = audited_run([], [stop(1, 10m, 45m)])
  expect outcome.scales.map(bale => (bale.line, bale.weighed_at))
    == run(calm).scales
      .filter(bale => not (bale.line == 1 and 10 <= bale.weighed_at / minute < 45))
      .map(bale => (bale.line, bale.weighed_at))
}

test "the network doesn't recover until a stop is over" {
  expect Plan { ..calm, stops: [stop(0, 50m, 90m)] }.recovers_at() == 90 * minute
}

// Line 0 has weighed a bale, and nothing else has happened or is due.
fn one_bale_weighed() -> Simulation {
  var simulation = Simulation.new(calm)
  simulation.press(0)
  simulation.agenda = Agenda.new()
  simulation
}

test "a message reaches its recipient unless that node is down or cut off" {
  node = each(Node.aggregator, Node.line(0), Node.line(1))
  var simulation = one_bale_weighed()
  report = simulation.lines[0].tick(0) else panic("a report is due")
  simulation.begin_outage(node, each(Trouble.all))

  simulation.deliver(:report(report))
  expect simulation.aggregator.records.inboxes[0].has_arrived(0) == (node != :aggregator)
  simulation.deliver(:receipt(Receipt { line: 0, bale_count: 1, watermark_time: 0 }))
  expect simulation.lines[0].journal.unconfirmed.is_empty() == (node != :line(0))
}

test "a line in a stop still reaches the aggregator, and takes receipts" {
  var simulation = Simulation.new(Plan { ..calm, stops: [stop(each(0, 1), 1s, 1m)] })
  simulation.press(0)
  simulation.agenda = Agenda.new()
  report = simulation.lines[0].tick(0) else panic("a report is due")
  simulation.now = 1000
  simulation.begin_stop(simulation.plan.stops[0].line)

  simulation.deliver(:report(report))
  expect simulation.aggregator.records.inboxes[0].has_arrived(0)
  simulation.deliver(:receipt(Receipt { line: 0, bale_count: 1, watermark_time: 0 }))
  expect simulation.lines[0].journal.unconfirmed.is_empty()
}

test "a message leaves its sender unless that node is cut off" {
  node = each(Node.aggregator, Node.line(0), Node.line(1))
  var simulation = one_bale_weighed()
  report = simulation.lines[0].tick(0) else panic("a report is due")
  simulation.begin_outage(node, :cut)

  simulation.send(:report(report))
  expect (simulation.agenda.next() is none) == (node == :line(0))
  simulation.send(:receipt(Receipt { line: 0, bale_count: 1, watermark_time: 0 }))
  expect (simulation.agenda.next() is none) == (node == :aggregator)
}

test "both copies of a repeated report arrive, and each gets a receipt" {
  repeating = Plan { ..idle, faults: Faults { ..calm.faults, repeat: 100 } }

  // Each of three lines reports 120 times during the work, and twice more after the recovery.
  expect run(idle).traffic.sent == 3 * (120 * 2 + 2 * 2)
  expect run(repeating).traffic.sent == 3 * (120 * 3 + 2 * 2)
}

test "a restart leaves each node with one timer, which runs from the restart" {
  from = each(1s, 21s)
  outages = [crash(:aggregator, from, from + 1s), crash(:line(0), from, from + 1s)]
  var simulation = Simulation.new(Plan { ..calm, outages })
  while simulation.now < minute { simulation.step() }
  expect simulation.lines[0].next_report_at == from.ms() + 1000 + 2 * report_interval

  var events = List<Event>()
  while simulation.agenda.next() is some((_, event)) { events.push(event) }
  expect events.count(event => event is :wake_aggregator) == 1
  expect events.count(event => event is :wake_line(0)) == 1
}

test "a late report counts as contact, but doesn't set the watermark back" {
  var simulation = one_bale_weighed()
  simulation.now = 900
  for time in [500, 300] {
    watermark = Watermark { time, bale_count: 1 }
    simulation.deliver_report(Report { line: 0, bales: [], watermark })
  }

  expect simulation.witness.contacts[0] == Contact { heard_at: 900, watermark_time: 500 }
}

test "a run lasts until every delayed message has arrived" {
  outcome =
    run(Plan { ..calm, faults: Faults { ..calm.faults, delay: 10, max_delay: 180 * minute } })
  expect outcome.closing_times().last() is some(time) and time > 200 * minute
}

test "a run lasts until a backlog of many batches is in" {
  plan = Plan { ..calm, line_count: 1, bale_interval: 5000, outages: [cut(:line(0), 0s, 60m)] }

  outcome = run(plan)
  expect outcome.scales.size > 600 and audit.findings(plan, outcome) == []
}

test "a run lasts until every shift is final, even if no bale is outstanding" {
  faults = Faults { ..calm.faults, loss: 100 }
  outcome = run(Plan { ..idle, shift_length: 20 * minute + 1000, faults })
  expect outcome.missing_lines() == [[0, 1, 2], [0, 1, 2], [0, 1, 2]]
  expect outcome.closings[2].time == 60 * minute + 10_000
  expect outcome.final_times.map((_, time) => time / 1000) == [3630, 3630, 3630]
}

test "a check that closes several shifts announces them all before it calls any final" {
  var simulation = Simulation.new(Plan { ..calm, line_count: 1 })
  simulation.now = 41 * minute
  watermark = Watermark { time: simulation.now, bale_count: 0 }
  simulation.deliver_report(Report { line: 0, bales: [], watermark })
  simulation.wake_aggregator()
  expect simulation.history.entries.map(((_, news)) => news)
    is [:closed(0, _), :closed(1, _), :final(0, _), :final(1, _)]
}

test "a run ends even if some bales can never get through" {
  var simulation = Simulation.new(calm)
  simulation.begin_outage(:line(0), :cut)  // Its end isn't on the agenda.
  while not simulation.is_over() and simulation.now < 600 * minute { simulation.step() }
  expect simulation.is_over() and not simulation.lines[0].journal.unconfirmed.is_empty()
}

test "the books are right whatever goes wrong" (
  seed: Int,
  weather: Weather,
  shift_length: Seconds,
  silence_limit: Seconds,
) {
  set_time_limit(120s)
  plan = plan_in(weather, seed, shift_length, silence_limit)
  outcome = run(plan)
  expect audit.findings(plan, outcome) == []
  expect_true_timeline(plan, outcome)
}

test "with maintenance too, the books are right whatever goes wrong" (
  seed: Int,
  weather: Weather,
  shift_length: Seconds,
  silence_limit: Seconds,
  stops: [Spell; 3],
) {
  set_time_limit(120s)
  var plan = plan_in(weather, seed, shift_length, silence_limit)
  add_stops(edit plan, stops)
  outcome = run(plan)
  expect audit.findings(plan, outcome) == []
  expect not outcome.scales.any(bale => is_under_way(plan, :stop(bale.line), bale.weighed_at))
  expect_true_timeline(plan, outcome)
}

test "with no faults, maintenance makes no line missing, and holds no shift up" (
  seed: Int,
  stops: List<Spell>,
) {
  set_time_limit(120s)
  var plan = Plan { ..calm, seed }
  add_stops(edit plan, stops)
  outcome = run(plan)
  expect audit.findings(plan, outcome) == []
  expect not outcome.history.any(((_, news)) => news is :missing(_) | :corrected(_))
  for shift in 0..3 {
    end = (shift + 1) * plan.shift_length
    expect outcome.final_times[shift] == outcome.closings[shift].time <= end + 40_000
  }
}

fn Simulation.run_through(edit self, time: Time) {
  while @has_event_by(time) { @step() }
}

test "a line sends its last report every 30 seconds and at each restart, until one gets through" (
  from: FewSeconds,
  length: FewSeconds,
  outages: [Spell; 3],
) {
  until = from + 2 * length
  stops = [stop(0, 1s * from, 1s * until)]
  var plan = Plan { ..calm, line_count: 1, bale_interval: 1000, stops }
  add_outages(edit plan, outages)

  // All times are whole seconds, so a report and its receipt travel in the second of the sending.
  var simulation = Simulation.new(plan), due = Int(from), has_arrived = false
  for second in from..until {
    under_way = plan.outages.filter(it => it.from <= second * 1000 < it.until)
    if under_way.any(it => it.node is :line(_) and it.trouble is :crash) { due = second + 1 }

    var message_count = 0
    if second == due and not has_arrived {
      due += 30

      // Outages that end together do so in order, so a line may restart just before it's
      // reconnected.
      ending = plan.outages.filter(it => it.node is :line(_) and it.until == second * 1000)
      is_too_soon = second > from
        and ending.any(it => it.trouble is :crash)
        and ending.last()?.trouble == Trouble.cut
      if not under_way.any(it => it.node is :line(_)) and not is_too_soon {
        has_arrived = under_way.is_empty()
        message_count = if has_arrived { 2 } else { 1 }
      }
    }

    earlier_count = simulation.network.traffic.sent
    simulation.run_through(second * 1000 + 999)
    inbox = simulation.aggregator.records.inboxes[0]
    expect (inbox.watermark.time >= from * 1000) == has_arrived

    // The first second's count has all that came before the stop.
    if second > from {
      expect simulation.network.traffic.sent - earlier_count == message_count
    }
  }
}

test "on any network, a line in maintenance goes on trying until its last report has arrived" (
  seed: Int,
  weather: Weather,
  stops: [Spell; 3],
) {
  set_time_limit(120s)
  var plan = plan_in(weather, seed, shift_length: 600, silence_limit: 120)
  add_stops(edit plan, stops)
  var simulation = Simulation.new(plan)
  for time in 0..plan.recovers_at() by report_interval {
    simulation.run_through(time)
    for id, inbox in simulation.aggregator.records.inboxes {
      current = inbox.schedule.stop_at(time) else continue
      if inbox.watermark.time < current.from and not simulation.is_down(:line(id)) {
        expect time < simulation.lines[id].next_report_at <= time + report_interval
      }
    }
  }
}

type ShiftCount = u32 where 1 <= it <= 3

test "the timeline is true if no last report arrives, whether the stop is in the work or after it" (
  shift_count: ShiftCount,
  stops: [Spell; 3],
  trouble: Trouble,
) {
  set_time_limit(120s)
  var plan = Plan { ..calm, shift_count }
  add_stops(edit plan, stops)
  plan.outages += plan.stops.map(it => {
    Outage { node: :line(it.line), trouble, from: it.stop.from, until: it.stop.until }
  })

  outcome = run(plan)
  expect audit.findings(plan, outcome) == []
  expect_true_timeline(plan, outcome)
}

test "after a late outage, a run ends within one report, and has heard from each missing line" (
  outages: [Spell; 2],
  limit: FewSeconds,
) {
  var plan = Plan { ..calm, shift_count: 1, shift_length: minute, silence_limit: limit * 1000 }
  add_outages(edit plan, outages, start: 2m)

  var simulation = Simulation.new(plan)
  while not simulation.is_over() { simulation.step() }
  for id in simulation.history.declared_lines {
    expect simulation.witness.contacts[id].heard_at >= plan.recovers_at()
  }

  expect simulation.now < plan.recovers_at() + report_interval + 1000
  expect_true_timeline(plan, outcome_of(simulation))
}

test "a last report brings in a backlog of many batches" {
  outcome = run(Plan {
    ..calm,
    bale_interval: 1000,
    outages: [cut(:line(0), 1m, 15m)],
    stops: [stop(0, 15m, 50m)],
  })

  expect outcome.missing_lines() == [[], [], []] and outcome.final_times[0] < 21 * minute
}

fn records_at(plan: Plan, time: Time) -> Records { run_with_snapshot(plan, time).1.records }

test "a snapshot changes nothing in the run, and has just what had happened by then" (
  seed: Int,
  weather: Weather,
  shift_length: Seconds,
  silence_limit: Seconds,
  pick: u16,
  is_just_before: Bool,
) {
  set_time_limit(120s)
  plan = plan_in(weather, seed, shift_length, silence_limit)
  outcome = run(plan)
  times = outcome.history.map(((time, _)) => time) + outcome.closing_times()
  news_time = times[pick % times.size]
  time = if is_just_before and news_time > 0 { news_time - 1 } else { news_time }

  (watched, snapshot) = run_with_snapshot(plan, time)
  expect watched == outcome and snapshot.time == time

  closed = outcome.closings.filter(it => it.time <= time).map(it => it.closed)
  corrections = corrections_in(outcome.history.filter(((at, _)) => at <= time))
  records = snapshot.records
  expect records.ledger.closed == closed and records.ledger.corrections == corrections
  expect records.final_times == outcome.final_times.filter((_, at) => at <= time)
}

test "an open shift has a bale from the instant that it arrives, and not as it's weighed" {
  var simulation = Simulation.new(calm)
  while simulation.aggregator.records.inboxes.all(inbox => inbox.first_gap == 0) {
    simulation.step()
  }

  bale = simulation.witness.scales[0]
  expect bale.weighed_at < simulation.now
  expect records_at(calm, simulation.now - 1).ledger.total(0, bale.material) == 0
  expect records_at(calm, simulation.now).ledger.total(0, bale.material) == bale.kilograms
}

test "a snapshot after the run's end has the finished books, and doesn't prolong the run" {
  (outcome, snapshot) = run_with_snapshot(stormy, Int.max_value())
  records = snapshot.records
  expect outcome == run(stormy)
  expect records.ledger.closed == outcome.closed and records.final_times == outcome.final_times
  expect records.ledger.corrections == outcome.corrections
}

test "a dead line is missing within twice the limit of uptime, however that's broken up" (
  seconds_up: FewSeconds,
  seconds_down: FewSeconds,
) {
  stint_count = (2 * calm.silence_limit).ceil_div(seconds_up * 1000) + 1
  cycle = 1s * (seconds_up + seconds_down)
  end = cycle * stint_count
  var outages: List<Outage> = [crash(:line(0), 0s, end)]
  for stint in 0..stint_count {
    outages.push(crash(:aggregator, cycle * stint + 1s * seconds_up, cycle * (stint + 1)))
  }

  plan = Plan { ..calm, line_count: 1, shift_count: 1, shift_length: minute, outages }
  outcome = run(plan)
  expect audit.findings(plan, outcome) == []
  expect outcome.closed[0].missing_lines == [0] and outcome.closing_times()[0] < end.ms()
}
