import /src/audit
import /src/generated { FewSeconds }
import /src/helpers { calm, crash, cut, idle, minute }
import /src/outages { Outage }

// Outages of a line.

test "a line that's cut off is named, and what it weighed meanwhile comes in as corrections" {
  outcome = audited_run([cut(:line(1), 10m, 45m)])
  expect outcome.named_lines() == [[1], [1], []]
  stragglers = outcome.scales.filter(bale => {
    bale.line == 1 and 10 * minute <= bale.weighed_at < 40 * minute
  })

  expect stragglers.size > 20
  expect outcome.corrections.map(it => it.bale).sorted_by(bale => bale.number) == stragglers
}

test "a cut that's shorter than the silence limit only holds the shift up" {
  outcome = audited_run([cut(:line(1), 1190s, 1250s)])
  expect outcome.named_lines() == [[], [], []]
  expect outcome.history.any(((time, news)) => news is :closed(0, _) and time > 1_250_000)
}

test "a crashed line weighs nothing, and still has its unsent bales when it restarts" {
  outcome = audited_run([cut(:line(0), 5m, 15m), crash(:line(0), 12m, 30m)])
  expect outcome.named_lines() == [[0], [], []]
  expect outcome.corrections.size > 0
  expect not outcome.scales.any(bale => bale.line == 0 and 12 <= bale.weighed_at / minute < 30)
}

test "outages that overlap or touch are one outage" {
  outcome = audited_run([crash(:line(2), 8m, 9m), crash(:line(2), 1m, 8m), crash(:line(2), 2m, 3m)])
  expect outcome.history.filter(((_, news)) => news is :began(_) | :ended(_)) == [
    (minute, :began(:outage(:line(2), :crash))),
    (9 * minute, :ended(:outage(:line(2), :crash))),
  ]
}

test "an outage may outlast the work" {
  outcome = audited_run([cut(:line(0), 0s, 90m)])
  expect outcome.corrections.size == outcome.scales.count(bale => bale.line == 0)
}

// Outages of the aggregator.

test "a crashed aggregator catches up, and blames no line" {
  outcome = audited_run([crash(:aggregator, 10m, 50m)])
  expect outcome.named_lines() == [[], [], []]
  expect outcome.history.all(((time, news)) => news is not :closed(_, _) or time > 50 * minute)
}

test "an aggregator that's cut off takes every line for missing" {
  expect audited_run([cut(:aggregator, 10m, 30m)]).named_lines() == [[0, 1, 2], [], []]
}

test "a line that dies between the aggregator's restarts is still declared missing" {
  var outages: List<Outage> = [crash(:line(0), 19m, 50m)]
  for from in 10..50 by 2 { outages.push(crash(:aggregator, 1m * from, 1m * (from + 1))) }
  expect audited_run(outages).named_lines() == [[0], [0], []]

  // The aggregator is up in the odd minutes. With no bales to take in, each crash costs it the 10
  // seconds since its last check. It last heard the line just after 17:30, so by 23:00 it has
  // counted nearly 20 + 50 + 50 seconds, and a quick check after that restart is over the limit.
  quiet = run(Plan { ..idle, outages })
  expect quiet.scales.is_empty() and 23 * minute < quiet.closing_times()[0] <= 23 * minute + 64
}

test "a shift closes even if the only line is dead, and the aggregator is never up for long" {
  var outages: List<Outage> = [crash(:line(0), 19m, 50m)]
  for from in 600..3000 by 10 { outages.push(crash(:aggregator, 1s * from, 1s * (from + 1))) }

  outcome = run(Plan { ..calm, line_count: 1, outages })
  expect outcome.named_lines() == [[0], [0], []]
  expect outcome.closing_times()[0] < 22 * minute
}

test "a line that's missing through a restart is announced once, and so is its return" {
  outcome = audited_run([cut(:line(1), 1m, 15m), crash(:aggregator, 5m, 6m)])
  expect outcome.history.map(((_, news)) => news).filter(news => news is :missing(_) | :back(_))
    == [:missing(1), :back(1)]
}

test "a dead line is missing within twice the limit of uptime, however that's broken up" (
  seconds_up: FewSeconds,
  seconds_down: FewSeconds,
) {
  stint_count = (2 * calm.silence_limit).ceil_div(seconds_up * 1000) + 1
  cycle = 1s * (seconds_up + seconds_down)
  end = cycle * stint_count
  var outages: List<Outage> = [crash(:line(0), 0s, end)]
  for stint in 0..stint_count {
    outages.push(crash(:aggregator, cycle * stint + 1s * seconds_up, cycle * (stint + 1)))
  }

  plan = Plan { ..calm, line_count: 1, shift_count: 1, shift_length: minute, outages }
  outcome = run(plan)
  expect audit.findings(plan, outcome) == []
  expect outcome.closed[0].named_lines == [0] and outcome.closing_times()[0] < end.ms()
}

// What an outage does to messages and timers.

test "a message reaches its recipient unless that node is down or cut off" {
  node = each(Node.aggregator, Node.line(0), Node.line(1))
  var simulation = one_bale_weighed()
  report = simulation.lines[0].tick(0) else panic("a report is due")
  simulation.begin_outage(node, each(Trouble.all))

  simulation.deliver(:report(report))
  expect simulation.aggregator.records.inboxes[0].has_arrived(0) == (node != :aggregator)
  simulation.deliver(:receipt(Receipt { line: 0, bale_count: 1, watermark_time: 0 }))
  expect simulation.lines[0].journal.unconfirmed.is_empty() == (node != :line(0))
}

test "a message leaves its sender unless that node is cut off" {
  node = each(Node.aggregator, Node.line(0), Node.line(1))
  var simulation = one_bale_weighed()
  report = simulation.lines[0].tick(0) else panic("a report is due")
  simulation.begin_outage(node, :cut)

  simulation.send(:report(report))
  expect (simulation.agenda.next() is none) == (node == :line(0))
  simulation.send(:receipt(Receipt { line: 0, bale_count: 1, watermark_time: 0 }))
  expect (simulation.agenda.next() is none) == (node == :aggregator)
}

test "a restart leaves each node with one timer, which runs from the restart" {
  from = each(1s, 21s)
  outages = [crash(:aggregator, from, from + 1s), crash(:line(0), from, from + 1s)]
  var simulation = Simulation.new(Plan { ..calm, outages })
  while simulation.now < minute { simulation.step() }
  expect simulation.lines[0].next_report_at == from.ms() + 1000 + 2 * report_interval

  var events = List<Event>()
  while simulation.agenda.next() is some((_, event)) { events.push(event) }
  expect events.count(event => event is :wake_aggregator) == 1
  expect events.count(event => event is :wake_line(0)) == 1
}
