// Proofs about a line's silence, over any run of the real aggregator's steps and restarts.
import ./aggregator { Aggregator }
import ./bales { Time }
import ./messages { Report }

pub type Action = receive(Report) | tick | restart

// `after` is the time since the step before. If this one is a restart, that's all lost to a crash.
pub data Step { after: Time, action: Action }

pub spec fn time_up(steps: [Step]) -> Int {
  steps.sum(step => if step.action is :restart { 0 } else { step.after })
}

// Whether a shift that has closed since `earlier` names the line as missing.
pub spec fn is_newly_named(line: Size, earlier: Aggregator, later: Aggregator) -> Bool {
  any shift, closed in later.records.ledger.closed {
    shift >= earlier.records.ledger.closed.size and closed.named_lines.has(line)
  }
}

// Whether one of the line's stops ends after all that `start` has seen, and by `time`. Its silence
// would start again there.
pub spec fn has_stop_ending(line: Size, start: Aggregator, time: Int) -> Bool {
  any stop in start.records.inboxes[line].schedule.stops {
    start.records.latest_time < stop.until <= time
  }
}

// Takes steps that bring no report from `line`, and then checks for shifts to close.
pub fn run_without(line: Size, start: Aggregator, steps: [Step]) -> Aggregator {
  require line < start.records.inboxes.size
  require every step in steps {
    not (step.action is :receive(report) and report.line == line)
  }

  claim result.clock == start.clock + steps.sum(step => step.after)

  // A dead line can't hold a shift open. Once the aggregator has been up for longer than the limit,
  // in however many pieces, a shift that's over is only left open for another line that's in touch.
  // That holds during the line's maintenance too, but the count starts again when a stop ends.
  claim if time_up(steps) > start.silence_limit and not has_stop_ending(line, start, result.clock) {
    ledger = result.records.ledger
    result.clock <= ledger.next_end() or any other, inbox in result.records.inboxes {
      other != line
        and not inbox.accounts_for(ledger.closed.size, ledger.shift_length)
        and result.records.silence(other) <= start.silence_limit
    }
  }

  // No line is named too soon, or blamed for the time that the aggregator was down.
  claim if start.records.silence(line) + time_up(steps) <= start.silence_limit {
    not is_newly_named(line, start, result)
  }

  var aggregator = copy start
  for at, step in steps {
    invariant aggregator.silence_limit == start.silence_limit
    invariant aggregator.records.inboxes.size == start.records.inboxes.size
    invariant aggregator.clock == start.clock + steps[..at].sum(done => done.after)
    invariant aggregator.records.latest_time >= start.records.latest_time
    invariant identical(
      aggregator.records.inboxes[line].schedule,
      start.records.inboxes[line].schedule,
    )
    invariant aggregator.records.silence(line) <= start.records.silence(line) + time_up(steps[..at])
    invariant has_stop_ending(line, start, aggregator.clock)
      or aggregator.records.silence(line) == start.records.silence(line) + time_up(steps[..at])
    invariant if is_newly_named(line, start, aggregator) {
      start.records.silence(line) + time_up(steps[..at]) > start.silence_limit
    }

    now = aggregator.clock + step.after
    match step.action {
      :receive(report) => _ = aggregator.receive(report, now)
      :tick => aggregator.tick(now)
      :restart => aggregator.restart(now)
    }
  }

  aggregator.tick(aggregator.clock)
  aggregator
}
