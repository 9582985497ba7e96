// Proofs about a line's silence, over any run of the real aggregator's steps and restarts.
import ./aggregator { Aggregator }
import ./bales { Time }
import ./messages { Report }

pub type Action = receive(Report) | tick | restart

// `after` is the time since the step before. If this one is a restart, that's all lost to a crash.
pub data Step { after: Time, action: Action }

pub spec fn time_up(steps: [Step]) -> Int {
  steps.sum(step => if step.action is :restart { 0 } else { step.after })
}

// Whether a shift that has closed since `earlier` names the line as missing.
pub spec fn is_newly_named(line: Size, earlier: Aggregator, later: Aggregator) -> Bool {
  any shift, closed in later.records.ledger.closed {
    shift >= earlier.records.ledger.closed.size and closed.missing_lines.has(line)
  }
}

// Takes steps that bring no report from `line`, and then checks for shifts to close.
pub fn run_without(line: Size, start: Aggregator, steps: [Step]) -> Aggregator {
  require line < start.records.inboxes.size
  require every step in steps {
    not (step.action is :receive(report) and report.line == line)
  }

  claim result.clock == start.clock + steps.sum(step => step.after)

  // A dead line can't hold a shift open. Once the aggregator has been up for longer than the limit,
  // in however many pieces, a shift that's over is only left open for another line that's in touch.
  claim if time_up(steps) > start.silence_limit {
    end = result.records.ledger.next_end()
    result.clock <= end or any other, inbox in result.records.inboxes {
      other != line
        and inbox.watermark.time <= end
        and result.records.silence(other) <= start.silence_limit
    }
  }

  // No line is named too soon, or blamed for the time that the aggregator was down.
  claim if start.records.silence(line) + time_up(steps) <= start.silence_limit {
    not is_newly_named(line, start, result)
  }

  var aggregator = copy start
  for at, step in steps {
    invariant aggregator.silence_limit == start.silence_limit
    invariant aggregator.records.inboxes.size == start.records.inboxes.size
    invariant aggregator.clock == start.clock + steps[..at].sum(done => done.after)
    invariant aggregator.records.silence(line) == start.records.silence(line) + time_up(steps[..at])
    invariant if is_newly_named(line, start, aggregator) {
      aggregator.records.silence(line) > start.silence_limit
    }

    now = aggregator.clock + step.after
    match step.action {
      :receive(report) => _ = aggregator.receive(report, now)
      :tick => aggregator.tick(now)
      :restart => aggregator.restart(now)
    }
  }

  aggregator.tick(aggregator.clock)
  aggregator
}
