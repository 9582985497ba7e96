// The rules of the aggregator's node. Each method is one step: whoever runs the node saves its
// `records` after the step, and only then sends the receipt or announces the closed shifts.
import ./bales { Span, Time }
import ./messages { Receipt, Report }
import ./records { Records }

pub type Aggregator {
  pub readonly records: Records,
  pub readonly silence_limit: Span,
  // When each line's latest report arrived, or when the aggregator started if none has since.
  pub readonly last_heard: List<Time>,
}
  claim @last_heard.size == @records.inboxes.size
  // Closed totals never change.
  claim every method {
    (old @records.ledger).is_kept_by(@records.ledger) and @last_heard.size == old @last_heard.size
  }

// Starts the aggregator, for the first time or after a crash. Every line's silence is timed from
// now, since the aggregator couldn't have heard anything while it was down.
pub fn Aggregator.start(take records: Records, silence_limit: Span, now: Time) -> Aggregator {
  claim identical(result.records, old records)
  claim result.silence_limit == silence_limit and every heard in result.last_heard { heard == now }

  last_heard = List.filled(records.inboxes.size, now)
  Aggregator { records, silence_limit, last_heard }
}

// Takes in a report, and returns its receipt. A repeat gets one too, in case the first was lost.
pub fn Aggregator.receive(edit self, report: Report, now: Time) -> Receipt {
  require report.line < @last_heard.size
  claim result.line == report.line and result.bale_count == @records.inboxes[report.line].first_gap
  claim @last_heard == (old @last_heard).with_item_at(report.line, now)
  claim @records.adds_only(old @records, report)
  claim every bale in report.bales { @records.inboxes[report.line].has_arrived(bale.number) }
  claim every line, inbox in @records.inboxes {
    inbox.first_gap >= (old @records.inboxes)[line].first_gap
  }

  claim identical(@records.ledger.closed, old @records.ledger.closed)

  @last_heard[report.line] = now
  @records.add_report(report)
  Receipt { line: report.line, bale_count: @records.inboxes[report.line].first_gap }
}

// The lines that have been silent for longer than the limit.
pub fn Aggregator.missing_lines(self, now: Time) -> List<Size> {
  claim every line: Size {
    result.has(line) == (line < @last_heard.size and now > @last_heard[line] + @silence_limit)
  }

  var missing = List<Size>()
  for line, heard in @last_heard {
    if now - heard > @silence_limit { missing.push(line) }
  }

  missing
}

// Closes the shifts that are ready.
pub fn Aggregator.tick(edit self, now: Time) {
  // A shift closes only when it's over, and it names just the lines that were silent too long.
  claim every shift in (old @records.ledger.closed.size)..@records.ledger.closed.size {
    now > (shift + 1) * @records.ledger.shift_length and every line, heard in @last_heard {
      @records.ledger.closed[shift].missing_lines.has(line) == (now > heard + @silence_limit)
    }
  }

  // A shift that's over is only left open for a line that's in touch, and hasn't accounted for it.
  claim now <= @records.ledger.next_end() or any line, inbox in @records.inboxes {
    now <= @last_heard[line] + @silence_limit and inbox.watermark.time <= @records.ledger.next_end()
  }

  claim @last_heard == old @last_heard and identical(@records.inboxes, old @records.inboxes)
  claim @records.ledger.entered == old @records.ledger.entered
  claim @records.ledger.corrections == old @records.ledger.corrections

  @records.close_shifts(@missing_lines(now), now)
}
