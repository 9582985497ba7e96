// The real nodes on the worst possible network, for proving what holds of the plant as a whole.
// Every message stays on the network for good, and may be delivered at any time, any number of
// times, or never. Each step is given its own time, so clocks may disagree or go back.
import ./aggregator { Aggregator }
import ./bales { Bale, Kilograms, Material, Span, Time, shift_at }
import ./line { Journal, Line }
import ./messages { Receipt, Report, Watermark }
import ./records { Records, times_listed }

pub type Plant {
  lines: List<Line>,
  aggregator: Aggregator,
  reports: List<Report> = [],
  receipts: List<Receipt> = [],
}
  claim @lines.size == @aggregator.records.inboxes.size
  claim every id, line in @lines { line.journal.line == id }
  // Every message on the network is true.
  claim every report in @reports {
    report.line < @lines.size and @lines[report.line].journal.bears_out(report)
  }
  claim every receipt in @receipts {
    receipt.line < @lines.size
      and receipt.bale_count <= @aggregator.records.inboxes[receipt.line].first_gap
  }
  // No bale is made up or altered.
  claim every bale in @aggregator.records.ledger.entered {
    bale.line < @lines.size and @lines[bale.line].journal.has_weighed(bale)
  }
  // A line only forgets bales that have arrived, and the aggregator only holds true watermarks.
  claim every id, inbox in @aggregator.records.inboxes {
    journal = @lines[id].journal
    journal.confirmed_count <= inbox.first_gap and every held: Watermark {
      if inbox.holds(held) { journal.keeps_promise(held) }
    }
  }
  // A shift is only ever corrected by a line that it named as missing.
  claim every correction in @aggregator.records.ledger.corrections {
    @aggregator.records.ledger.closed[correction.shift].missing_lines.has(correction.bale.line)
  }
  // Closed totals never change, even in a crash.
  claim every method {
    (old @aggregator.records.ledger).is_kept_by(@aggregator.records.ledger)
  }

pub fn Plant.new(line_count: Size, shift_length: Span, silence_limit: Span) -> Plant {
  Plant {
    lines: List.filled_by(line_count, id => Line.start(Journal.new(id), 0)),
    aggregator: Aggregator.start(Records.new(line_count, shift_length), silence_limit, 0),
  }
}

pub fn Plant.weigh(edit self, id: Size, material: Material, kilograms: Kilograms, now: Time) {
  require id < @lines.size

  report = @lines[id].weigh(material, kilograms, now)
  @reports.push(report)
}

pub fn Plant.tick_line(edit self, id: Size, now: Time) {
  require id < @lines.size

  if @lines[id].tick(now) is some(report) { @reports.push(report) }
}

pub fn Plant.tick_aggregator(edit self, now: Time) { @aggregator.tick(now) }

pub fn Plant.deliver_report(edit self, index: Size, now: Time) {
  require index < @reports.size

  receipt = @aggregator.receive(@reports[index], now)
  @receipts.push(receipt)
}

pub fn Plant.deliver_receipt(edit self, index: Size) {
  require index < @receipts.size

  receipt = @receipts[index]
  @lines[receipt.line].receive(receipt)
}

pub fn Plant.restart_line(edit self, id: Size, now: Time) {
  require id < @lines.size

  @lines[id] = Line.start(copy @lines[id].journal, now)
}

pub fn Plant.restart_aggregator(edit self, now: Time) {
  @aggregator = Aggregator.start(@aggregator.records, @aggregator.silence_limit, now)
}
