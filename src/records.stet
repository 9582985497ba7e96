// All that the aggregator keeps through a crash: the ledger, an inbox for each line, how long each
// line has been silent, and which shifts are final. They're saved together, so a bale is never in
// one and not another.
import ./bales { Bale, Span, Time }
import ./inbox { Inbox }
import ./ledger { Ledger }
import ./messages { Report, Watermark }

pub type Records {
  pub readonly ledger: Ledger,
  pub readonly inboxes: List<Inbox>,
  // How long the aggregator has been up, over all its restarts. Silence is timed by this, so that a
  // crash neither wipes it out nor adds to it.
  pub readonly uptime: Time = 0,
  // The uptime when each line's latest report arrived.
  pub readonly last_heard: List<Time>,
  // When each shift became final. They do so in order, so a shift's number is its index here.
  pub readonly final_times: List<Time> = [],
  // The next shift to be final waits for no line before this one. It's kept so that a report
  // doesn't cost a look at every line.
  first_awaited: Size = 0,
}
  claim @last_heard.size == @inboxes.size and every heard in @last_heard { heard <= @uptime }
  // A bale is in the ledger once if it has arrived, and otherwise not at all.
  claim every line, inbox in @inboxes {
    every number: Size {
      times_listed(@ledger.entered, line, number) == if inbox.has_arrived(number) { 1 } else { 0 }
    }
  }
  // Every line that a closed shift doesn't name as missing has a watermark past its end.
  claim every shift, closed in @ledger.closed {
    every line, inbox in @inboxes {
      closed.missing_lines.has(line) or inbox.watermark.time > (shift + 1) * @ledger.shift_length
    }
  }
  // A final shift is closed, and every line has a watermark past its end.
  claim @final_times.size <= @ledger.closed.size
  claim every shift in 0..@final_times.size {
    every inbox in @inboxes { inbox.watermark.time > (shift + 1) * @ledger.shift_length }
  }
  claim @first_awaited <= @inboxes.size and every line in 0..@first_awaited {
    @inboxes[line].watermark.time > (@final_times.size + 1) * @ledger.shift_length
  }
  claim every method {
    (old @ledger).is_kept_by(@ledger)
      and @inboxes.size == old @inboxes.size
      and (old @final_times).is_prefix_of(@final_times)
  }

pub spec fn times_listed(bales: [Bale], line: Int, number: Int) -> Int {
  bales.count(bale => bale.line == line and bale.number == number)
}

// Whether the oldest open shift is over, and every line is missing or has a watermark past its end.
pub spec fn Records.is_ready_to_close(self, missing_lines: [Size], now: Time) -> Bool {
  end = @ledger.next_end()
  now > end
    and every line, inbox in @inboxes { missing_lines.has(line) or inbox.watermark.time > end }
}

// Whether the oldest shift that isn't final is closed, and waits for no line.
pub spec fn Records.is_ready_to_finalize(self) -> Bool {
  @final_times.size < @ledger.closed.size and every inbox in @inboxes {
    inbox.watermark.time > (@final_times.size + 1) * @ledger.shift_length
  }
}

// Every shift that can be final is, and those that weren't in the earlier records became so `now`.
pub spec fn Records.is_finalized_at(self, now: Time, since: Records) -> Bool {
  not @is_ready_to_finalize()
    and every shift in since.final_times.size..@final_times.size { @final_times[shift] == now }
}

pub fn Records.new(line_count: Size, shift_length: Span) -> Records {
  claim result.inboxes.size == line_count
  claim every line in 0..line_count { result.silence(line) == 0 }

  Records {
    ledger: Ledger.new(shift_length),
    inboxes: List.filled(line_count, Inbox.new()),
    last_heard: List.filled(line_count, 0),
  }
}

// How long the aggregator has listened without hearing from a line.
pub spec fn Records.silence(self, line: Int) -> Int { @uptime - @last_heard[line] }

pub fn Records.add_uptime(edit self, elapsed: Time) { @uptime += elapsed }

// Every bale, correction and watermark that these records have and `earlier` didn't is from the
// report, and a new correction is for a bale that hadn't arrived.
pub spec fn Records.adds_only(self, earlier: Records, report: Report) -> Bool {
  report.line < @inboxes.size == earlier.inboxes.size
    and every bale in @ledger.entered { earlier.ledger.entered.has(bale) or report.bales.has(bale) }
    and earlier.ledger.corrections.is_prefix_of(@ledger.corrections)
    and every at, correction in @ledger.corrections {
      bale = correction.bale
      at < earlier.ledger.corrections.size
        or (report.bales.has(bale) and not earlier.inboxes[report.line].has_arrived(bale.number))
    }
    and every line, inbox in @inboxes {
      every held: Watermark {
        if inbox.holds(held) {
          earlier.inboxes[line].holds(held) or (line == report.line and held == report.watermark)
        }
      }
    }
}

// Enters a report's bales, apart from those that have arrived before, and notes its watermark.
pub fn Records.add_report(edit self, report: Report) {
  require report.line < @inboxes.size
  claim every bale in report.bales { @inboxes[report.line].has_arrived(bale.number) }
  claim @adds_only(old self, report)
  claim @inboxes[report.line].remembers(report.watermark)
  claim every line, inbox in @inboxes { (old @inboxes)[line].is_kept_by(inbox) }
  claim identical(@ledger.closed, old @ledger.closed)
  claim @uptime == old @uptime and @final_times == old @final_times
  claim @last_heard == (old @last_heard).with_item_at(report.line, @uptime)

  for at, bale in report.bales {
    invariant @adds_only(old self, report)
    invariant every number: Size {
      if (old @inboxes)[report.line].has_arrived(number) {
        @inboxes[report.line].has_arrived(number)
      }
    }

    invariant every done in report.bales[..at] { @inboxes[report.line].has_arrived(done.number) }
    invariant every line, inbox in @inboxes { (old @inboxes)[line].is_kept_by(inbox) }

    @add_bale(bale)
  }

  @inboxes[report.line].add_watermark(report.watermark)
  @last_heard[report.line] = @uptime
}

fn Records.add_bale(edit self, bale: Bale) {
  require bale.line < @inboxes.size

  if @inboxes[bale.line].add_bale(bale.number) { @ledger.enter(bale) }
}

// Closes every shift that's ready, oldest first.
pub fn Records.close_shifts(edit self, missing_lines: [Size], now: Time) {
  // Each shift that it closes is over, and names just the missing lines.
  claim every shift in (old @ledger.closed.size)..@ledger.closed.size {
    now > (shift + 1) * @ledger.shift_length
      and @ledger.closed[shift].missing_lines == missing_lines
  }

  claim not @is_ready_to_close(missing_lines, now)
  claim identical(@inboxes, old @inboxes)
  claim @uptime == old @uptime and @last_heard == old @last_heard
  claim @final_times == old @final_times
  claim @ledger.entered == old @ledger.entered and @ledger.corrections == old @ledger.corrections

  horizon = @horizon(missing_lines, now)
  while (@ledger.closed.size + 1) * @ledger.shift_length < horizon {
    @ledger.close_next(missing_lines)
  }
}

// The time up to which every line is accounted for. It's never after `now`, or else the shifts of
// the future would all close as soon as every line was missing.
fn Records.horizon(self, missing_lines: [Size], now: Time) -> Time {
  claim result <= now
  claim every line, inbox in @inboxes { missing_lines.has(line) or result <= inbox.watermark.time }
  claim result == now or any line, inbox in @inboxes {
    not missing_lines.has(line) and result == inbox.watermark.time
  }

  missing = Set.of(missing_lines)
  var horizon = now
  for line, inbox in @inboxes {
    if not missing.has(line) { horizon = min(horizon, inbox.watermark.time) }
  }

  horizon
}

// Makes every shift final that's closed and waits for no line, oldest first.
pub fn Records.finalize_shifts(edit self, now: Time) {
  claim @is_finalized_at(now, since: old self)
  claim identical(@ledger, old @ledger) and identical(@inboxes, old @inboxes)
  claim @uptime == old @uptime and @last_heard == old @last_heard

  while @final_times.size < @ledger.closed.size {
    if @first_awaited == @inboxes.size {
      @final_times.push(now)
      @first_awaited = 0
    } else if @waits_for(@final_times.size, @first_awaited) {
      return
    } else {
      @first_awaited += 1
    }
  }
}

// The lines that a closed shift still waits for, in order.
pub fn Records.awaited_lines(self, shift: Size) -> List<Size> {
  claim every line: Size {
    result.has(line)
      == (line < @inboxes.size
        and @inboxes[line].watermark.time <= (shift + 1) * @ledger.shift_length)
  }

  var awaited = List<Size>()
  for line in 0..@inboxes.size {
    if @waits_for(shift, line) { awaited.push(line) }
  }

  awaited
}

// Whether a shift, once it's closed, waits for a line. It doesn't matter if it names that line.
fn Records.waits_for(self, shift: Size, line: Size) -> Bool {
  @inboxes[line].watermark.time <= (shift + 1) * @ledger.shift_length
}
