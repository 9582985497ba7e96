// All that the aggregator keeps through a crash: the ledger, an inbox for each line, how long each
// line has been silent, and which shifts are final. They're saved together, so a bale is never in
// one and not another.
import ./bales { Bale, Span, Time, shift_at }
import ./inbox { Inbox }
import ./ledger { Ledger }
import ./messages { Report, Watermark }

pub type Records {
  pub readonly ledger: Ledger,
  pub readonly inboxes: List<Inbox>,
  // How long the aggregator has been up, over all its restarts. Silence is timed by this, so that a
  // crash neither wipes it out nor adds to it.
  pub readonly uptime: Time = 0,
  // The uptime when each line's latest report arrived.
  pub readonly last_heard: List<Time>,
  // When each final shift became so, in the order that they did.
  pub readonly final_times: Map<Size, Time> = Map(),
  // For closed shifts that aren't final: each waits for no line before the one given here. It's
  // kept so that a report doesn't cost a look at every line.
  first_awaited: Map<Size, Size> = Map(),
}
  claim @last_heard.size == @inboxes.size and every heard in @last_heard { heard <= @uptime }
  // A bale is in the ledger once if it has arrived, and otherwise not at all.
  claim every line, inbox in @inboxes {
    every number: Size {
      times_listed(@ledger.entered, line, number) == if inbox.has_arrived(number) { 1 } else { 0 }
    }
  }
  // Every line that a closed shift doesn't name as missing has accounted for it.
  claim every shift, closed in @ledger.closed {
    every line, inbox in @inboxes {
      closed.missing_lines.has(line) or inbox.accounts_for(shift, @ledger.shift_length)
    }
  }
  // A final shift is closed, and every line has accounted for it.
  claim every shift, _ in @final_times {
    shift < @ledger.closed.size
      and every inbox in @inboxes { inbox.accounts_for(shift, @ledger.shift_length) }
  }
  claim every shift, first in @first_awaited {
    first <= @inboxes.size
      and every line in 0..first { @inboxes[line].accounts_for(shift, @ledger.shift_length) }
  }
  claim every method {
    (old @ledger).is_kept_by(@ledger)
      and @inboxes.size == old @inboxes.size
      and (old self).finals_are_kept_by(self)
  }

// A final shift stays so, with its time.
pub spec fn Records.finals_are_kept_by(self, later: Records) -> Bool {
  every shift, time in @final_times { later.final_times.get(shift) == time }
}

pub spec fn times_listed(bales: [Bale], line: Int, number: Int) -> Int {
  bales.count(bale => bale.line == line and bale.number == number)
}

// Whether the oldest open shift is over, and every line is missing or has a watermark past its end.
pub spec fn Records.is_ready_to_close(self, missing_lines: [Size], now: Time) -> Bool {
  end = @ledger.next_end()
  now > end
    and every line, inbox in @inboxes { missing_lines.has(line) or inbox.watermark.time > end }
}

// Whether a shift that isn't final is closed, and waits for no line.
pub spec fn Records.is_ready_to_finalize(self, shift: Size) -> Bool {
  shift < @ledger.closed.size
    and not @final_times.has(shift)
    and every inbox in @inboxes { inbox.accounts_for(shift, @ledger.shift_length) }
}

// Every shift that can be final is.
pub spec fn Records.is_finalized(self) -> Bool {
  every shift: Size { not @is_ready_to_finalize(shift) }
}

// The final shifts that weren't so in the earlier records became so `now`. None is left waiting,
// unless one was then.
pub spec fn Records.is_finalized_at(self, now: Time, since: Records) -> Bool {
  (@is_finalized() or not since.is_finalized())
    and every shift, time in @final_times { since.final_times.has(shift) or time == now }
}

pub fn Records.new(line_count: Size, shift_length: Span) -> Records {
  claim result.inboxes.size == line_count
  claim every line in 0..line_count { result.silence(line) == 0 }

  Records {
    ledger: Ledger.new(shift_length),
    inboxes: List.filled(line_count, Inbox.new()),
    last_heard: List.filled(line_count, 0),
  }
}

// How long the aggregator has listened without hearing from a line.
pub spec fn Records.silence(self, line: Int) -> Int { @uptime - @last_heard[line] }

pub fn Records.add_uptime(edit self, elapsed: Time) { @uptime += elapsed }

// Every bale, correction and watermark that these records have and `earlier` didn't is from the
// report, and a new correction is for a bale that hadn't arrived.
pub spec fn Records.adds_only(self, earlier: Records, report: Report) -> Bool {
  report.line < @inboxes.size == earlier.inboxes.size
    and every bale in @ledger.entered { earlier.ledger.entered.has(bale) or report.bales.has(bale) }
    and earlier.ledger.corrections.is_prefix_of(@ledger.corrections)
    and every at, correction in @ledger.corrections {
      bale = correction.bale
      at < earlier.ledger.corrections.size
        or (report.bales.has(bale) and not earlier.inboxes[report.line].has_arrived(bale.number))
    }
    and every line, inbox in @inboxes {
      every held: Watermark {
        if inbox.holds(held) {
          earlier.inboxes[line].holds(held) or (line == report.line and held == report.watermark)
        }
      }
    }
}

// Enters a report's bales, apart from those that have arrived before, and notes its watermark.
pub fn Records.add_report(edit self, report: Report) {
  require report.line < @inboxes.size
  claim every bale in report.bales { @inboxes[report.line].has_arrived(bale.number) }
  claim @adds_only(old self, report)
  claim @inboxes[report.line].remembers(report.watermark)
  claim every line, inbox in @inboxes { (old @inboxes)[line].is_kept_by(inbox) }
  claim identical(@ledger.closed, old @ledger.closed)
  claim @uptime == old @uptime and @final_times == old @final_times
  claim @last_heard == (old @last_heard).with_item_at(report.line, @uptime)

  for at, bale in report.bales {
    invariant @adds_only(old self, report)
    invariant every number: Size {
      if (old @inboxes)[report.line].has_arrived(number) {
        @inboxes[report.line].has_arrived(number)
      }
    }

    invariant every done in report.bales[..at] { @inboxes[report.line].has_arrived(done.number) }
    invariant every line, inbox in @inboxes { (old @inboxes)[line].is_kept_by(inbox) }

    @add_bale(bale)
  }

  @inboxes[report.line].add_watermark(report.watermark)
  @last_heard[report.line] = @uptime
}

fn Records.add_bale(edit self, bale: Bale) {
  require bale.line < @inboxes.size

  if @inboxes[bale.line].add_bale(bale.number) { @ledger.enter(bale) }
}

// Closes every shift that's ready, oldest first.
pub fn Records.close_shifts(edit self, missing_lines: [Size], now: Time) {
  // Each shift that it closes is over, and names just the missing lines.
  claim every shift in (old @ledger.closed.size)..@ledger.closed.size {
    now > (shift + 1) * @ledger.shift_length
      and @ledger.closed[shift].missing_lines == missing_lines
  }

  claim not @is_ready_to_close(missing_lines, now)
  claim identical(@inboxes, old @inboxes)
  claim @uptime == old @uptime and @last_heard == old @last_heard
  claim @final_times == old @final_times
  claim @ledger.entered == old @ledger.entered and @ledger.corrections == old @ledger.corrections

  horizon = @horizon(missing_lines, now)
  while (@ledger.closed.size + 1) * @ledger.shift_length < horizon {
    @ledger.close_next(missing_lines)
  }
}

// The time up to which every line is accounted for. It's never after `now`, or else the shifts of
// the future would all close as soon as every line was missing.
fn Records.horizon(self, missing_lines: [Size], now: Time) -> Time {
  claim result <= now
  claim every line, inbox in @inboxes { missing_lines.has(line) or result <= inbox.watermark.time }
  claim result == now or any line, inbox in @inboxes {
    not missing_lines.has(line) and result == inbox.watermark.time
  }

  missing = Set.of(missing_lines)
  var horizon = now
  for line, inbox in @inboxes {
    if not missing.has(line) { horizon = min(horizon, inbox.watermark.time) }
  }

  horizon
}

// Makes each of the shifts in `from..until` final that waits for no line, oldest first.
pub fn Records.finalize_shifts(edit self, from: Size, until: Size, now: Time) {
  require until <= @ledger.closed.size
  claim every shift in from..until { not @is_ready_to_finalize(shift) }
  claim every shift, time in @final_times { (old @final_times).has(shift) or time == now }
  claim identical(@ledger, old @ledger) and identical(@inboxes, old @inboxes)
  claim @uptime == old @uptime and @last_heard == old @last_heard

  for shift in from..until {
    if not @final_times.has(shift) { @finalize(shift, now) }
  }
}

// The same, for the closed shifts that a watermark touches as it goes from one time to another. No
// other can have stopped waiting for its line, so a report doesn't cost a look at every shift.
pub fn Records.finalize_between(edit self, earlier: Time, later: Time, now: Time) {
  first = shift_at(max(earlier - 1, 0), @ledger.shift_length)
  if first >= @ledger.closed.size { return }
  last = min(shift_at(later, @ledger.shift_length), @ledger.closed.size - 1)
  @finalize_shifts(first, last + 1, now)
}

fn Records.finalize(edit self, shift: Size, now: Time) {
  require shift < @ledger.closed.size and not @final_times.has(shift)

  for line in (@first_awaited.get(shift) else 0)..@inboxes.size {
    if @waits_for(shift, line) {
      @first_awaited[shift] = line
      return
    }
  }

  @first_awaited.swap_remove(shift)
  @final_times[shift] = now
}

// The lines that a closed shift still waits for, in order.
pub fn Records.awaited_lines(self, shift: Size) -> List<Size> {
  claim every line: Size {
    result.has(line)
      == (line < @inboxes.size and not @inboxes[line].accounts_for(shift, @ledger.shift_length))
  }

  var awaited = List<Size>()
  for line in 0..@inboxes.size {
    if @waits_for(shift, line) { awaited.push(line) }
  }

  awaited
}

// Whether a shift, once it's closed, waits for a line. It doesn't matter if it names that line.
fn Records.waits_for(self, shift: Size, line: Size) -> Bool {
  @inboxes[line].watermark.time <= (shift + 1) * @ledger.shift_length
}
