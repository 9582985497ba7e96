// All that the aggregator keeps through a crash: the ledger, an inbox for each line, how long each
// line has been silent, and which shifts are final. They're saved together, so a bale is never in
// one and not another.
import ./bales { Bale, Span, Time, shift_at }
import ./inbox { Inbox }
import ./ledger { Ledger }
import ./maintenance { Schedule }
import ./messages { Report, Watermark }

pub type Records {
  pub readonly ledger: Ledger,
  pub readonly inboxes: List<Inbox>,
  // How long the aggregator has been up, over all its restarts. Silence is timed by this, so that a
  // crash neither wipes it out nor adds to it.
  pub readonly uptime: Time = 0,
  // The uptime when each line's latest report arrived or, if that's later, its latest stop ended.
  pub readonly last_heard: List<Time>,
  // The latest time that the aggregator has seen. The stops that had ended by then are dealt with.
  pub readonly latest_time: Time = 0,
  // No other stop ends before this. It's kept so that a report doesn't cost a look at every line.
  next_stop_end: Time = 0,
  // When each final shift became so, in the order that they did.
  pub readonly final_times: Map<Size, Time> = Map(),
  // For closed shifts that aren't final: each waits for no line before the one given here. It's
  // kept so that a report doesn't cost a look at every line.
  first_awaited: Map<Size, Size> = Map(),
}
  claim @last_heard.size == @inboxes.size and every heard in @last_heard { heard <= @uptime }
  claim every inbox in @inboxes {
    every stop in inbox.schedule.stops {
      stop.until <= @latest_time or stop.until >= @next_stop_end
    }
  }
  // A bale is in the ledger once if it has arrived, and otherwise not at all.
  claim every line, inbox in @inboxes {
    every number: Size {
      times_listed(@ledger.entered, line, number) == if inbox.has_arrived(number) { 1 } else { 0 }
    }
  }
  // Every line that a closed shift doesn't name as missing has accounted for it.
  claim every shift, closed in @ledger.closed {
    every line, inbox in @inboxes {
      closed.missing_lines.has(line) or inbox.accounts_for(shift, @ledger.shift_length)
    }
  }
  // A final shift is closed, and every line has accounted for it.
  claim every shift, _ in @final_times {
    shift < @ledger.closed.size
      and every inbox in @inboxes { inbox.accounts_for(shift, @ledger.shift_length) }
  }
  claim every shift, first in @first_awaited {
    first <= @inboxes.size
      and every line in 0..first { @inboxes[line].accounts_for(shift, @ledger.shift_length) }
  }
  claim every method {
    (old @ledger).is_kept_by(@ledger)
      and @inboxes.size == old @inboxes.size
      and (old self).finals_are_kept_by(self)
  }

// A final shift stays so, with its time.
pub spec fn Records.finals_are_kept_by(self, later: Records) -> Bool {
  every shift, time in @final_times { later.final_times.get(shift) == time }
}

pub spec fn times_listed(bales: [Bale], line: Int, number: Int) -> Int {
  bales.count(bale => bale.line == line and bale.number == number)
}

// Whether the oldest open shift is over, and every line is too long silent or has accounted for it.
pub spec fn Records.is_ready_to_close(self, silent_lines: [Size], now: Time) -> Bool {
  now > @ledger.next_end() and every line, inbox in @inboxes {
    silent_lines.has(line) or inbox.accounts_for(@ledger.closed.size, @ledger.shift_length)
  }
}

// Whether maintenance keeps a shift that closes `now` from naming a line, however long it has been
// silent. It only does if the total is sure to have all of that line's bales.
pub spec fn Records.excuses(self, shift: Int, line: Int, now: Time) -> Bool {
  inbox = @inboxes[line]
  inbox.accounts_for(shift, @ledger.shift_length)
    and (inbox.schedule.covers((shift + 1) * @ledger.shift_length) or inbox.schedule.covers(now))
}

// Whether a shift that isn't final is closed, and waits for no line.
pub spec fn Records.is_ready_to_finalize(self, shift: Size) -> Bool {
  shift < @ledger.closed.size
    and not @final_times.has(shift)
    and every inbox in @inboxes { inbox.accounts_for(shift, @ledger.shift_length) }
}

// Every shift that can be final is.
pub spec fn Records.is_finalized(self) -> Bool {
  every shift: Size { not @is_ready_to_finalize(shift) }
}

// The same, of just the shifts that touch a stretch of time.
pub spec fn Records.is_finalized_between(self, earlier: Time, later: Time) -> Bool {
  every shift: Size {
    if earlier <= (shift + 1) * @ledger.shift_length and shift * @ledger.shift_length <= later {
      not @is_ready_to_finalize(shift)
    }
  }
}

// The final shifts that weren't so in the earlier records became so `now`. None is left waiting,
// unless one was then.
pub spec fn Records.is_finalized_at(self, now: Time, since: Records) -> Bool {
  (@is_finalized() or not since.is_finalized())
    and every shift, time in @final_times { since.final_times.has(shift) or time == now }
}

// There's one schedule for each line.
pub fn Records.new(schedules: [Schedule], shift_length: Span) -> Records {
  claim result.inboxes.size == schedules.size
  claim every line, inbox in result.inboxes {
    result.silence(line) == 0 and identical(inbox.schedule, schedules[line])
  }

  Records {
    ledger: Ledger.new(shift_length),
    inboxes: schedules.map(schedule => Inbox.new(schedule)),
    last_heard: List.filled(schedules.size, 0),
  }
}

// How long the aggregator has listened without hearing from a line, since its latest stop ended.
pub spec fn Records.silence(self, line: Int) -> Int { @uptime - @last_heard[line] }

// The same, once it has listened for `elapsed` more, up to `now`. If a stop has ended meanwhile, or
// did while the aggregator was down, only the part after that is silence.
pub spec fn Records.silence_after(self, line: Int, elapsed: Int, now: Time) -> Int {
  end = @inboxes[line].schedule.latest_end(now)
  if end > @latest_time { min(elapsed, now - end) } else { @silence(line) + elapsed }
}

// Notes that the aggregator has been up for `elapsed` more, and that its clock now reads `now`.
pub fn Records.add_uptime(edit self, elapsed: Time, now: Time) {
  claim every line in 0..@inboxes.size {
    @silence(line) == (old self).silence_after(line, elapsed, now)
  }

  claim @latest_time == max(old @latest_time, now)

  @uptime += elapsed
  if now <= @latest_time { return }
  if now >= @next_stop_end {
    var next_stop_end: Time = Int.max_value()
    for line, inbox in @inboxes {
      end = inbox.schedule.latest_end(now)
      if end > @latest_time { @last_heard[line] = @uptime - min(elapsed, now - end) }
      if inbox.schedule.next_end(now) is some(next) { next_stop_end = min(next_stop_end, next) }
    }

    @next_stop_end = next_stop_end
  }

  @latest_time = now
}

// Every bale, correction and watermark that these records have and `earlier` didn't is from the
// report, and a new correction is for a bale that hadn't arrived.
pub spec fn Records.adds_only(self, earlier: Records, report: Report) -> Bool {
  report.line < @inboxes.size == earlier.inboxes.size
    and every bale in @ledger.entered { earlier.ledger.entered.has(bale) or report.bales.has(bale) }
    and earlier.ledger.corrections.is_prefix_of(@ledger.corrections)
    and every at, correction in @ledger.corrections {
      bale = correction.bale
      at < earlier.ledger.corrections.size
        or (report.bales.has(bale) and not earlier.inboxes[report.line].has_arrived(bale.number))
    }
    and every line, inbox in @inboxes {
      every held: Watermark {
        if inbox.holds(held) {
          earlier.inboxes[line].holds(held) or (line == report.line and held == report.watermark)
        }
      }
    }
}

// Enters a report's bales, apart from those that have arrived before, and notes its watermark.
pub fn Records.add_report(edit self, report: Report) {
  require report.line < @inboxes.size
  claim every bale in report.bales { @inboxes[report.line].has_arrived(bale.number) }
  claim @adds_only(old self, report)
  claim @inboxes[report.line].remembers(report.watermark)
  claim every line, inbox in @inboxes { (old @inboxes)[line].is_kept_by(inbox) }
  claim every line, inbox in @inboxes {
    line == report.line or identical(inbox, (old @inboxes)[line])
  }

  claim identical(@ledger.closed, old @ledger.closed)
  claim @uptime == old @uptime and @latest_time == old @latest_time
  claim identical(@final_times, old @final_times)
  claim @last_heard == (old @last_heard).with_item_at(report.line, @uptime)

  for at, bale in report.bales {
    invariant @adds_only(old self, report)
    invariant every number: Size {
      if (old @inboxes)[report.line].has_arrived(number) {
        @inboxes[report.line].has_arrived(number)
      }
    }

    invariant every done in report.bales[..at] { @inboxes[report.line].has_arrived(done.number) }

    // The rest have all arrived, so a repeat of a long report doesn't cost a look at each.
    if report.watermark.bale_count <= @inboxes[report.line].first_gap { break }
    @add_bale(bale)
  }

  @inboxes[report.line].add_watermark(report.watermark)
  @last_heard[report.line] = @uptime
}

fn Records.add_bale(edit self, bale: Bale) {
  require bale.line < @inboxes.size

  if @inboxes[bale.line].add_bale(bale.number) { @ledger.enter(bale) }
}

// Closes every shift that's ready, oldest first. It's given the lines that have been silent too
// long.
pub fn Records.close_shifts(edit self, silent_lines: [Size], now: Time) {
  require every line in silent_lines { line < @inboxes.size }

  // Each shift that it closes is over, and names just the silent lines that aren't excused.
  claim every shift in (old @ledger.closed.size)..@ledger.closed.size {
    now > (shift + 1) * @ledger.shift_length and every line: Size {
      @ledger.closed[shift].missing_lines.has(line)
        == (silent_lines.has(line) and not @excuses(shift, line, now))
    }
  }

  claim not @is_ready_to_close(silent_lines, now)
  claim identical(@inboxes, old @inboxes)
  claim @uptime == old @uptime and @last_heard == old @last_heard
  claim @latest_time == old @latest_time and identical(@final_times, old @final_times)
  claim @ledger.entered == old @ledger.entered and @ledger.corrections == old @ledger.corrections

  while @can_close_next(silent_lines, now) {
    decreases now - @ledger.closed.size

    shift = @ledger.closed.size
    @ledger.close_next(silent_lines.filter(line => not @is_excused(shift, line, now)))
  }
}

// The shift has to be over, or else those of the future would all close once every line was silent.
fn Records.can_close_next(self, silent_lines: [Size], now: Time) -> Bool {
  claim result == @is_ready_to_close(silent_lines, now)

  shift = @ledger.closed.size
  if now <= (shift + 1) * @ledger.shift_length { return false }
  silent = Set.of(silent_lines)
  for line in 0..@inboxes.size {
    if not silent.has(line) and @waits_for(shift, line) { return false }
  }

  true
}

fn Records.is_excused(self, shift: Size, line: Size, now: Time) -> Bool {
  claim result == @excuses(shift, line, now)

  end = (shift + 1) * @ledger.shift_length
  (@is_in_maintenance(line, end) or @is_in_maintenance(line, now)) and not @waits_for(shift, line)
}

pub fn Records.is_in_maintenance(self, line: Size, time: Time) -> Bool {
  @inboxes[line].schedule.stop_at(time) is not none
}

// Makes each of the shifts in `from..until` final that waits for no line, oldest first.
pub fn Records.finalize_shifts(edit self, from: Size, until: Size, now: Time) {
  require until <= @ledger.closed.size
  claim every shift in from..until { not @is_ready_to_finalize(shift) }
  claim every shift, time in @final_times { (old @final_times).has(shift) or time == now }
  claim identical(@ledger, old @ledger) and identical(@inboxes, old @inboxes)
  claim @uptime == old @uptime and @last_heard == old @last_heard
  claim @latest_time == old @latest_time

  for shift in from..until {
    if not @final_times.has(shift) { @finalize(shift, now) }
  }
}

// The same, for the closed shifts that a watermark touches as it goes from one time to another. No
// other can have stopped waiting for its line, so a report doesn't cost a look at every shift.
pub fn Records.finalize_between(edit self, earlier: Time, later: Time, now: Time) {
  claim @is_finalized_between(earlier, later)
  claim every shift, time in @final_times { (old @final_times).has(shift) or time == now }
  claim identical(@ledger, old @ledger) and identical(@inboxes, old @inboxes)
  claim @uptime == old @uptime and @last_heard == old @last_heard
  claim @latest_time == old @latest_time

  first = shift_at(max(earlier - 1, 0), @ledger.shift_length)
  if first >= @ledger.closed.size { return }
  last = min(shift_at(later, @ledger.shift_length), @ledger.closed.size - 1)
  @finalize_shifts(first, last + 1, now)
}

// After one line's report, it's enough to look at the shifts that its watermark has touched.
pub proof fn no_other_shift_is_ready(before: Records, after: Records, line: Size) {
  require line < before.inboxes.size == after.inboxes.size
  require before.inboxes[line].is_kept_by(after.inboxes[line])
  require every other, inbox in after.inboxes {
    other == line or identical(inbox, before.inboxes[other])
  }

  require after.ledger.closed.size == before.ledger.closed.size
  require after.ledger.shift_length == before.ledger.shift_length
  require before.finals_are_kept_by(after)
  require after.is_finalized_between(
    before.inboxes[line].watermark.time,
    after.inboxes[line].watermark.time,
  )

  claim if before.is_finalized() { after.is_finalized() }
}

fn Records.finalize(edit self, shift: Size, now: Time) {
  require shift < @ledger.closed.size and not @final_times.has(shift)

  for line in (@first_awaited.get(shift) else 0)..@inboxes.size {
    if @waits_for(shift, line) {
      @first_awaited[shift] = line
      return
    }
  }

  @first_awaited.swap_remove(shift)
  @final_times[shift] = now
}

// The lines that a closed shift still waits for, in order.
pub fn Records.awaited_lines(self, shift: Size) -> List<Size> {
  claim every line: Size {
    result.has(line)
      == (line < @inboxes.size and not @inboxes[line].accounts_for(shift, @ledger.shift_length))
  }

  var awaited = List<Size>()
  for line in 0..@inboxes.size {
    if @waits_for(shift, line) { awaited.push(line) }
  }

  awaited
}

// Whether a line has yet to account for a shift. It doesn't matter if the shift names that line.
fn Records.waits_for(self, shift: Size, line: Size) -> Bool {
  claim result == not @inboxes[line].accounts_for(shift, @ledger.shift_length)

  inbox = @inboxes[line]
  (start, end) = (shift * @ledger.shift_length, (shift + 1) * @ledger.shift_length)
  if inbox.watermark.time > end { return false }
  stop = inbox.schedule.stop_at(end) else return true

  // The schedule alone isn't enough, since the line's last report may never have arrived.
  stop.from > max(start, inbox.watermark.time)
}
