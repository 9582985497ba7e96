// The rules of the aggregator's node. Each method is one step: whoever runs the node saves its
// `records` after the step, and only then sends the receipt or announces closed or final shifts.
import ./bales { Span, Time }
import ./messages { Receipt, Report }
import ./records { Records, no_other_shift_is_ready }

// How often the aggregator looks for missing lines and shifts to close, in milliseconds.
const check_interval = 10_000

pub type Aggregator {
  pub readonly records: Records,
  pub readonly silence_limit: Span,
  // The time of its latest step. The records' uptime is counted up to here.
  pub readonly clock: Time,
  pub readonly started_at: Time,
  // When its timer should next call `tick`.
  pub readonly next_check_at: Time,
}
  // Whatever its clock has done, the next check is within 10 seconds, and the start isn't to come.
  claim @started_at <= @clock and @next_check_at <= @clock + 10_000
  // Closed totals never change, and a final shift stays so.
  claim every method {
    (old @records.ledger).is_kept_by(@records.ledger)
      and (old @records).finals_are_kept_by(@records)
      and @records.inboxes.size == old @records.inboxes.size
      and @silence_limit == old @silence_limit
  }

// Starts the aggregator, for the first time or after a crash. Each line's silence goes on from
// where it was, since the aggregator couldn't have heard anything while it was down.
pub fn Aggregator.start(take records: Records, silence_limit: Span, now: Time) -> Aggregator {
  claim identical(result.records, old records)
  claim result.silence_limit == silence_limit and result.clock == now
  claim result.started_at == now and result.next_check_at == now

  Aggregator { records, silence_limit, clock: now, started_at: now, next_check_at: now }
}

// A crash and a new start, which keep nothing but the records and the silence limit.
pub fn Aggregator.restart(edit self, now: Time) {
  claim identical(self, Aggregator.start(old @records, old @silence_limit, now))

  // It takes no longer for a year's books, since nothing is copied.
  claim never allocates

  @clock = now
  @started_at = now
  @next_check_at = now
}

// Takes in a report, and returns its receipt. A repeat gets one too, in case the first was lost.
pub fn Aggregator.receive(edit self, report: Report, now: Time) -> Receipt {
  require report.line < @records.inboxes.size
  claim result.line == report.line and result.bale_count == @records.inboxes[report.line].first_gap
  claim result.watermark_time
    == min(report.watermark.time, @records.inboxes[report.line].watermark.time)
  claim @clock == now and every line in 0..@records.inboxes.size {
    @records.silence(line) == if line == report.line { 0 } else { (old self).silence_at(line, now) }
  }

  claim @records.latest_time == max(old @records.latest_time, now)
  claim @records.adds_only(old @records, report)
  claim every bale in report.bales { @records.inboxes[report.line].has_arrived(bale.number) }
  claim @records.inboxes[report.line].remembers(report.watermark)
  claim every line, inbox in @records.inboxes { (old @records.inboxes)[line].is_kept_by(inbox) }
  claim identical(@records.ledger.closed, old @records.ledger.closed)
  claim @records.is_finalized_at(now, since: old @records)

  // A stream of reports never puts off a check.
  claim @next_check_at <= old @next_check_at and @started_at == min(old @started_at, now)

  @set_clock(now)
  earlier = @records.inboxes[report.line].watermark.time
  @records.add_report(report)
  @records.finalize_between(earlier, @records.inboxes[report.line].watermark.time, now)

  // The shifts that weren't looked at wait for the same lines as before.
  proof no_other_shift_is_ready(old @records, @records, report.line)
  inbox = @records.inboxes[report.line]
  watermark_time = min(report.watermark.time, inbox.watermark.time)
  Receipt { line: report.line, bale_count: inbox.first_gap, watermark_time }
}

// How long a line will have been silent by `now`, if the aggregator stays up and doesn't hear it.
pub spec fn Aggregator.silence_at(self, line: Int, now: Time) -> Int {
  @records.silence_after(line, max(now - @clock, 0), now)
}

// If the clock has been set back, the times that were taken from it are brought back too.
fn Aggregator.set_clock(edit self, now: Time) {
  @records.add_uptime(max(now - @clock, 0), now)
  if now < @clock {
    @started_at = min(@started_at, now)
    @next_check_at = min(@next_check_at, now)
  }

  @clock = now
}

// The lines that have been silent for longer than the limit, as of the latest step.
fn Aggregator.silent_lines(self) -> List<Size> {
  claim every line: Size {
    result.has(line) == (line < @records.inboxes.size and @records.silence(line) > @silence_limit)
  }

  var silent = List<Size>()
  for line, heard in @records.last_heard {
    if @records.uptime - heard > @silence_limit { silent.push(line) }
  }

  silent
}

// The lines that are missing now, which are the silent ones that aren't in maintenance. A closed
// shift's `named_lines` can differ, since maintenance excuses only a line that has accounted for
// it.
pub fn Aggregator.missing_lines(self) -> List<Size> {
  claim every line: Size {
    result.has(line)
      == (line < @records.inboxes.size
        and @records.silence(line) > @silence_limit
        and not @records.inboxes[line].schedule.covers(@clock))
  }

  var missing = @silent_lines()
  missing.retain(line => not @records.is_in_maintenance(line, @clock))
  missing
}

// Closes the shifts that are ready, and makes them final if they wait for no line.
pub fn Aggregator.tick(edit self, now: Time) {
  claim @clock == now and every line in 0..@records.inboxes.size {
    @records.silence(line) == (old self).silence_at(line, now)
  }

  // A shift closes only when it's over, and it names just the lines that were silent too long,
  // apart from those that maintenance excuses.
  claim every shift in (old @records.ledger.closed.size)..@records.ledger.closed.size {
    now > (shift + 1) * @records.ledger.shift_length and every line: Size {
      @records.ledger.closed[shift].named_lines.has(line)
        == (line < @records.inboxes.size
          and @records.silence(line) > @silence_limit
          and not @records.excuses(shift, line, now))
    }
  }

  // A shift that's over is only left open for a line that's in touch, and hasn't accounted for it.
  claim now <= @records.ledger.next_end() or any line, inbox in @records.inboxes {
    @records.silence(line) <= @silence_limit
      and not inbox.accounts_for(@records.ledger.closed.size, @records.ledger.shift_length)
  }

  // A crash loses the uptime since the latest check. That's never over 10 seconds, nor over a
  // millisecond more than has been counted since the start.
  claim now < @next_check_at <= now + min(10_000, max(now - @started_at, 1))
  claim @started_at == min(old @started_at, now)

  claim @records.latest_time == max(old @records.latest_time, now)
  claim identical(@records.inboxes, old @records.inboxes)
  claim @records.ledger.entered == old @records.ledger.entered
  claim @records.ledger.corrections == old @records.ledger.corrections
  claim @records.is_finalized_at(now, since: old @records)

  @set_clock(now)
  first_open = @records.ledger.closed.size
  @records.close_shifts(@silent_lines(), now)
  @records.finalize_shifts(first_open, @records.ledger.closed.size, now)
  @next_check_at = check_after(now, @started_at)
}

// Checks come quickly after a start, and the gaps double until they reach the interval. Otherwise
// an aggregator that never stayed up for a whole interval might count no silence at all.
fn check_after(now: Time, started_at: Time) -> Time {
  min(now + max(now - started_at, 1), (now + 1).round_up(check_interval))
}
