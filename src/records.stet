// All that the aggregator keeps through a crash: the ledger, an inbox for each line, how long each
// line has been silent, and which shifts are final. They're saved together, so a bale is never in
// one and not another.
//
// This file takes in reports, and says which lines a shift waits for. Each part has one subject.
part records/silence, records/closing, records/final_shifts

import ./bales { Bale, Span, Time, shift_at, shift_end, shift_start }
import ./inbox { Inbox }
import ./ledger { Ledger }
import ./maintenance { Schedule }
import ./messages { Report, Watermark }

pub type Records {
  pub readonly ledger: Ledger,
  pub readonly inboxes: List<Inbox>,

  // How long the aggregator has been up, over all its restarts. Silence is timed by this, so that a
  // crash neither wipes it out nor adds to it.
  pub readonly uptime: Time = 0,
  // The uptime when each line's latest report arrived or, if that's later, its latest stop ended.
  pub readonly last_heard: List<Time>,
  // The latest time that the aggregator has seen. The stops that had ended by then are dealt with.
  pub readonly latest_time: Time = 0,
  // No other stop ends before this. It's kept so that a report doesn't cost a look at every line.
  next_stop_end: Time = 0,

  // When each final shift became so, in the order that they did.
  pub readonly final_times: Map<Size, Time> = Map(),
  // For closed shifts that aren't final: each waits for no line before the one given here. It's
  // kept so that a report doesn't cost a look at every line.
  first_awaited: Map<Size, Size> = Map(),
}
  claim @last_heard.size == @inboxes.size and every heard in @last_heard { heard <= @uptime }
  claim every inbox in @inboxes {
    every stop in inbox.schedule.stops {
      stop.until <= @latest_time or stop.until >= @next_stop_end
    }
  }
  // A bale is in the ledger once if it has arrived, and otherwise not at all.
  claim every line, inbox in @inboxes {
    every number: Size {
      times_listed(@ledger.entered, line, number) == if inbox.has_arrived(number) { 1 } else { 0 }
    }
  }
  // Every line that a closed shift doesn't name as missing has accounted for it.
  claim every shift, closed in @ledger.closed {
    every line, inbox in @inboxes {
      closed.named_lines.has(line) or inbox.accounts_for(shift, @ledger.shift_length)
    }
  }
  // A final shift is closed, and every line has accounted for it.
  claim every shift, _ in @final_times {
    shift < @ledger.closed.size
      and every inbox in @inboxes { inbox.accounts_for(shift, @ledger.shift_length) }
  }
  claim every shift, first in @first_awaited {
    first <= @inboxes.size
      and every line in 0..first { @inboxes[line].accounts_for(shift, @ledger.shift_length) }
  }
  claim every method {
    (old @ledger).is_kept_by(@ledger)
      and @inboxes.size == old @inboxes.size
      and (old self).finals_are_kept_by(self)
  }

pub spec fn times_listed(bales: [Bale], line: Int, number: Int) -> Int {
  bales.count(bale => bale.line == line and bale.number == number)
}

// There's one schedule for each line.
pub fn Records.new(schedules: [Schedule], shift_length: Span) -> Records {
  claim result.inboxes.size == schedules.size
  claim every line, inbox in result.inboxes {
    result.silence(line) == 0 and identical(inbox.schedule, schedules[line])
  }

  Records {
    ledger: Ledger.new(shift_length),
    inboxes: schedules.map(schedule => Inbox.new(schedule)),
    last_heard: List.filled(schedules.size, 0),
  }
}

// Every bale, correction and watermark that these records have and `earlier` didn't is from the
// report, and a new correction is for a bale that hadn't arrived.
pub spec fn Records.adds_only(self, earlier: Records, report: Report) -> Bool {
  report.line < @inboxes.size == earlier.inboxes.size
    and every bale in @ledger.entered { earlier.ledger.entered.has(bale) or report.bales.has(bale) }
    and earlier.ledger.corrections.is_prefix_of(@ledger.corrections)
    and every at, correction in @ledger.corrections {
      bale = correction.bale
      at < earlier.ledger.corrections.size
        or (report.bales.has(bale) and not earlier.inboxes[report.line].has_arrived(bale.number))
    }
    and every line, inbox in @inboxes {
      every held: Watermark {
        if inbox.holds(held) {
          earlier.inboxes[line].holds(held) or (line == report.line and held == report.watermark)
        }
      }
    }
}

// Enters a report's bales, apart from those that have arrived before, and notes its watermark.
pub fn Records.add_report(edit self, report: Report) {
  require report.line < @inboxes.size
  claim every bale in report.bales { @inboxes[report.line].has_arrived(bale.number) }
  claim @adds_only(old self, report)
  claim @inboxes[report.line].remembers(report.watermark)
  claim every line, inbox in @inboxes { (old @inboxes)[line].is_kept_by(inbox) }
  claim every line, inbox in @inboxes {
    line == report.line or identical(inbox, (old @inboxes)[line])
  }

  claim identical(@ledger.closed, old @ledger.closed)
  claim @uptime == old @uptime and @latest_time == old @latest_time
  claim identical(@final_times, old @final_times)
  claim @last_heard == (old @last_heard).with_item_at(report.line, @uptime)

  for at, bale in report.bales {
    invariant @adds_only(old self, report)
    invariant every number: Size {
      if (old @inboxes)[report.line].has_arrived(number) {
        @inboxes[report.line].has_arrived(number)
      }
    }

    invariant every done in report.bales[..at] { @inboxes[report.line].has_arrived(done.number) }

    // The rest have all arrived, so a repeat of a long report doesn't cost a look at each.
    if report.watermark.bale_count <= @inboxes[report.line].first_gap { break }
    @add_bale(bale)
  }

  @inboxes[report.line].add_watermark(report.watermark)
  @last_heard[report.line] = @uptime
}

fn Records.add_bale(edit self, bale: Bale) {
  require bale.line < @inboxes.size

  if @inboxes[bale.line].add_bale(bale.number) { @ledger.enter(bale) }
}

pub fn Records.is_in_maintenance(self, line: Size, time: Time) -> Bool {
  @inboxes[line].schedule.stop_at(time) is not none
}

// Whether a line has yet to account for a shift. It doesn't matter if the shift names that line.
fn Records.waits_for(self, shift: Size, line: Size) -> Bool {
  claim result == not @inboxes[line].accounts_for(shift, @ledger.shift_length)

  inbox = @inboxes[line]
  end = shift_end(shift, @ledger.shift_length)
  if inbox.watermark.time > end { return false }
  stop = inbox.schedule.stop_at(end) else return true

  // The schedule alone isn't enough, since the line's last report may never have arrived.
  stop.from > max(shift_start(shift, @ledger.shift_length), inbox.watermark.time)
}
