// The rules of a sorting line's node. Each method is one step: whoever runs the node saves its
// `journal` after the step, and only then sends the report that the step returned.
//
// During a stop, a line sends its last report in place of regular ones. That has its whole backlog,
// so any one copy is enough. Once it has a receipt for that report, it has signed off, and sends
// nothing more until the stop ends.
import ./bales { Bale, Kilograms, Material, Time }
import ./maintenance { Schedule, Stop }
import ./messages { Receipt, Report, Watermark }

// How often a line reports, in milliseconds, whether or not it has anything to send again.
pub const report_interval = 30_000

// The most bales in a regular report, so that reports stay small after a long outage.
pub const batch_size = 32

// All that a line keeps through a crash.
pub type Journal {
  pub readonly line: Size,
  pub readonly schedule: Schedule,
  // The latest time that the line has used. It never goes back, even if the machine's clock does,
  // since a bale stamped before a watermark that was already sent would break that promise.
  pub readonly clock: Time = 0,
  pub readonly confirmed_count: Size = 0,
  // The latest watermark time that a receipt has given.
  pub readonly confirmed_time: Time? = none,
  pub readonly unconfirmed: Deque<Bale> = Deque(),
  // The last report of its latest stop, until it weighs again. The repeats share it, so that they
  // take no longer for a long backlog.
  last_report: Frozen<Report>? = none,
  pub readonly weighed: ProofOnly<List<Bale>> = proof_only([]),
}
  // A line holds on to every bale until it has a receipt for it.
  claim @confirmed_count + @unconfirmed.size == @weighed.size
  claim every at, bale in @unconfirmed { bale == @weighed[@confirmed_count + at] }
  claim every number, bale in @weighed { bale.line == @line and bale.number == number }
  // A line weighs no bale while it's in maintenance.
  claim every bale in @weighed { not @schedule.covers(bale.weighed_at) }
  claim if @last_report is some(report) {
    @bears_out(report.value) and carries_whole_backlog(report.value, self)
  }

pub fn Journal.new(line: Size, take schedule: Schedule = Schedule.new()) -> Journal {
  Journal { line, schedule }
}

pub spec fn Journal.has_weighed(self, bale: Bale) -> Bool {
  bale.number < @weighed.size and @weighed[bale.number] == bale
}

// The promise is true of the bales so far, and the clock is too far on for a new one to break it.
pub spec fn Journal.keeps_promise(self, watermark: Watermark) -> Bool {
  watermark.time <= @clock and every number, bale in @weighed {
    if bale.weighed_at < watermark.time { number < watermark.bale_count }
  }
}

pub spec fn Journal.bears_out(self, report: Report) -> Bool {
  report.line == @line
    and @keeps_promise(report.watermark)
    and every bale in report.bales { @has_weighed(bale) }
}

// The report has every bale that its watermark covers, apart from those that have a receipt. So its
// watermark counts as soon as it arrives.
pub spec fn carries_all_it_covers(report: Report, journal: Journal) -> Bool {
  report.watermark.bale_count <= journal.weighed.size
    and every number in journal.confirmed_count..report.watermark.bale_count {
      report.bales.has(journal.weighed[number])
    }
}

// The same, and its watermark covers every bale that the line has weighed.
pub spec fn carries_whole_backlog(report: Report, journal: Journal) -> Bool {
  carries_all_it_covers(report, journal) and report.watermark.bale_count == journal.weighed.size
}

fn Journal.bale_count(self) -> Size { @confirmed_count + @unconfirmed.size }

fn Journal.report(self, take bales: List<Bale>) -> Report {
  Report { line: @line, bales, watermark: Watermark { time: @clock, bale_count: @bale_count() } }
}

// A report of the oldest bales that have no receipt.
fn Journal.backlog_report(self, max_count: Size) -> Frozen<Report> {
  Frozen.of(@report(List.filled_by(min(@unconfirmed.size, max_count), at => @unconfirmed[at])))
}

// Returns the stop's last report, which it makes and saves the first time.
fn Journal.last_report_for(edit self, stop: Stop) -> Frozen<Report> {
  if @last_report is some(saved) and saved.watermark.time >= stop.from { return saved }
  report = @backlog_report(@unconfirmed.size)

  // This says where the report has each bale.
  prove every number in @confirmed_count..@weighed.size {
    report.bales[number - @confirmed_count] == @weighed[number]
  }

  @last_report = report
  report
}

// The stop that the line is in. A clock that's set back doesn't return it to one that's over.
pub fn Journal.current_stop(self, now: Time) -> Stop? {
  stop = try @schedule.stop_at(now)
  if @clock < stop.until { stop } else { none }
}

// Whether the line is in a stop, and has a receipt for its last report.
pub fn Journal.has_signed_off(self, now: Time) -> Bool {
  stop = @current_stop(now) else return false
  @unconfirmed.is_empty() and @confirmed_time is some(time) and time >= stop.from
}

pub type Line { pub readonly journal: Journal, pub readonly next_report_at: Time }
  // A bale that has been weighed stays as it is, and a promise stays kept.
  claim every method {
    @journal.line == old @journal.line
      and identical(@journal.schedule, old @journal.schedule)
      and (old @journal.weighed).is_prefix_of(@journal.weighed)
      and every watermark: Watermark {
        if (old @journal).keeps_promise(watermark) { @journal.keeps_promise(watermark) }
      }
  }

// Starts a line, for the first time or after a crash. Its first report is due at once.
pub fn Line.start(take journal: Journal, now: Time) -> Line {
  claim identical(result.journal, old journal) and result.next_report_at == now

  Line { journal, next_report_at: now }
}

// A new start, which keeps nothing but the journal: after a crash, or as a stop begins or ends.
pub fn Line.restart(edit self, now: Time) {
  claim identical(self, Line.start(old @journal, now))

  // It takes no longer for a long backlog, since nothing is copied.
  claim never allocates

  @next_report_at = now
}

// Whether a bale that's weighed now would be stamped outside the line's maintenance.
pub fn Line.can_weigh(self, now: Time) -> Bool {
  @journal.schedule.stop_at(max(@journal.clock, now)) is none
}

// Records a new bale, and returns the report that sends it for the first time.
pub fn Line.weigh(edit self, material: Material, kilograms: Kilograms, now: Time) -> Report {
  require @can_weigh(now)
  claim @journal.bears_out(result)
  claim result.bales.size == 1 and @journal.weighed == old @journal.weighed + result.bales
  claim every bale in result.bales {
    bale.material == material
      and bale.kilograms == kilograms
      and bale.weighed_at == max(now, old @journal.clock)
  }

  claim @journal.confirmed_count == old @journal.confirmed_count
  claim @journal.confirmed_time == old @journal.confirmed_time

  // A busy line never puts off its retries.
  claim @next_report_at == old @next_report_at

  @journal.clock = max(@journal.clock, now)
  bale = Bale {
    line: @journal.line,
    number: @journal.bale_count(),
    material,
    kilograms,
    weighed_at: @journal.clock,
  }

  @journal.last_report = none
  @journal.unconfirmed.push_back(bale)
  @journal.weighed = proof_only(@journal.weighed + [bale])
  @journal.report([bale])
}

// A report that's further off than the interval is due too, since the clock has been set back.
fn Line.is_report_due(self, now: Time) -> Bool {
  not (0 < @next_report_at - now <= report_interval)
}

// If a report is due, returns it. A regular one has a fresh watermark, and the oldest bales that
// have no receipt.
pub fn Line.tick(edit self, now: Time) -> Frozen<Report>? {
  // Whatever its clock has done, a line is never more than one interval from its next report, until
  // it has signed off.
  claim now < @next_report_at <= now + report_interval
  claim if now < old @next_report_at <= now + report_interval {
    result is none and @next_report_at == old @next_report_at
  } else {
    (result is none) == (old @journal).has_signed_off(now)
      and @next_report_at == now + report_interval
  }

  claim if result is some(report) {
    @journal.bears_out(report.value)
      and if (old @journal).current_stop(now) is some(stop) {
        report.watermark.time >= stop.from and carries_whole_backlog(report.value, @journal)
      } else {
        report.watermark.time >= now
          and report.watermark.bale_count == @journal.confirmed_count + @journal.unconfirmed.size
          and report.bales == @journal.unconfirmed.items().first_items(batch_size)
      }
  }

  claim @journal.weighed == old @journal.weighed
  claim @journal.confirmed_count == old @journal.confirmed_count
  claim @journal.confirmed_time == old @journal.confirmed_time

  if not @is_report_due(now) { return none }
  @next_report_at = now + report_interval
  @journal.clock = max(@journal.clock, now)
  match @journal.current_stop(now) {
    none => @journal.backlog_report(batch_size)
    some(_) if @journal.has_signed_off(now) => none
    some(stop) => @journal.last_report_for(stop)
  }
}

// Forgets the bales that a receipt covers, and notes its watermark. If it's for the last report,
// the line has signed off, and the repeats end. An old or repeated receipt changes nothing.
pub fn Line.receive(edit self, receipt: Receipt) {
  require receipt.line == @journal.line and receipt.bale_count <= @journal.bale_count()
  claim @journal.confirmed_count == max(old @journal.confirmed_count, receipt.bale_count)
  claim @journal.confirmed_time == max((old @journal.confirmed_time) else 0, receipt.watermark_time)
  claim @journal.weighed == old @journal.weighed and @next_report_at == old @next_report_at

  @journal.confirmed_time = max(@journal.confirmed_time else 0, receipt.watermark_time)
  while @journal.confirmed_count < receipt.bale_count {
    @journal.unconfirmed.pop_front()
    @journal.confirmed_count += 1
  }
}
