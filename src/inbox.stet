// What the aggregator has had from one line: which bales have arrived, and which watermark counts.
// It also has that line's maintenance schedule.
import ./bales { Span, Time }
import ./maintenance { Schedule }
import ./messages { Watermark }

pub type Inbox {
  pub readonly schedule: Schedule,
  // The number of the first bale that hasn't arrived.
  pub readonly first_gap: Size = 0,
  beyond_gap: Set<Size> = Set(),
  // The latest watermark that counts.
  pub readonly watermark: Watermark = Watermark { time: 0, bale_count: 0 },
  // The times of watermarks that are ahead of their bales, by bale count. If only the newest were
  // kept, a busy line on a slow network might never have one that counts.
  waiting: Map<Size, Time> = Map(),
}
  // A watermark counts only once all the bales that it covers have arrived.
  claim every number in 0..@watermark.bale_count { @has_arrived(number) }
  claim @watermark.bale_count <= @first_gap
  claim every number in @beyond_gap { number > @first_gap }
  claim every count, _ in @waiting { count > @first_gap }
  claim every method { (old self).is_kept_by(self) }

pub fn Inbox.new(take schedule: Schedule = Schedule.new()) -> Inbox { Inbox { schedule } }

pub fn Inbox.has_arrived(self, number: Size) -> Bool {
  number < @first_gap or @beyond_gap.has(number)
}

// Whether this watermark is the one that counts, or is waiting to.
pub spec fn Inbox.holds(self, watermark: Watermark) -> Bool {
  watermark == @watermark or @waiting.get(watermark.bale_count) == watermark.time
}

// Whether a watermark at least as late as this one counts, or is waiting for the same bales.
pub spec fn Inbox.remembers(self, watermark: Watermark) -> Bool {
  @watermark.time >= watermark.time
    or (@waiting.get(watermark.bale_count) is some(time) and time >= watermark.time)
}

// Whether the line can have no more bales to send for a shift. Either its watermark is past the
// end, or it was in maintenance at the end, and the shift can't lack a bale from before that stop.
pub spec fn Inbox.accounts_for(self, shift: Int, shift_length: Span) -> Bool {
  (start, end) = (shift * shift_length, (shift + 1) * shift_length)
  @watermark.time > end or any stop in @schedule.stops {
    stop.covers(end) and (stop.from <= start or stop.from <= @watermark.time)
  }
}

// Whether the watermark that counts is from `now`, or from a stop that's under way then.
pub spec fn Inbox.is_up_to_date(self, now: Int) -> Bool {
  @watermark.time >= now
    or any stop in @schedule.stops { stop.covers(now) and stop.from <= @watermark.time }
}

// No progress is undone: no bale or watermark is forgotten.
pub spec fn Inbox.is_kept_by(self, later: Inbox) -> Bool {
  later.watermark.time >= @watermark.time
    and later.first_gap >= @first_gap
    and identical(later.schedule, @schedule)
    and every watermark: Watermark {
      if @remembers(watermark) { later.remembers(watermark) }
    }
}

// Notes that a bale has arrived. Returns false if it had already.
pub fn Inbox.add_bale(edit self, number: Size) -> Bool {
  claim result == not (old self).has_arrived(number)
  claim every other: Size {
    @has_arrived(other) == (other == number or (old self).has_arrived(other))
  }

  claim every held: Watermark {
    if @holds(held) { (old self).holds(held) }
  }

  if @has_arrived(number) { return false }
  @beyond_gap.add(number)
  while @beyond_gap.has(@first_gap) {
    invariant every other in @beyond_gap { other >= @first_gap }

    _ = @beyond_gap.swap_remove(@first_gap)
    @first_gap += 1
    if @waiting.swap_remove(@first_gap) is some(time) and time > @watermark.time {
      @watermark = Watermark { time, bale_count: @first_gap }
    }
  }

  true
}

pub fn Inbox.add_watermark(edit self, watermark: Watermark) {
  claim @remembers(watermark)
  claim if watermark.bale_count <= @first_gap { @watermark.time >= watermark.time }
  claim every held: Watermark {
    if @holds(held) { held == watermark or (old self).holds(held) }
  }

  claim every number: Size { @has_arrived(number) == (old self).has_arrived(number) }

  if watermark.bale_count > @first_gap {
    edit time = @waiting.get_or_insert(watermark.bale_count, watermark.time)
    time = max(time, watermark.time)
  } else if watermark.time > @watermark.time {
    @watermark = watermark
  }
}

pub proof fn remembered_watermark_counts(inbox: Inbox, watermark: Watermark) {
  require inbox.remembers(watermark)
  require every number in 0..watermark.bale_count { inbox.has_arrived(number) }

  claim inbox.watermark.time >= watermark.time

  prove not inbox.has_arrived(inbox.first_gap)
}
