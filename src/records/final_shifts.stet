// Making closed shifts final.
part of records

// A final shift stays so, with its time.
pub spec fn Records.finals_are_kept_by(self, later: Records) -> Bool {
  every shift, time in @final_times { later.final_times.get(shift) == time }
}

// Whether a shift that isn't final is closed, and waits for no line.
pub spec fn Records.is_ready_to_finalize(self, shift: Size) -> Bool {
  shift < @ledger.closed.size
    and not @final_times.has(shift)
    and every inbox in @inboxes { inbox.accounts_for(shift, @ledger.shift_length) }
}

// Every shift that can be final is.
pub spec fn Records.is_finalized(self) -> Bool {
  every shift: Size { not @is_ready_to_finalize(shift) }
}

// The same, of just the shifts that touch a stretch of time.
pub spec fn Records.is_finalized_between(self, earlier: Time, later: Time) -> Bool {
  every shift: Size {
    if earlier <= (shift + 1) * @ledger.shift_length and shift * @ledger.shift_length <= later {
      not @is_ready_to_finalize(shift)
    }
  }
}

// The final shifts that weren't so in the earlier records became so `now`. None is left waiting,
// unless one was then.
pub spec fn Records.is_finalized_at(self, now: Time, since: Records) -> Bool {
  (@is_finalized() or not since.is_finalized())
    and every shift, time in @final_times { since.final_times.has(shift) or time == now }
}

// Makes each of the shifts in `from..until` final that waits for no line, oldest first.
pub fn Records.finalize_shifts(edit self, from: Size, until: Size, now: Time) {
  require until <= @ledger.closed.size
  claim every shift in from..until { not @is_ready_to_finalize(shift) }
  claim every shift, time in @final_times { (old @final_times).has(shift) or time == now }
  claim identical(@ledger, old @ledger) and identical(@inboxes, old @inboxes)
  claim @uptime == old @uptime and @last_heard == old @last_heard
  claim @latest_time == old @latest_time

  for shift in from..until {
    if not @final_times.has(shift) { @finalize(shift, now) }
  }
}

// The same, for the closed shifts that a watermark touches as it goes from one time to another. No
// other can have stopped waiting for its line, so a report doesn't cost a look at every shift.
pub fn Records.finalize_between(edit self, earlier: Time, later: Time, now: Time) {
  claim @is_finalized_between(earlier, later)
  claim every shift, time in @final_times { (old @final_times).has(shift) or time == now }
  claim identical(@ledger, old @ledger) and identical(@inboxes, old @inboxes)
  claim @uptime == old @uptime and @last_heard == old @last_heard
  claim @latest_time == old @latest_time

  first = shift_at(max(earlier - 1, 0), @ledger.shift_length)
  if first >= @ledger.closed.size { return }
  last = min(shift_at(later, @ledger.shift_length), @ledger.closed.size - 1)
  @finalize_shifts(first, last + 1, now)
}

// After one line's report, it's enough to look at the shifts that its watermark has touched.
pub proof fn no_other_shift_is_ready(before: Records, after: Records, line: Size) {
  require line < before.inboxes.size == after.inboxes.size
  require before.inboxes[line].is_kept_by(after.inboxes[line])
  require every other, inbox in after.inboxes {
    other == line or identical(inbox, before.inboxes[other])
  }

  require after.ledger.closed.size == before.ledger.closed.size
  require after.ledger.shift_length == before.ledger.shift_length
  require before.finals_are_kept_by(after)
  require after.is_finalized_between(
    before.inboxes[line].watermark.time,
    after.inboxes[line].watermark.time,
  )

  claim if before.is_finalized() { after.is_finalized() }
}

fn Records.finalize(edit self, shift: Size, now: Time) {
  require shift < @ledger.closed.size and not @final_times.has(shift)

  for line in (@first_awaited.get(shift) else 0)..@inboxes.size {
    if @waits_for(shift, line) {
      @first_awaited[shift] = line
      return
    }
  }

  @first_awaited.swap_remove(shift)
  @final_times[shift] = now
}

// The lines that a closed shift still waits for, in order.
pub fn Records.awaited_lines(self, shift: Size) -> List<Size> {
  claim every line: Size {
    result.has(line)
      == (line < @inboxes.size and not @inboxes[line].accounts_for(shift, @ledger.shift_length))
  }

  var awaited = List<Size>()
  for line in 0..@inboxes.size {
    if @waits_for(shift, line) { awaited.push(line) }
  }

  awaited
}
