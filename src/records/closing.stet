// Closing shifts, and deciding which lines each one names.
part of records

// Whether the oldest open shift is over, and every line is too long silent or has accounted for it.
pub spec fn Records.is_ready_to_close(self, silent_lines: [Size], now: Time) -> Bool {
  now > @ledger.next_end() and every line, inbox in @inboxes {
    silent_lines.has(line) or inbox.accounts_for(@ledger.closed.size, @ledger.shift_length)
  }
}

// Whether maintenance keeps a shift that closes `now` from naming a line, however long it has been
// silent. It only does if the total is sure to have all of that line's bales.
pub spec fn Records.excuses(self, shift: Int, line: Int, now: Time) -> Bool {
  inbox = @inboxes[line]
  inbox.accounts_for(shift, @ledger.shift_length)
    and (inbox.schedule.covers((shift + 1) * @ledger.shift_length) or inbox.schedule.covers(now))
}

// Closes every shift that's ready, oldest first. It's given the lines that have been silent too
// long.
pub fn Records.close_shifts(edit self, silent_lines: [Size], now: Time) {
  require every line in silent_lines { line < @inboxes.size }

  // Each shift that it closes is over, and names just the silent lines that aren't excused.
  claim every shift in (old @ledger.closed.size)..@ledger.closed.size {
    now > (shift + 1) * @ledger.shift_length and every line: Size {
      @ledger.closed[shift].named_lines.has(line)
        == (silent_lines.has(line) and not @excuses(shift, line, now))
    }
  }

  claim not @is_ready_to_close(silent_lines, now)
  claim identical(@inboxes, old @inboxes)
  claim @uptime == old @uptime and @last_heard == old @last_heard
  claim @latest_time == old @latest_time and identical(@final_times, old @final_times)
  claim @ledger.entered == old @ledger.entered and @ledger.corrections == old @ledger.corrections

  while @can_close_next(silent_lines, now) {
    decreases now - @ledger.closed.size

    shift = @ledger.closed.size
    @ledger.close_next(silent_lines.filter(line => not @is_excused(shift, line, now)))
  }
}

// The shift has to be over, or else those of the future would all close once every line was silent.
fn Records.can_close_next(self, silent_lines: [Size], now: Time) -> Bool {
  claim result == @is_ready_to_close(silent_lines, now)

  shift = @ledger.closed.size
  if now <= shift_end(shift, @ledger.shift_length) { return false }
  silent = Set.of(silent_lines)
  for line in 0..@inboxes.size {
    if not silent.has(line) and @waits_for(shift, line) { return false }
  }

  true
}

fn Records.is_excused(self, shift: Size, line: Size, now: Time) -> Bool {
  claim result == @excuses(shift, line, now)

  end = shift_end(shift, @ledger.shift_length)
  (@is_in_maintenance(line, end) or @is_in_maintenance(line, now)) and not @waits_for(shift, line)
}
