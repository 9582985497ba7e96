// What happens as a line's stop begins and ends. The line knows its own schedule, so all that it
// needs is a restart, which makes it report at once. If it's down, the crash's end will do that.
part of simulation

fn Simulation.begin_stop(edit self, id: Size) {
  @history.add(:began(:stop(id)), @now)
  if not @is_down(:line(id)) { @restart(:line(id)) }
}

fn Simulation.end_stop(edit self, id: Size) {
  @history.add(:ended(:stop(id)), @now)
  if not @is_down(:line(id)) { @restart(:line(id)) }
}

fn Simulation.end_crash_in_stop(edit self, id: Size, stop: Stop) {
  if stop.until == @now {
    // The stop's end is about to restart the line, and once is enough.
    @history.add(:ended(:outage(:line(id), :crash)), @now)
  } else {
    @history.add(:restarted_in_stop(id), @now)
    @restart(:line(id))
  }
}
