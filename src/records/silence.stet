// Timing how long each line has been silent.
part of records

// How long the aggregator has listened without hearing from a line, since its latest stop ended.
pub spec fn Records.silence(self, line: Int) -> Int { @uptime - @last_heard[line] }

// The same, once it has listened for `elapsed` more, up to `now`. If a stop has ended meanwhile, or
// did while the aggregator was down, only the part after that is silence.
pub spec fn Records.silence_after(self, line: Int, elapsed: Int, now: Time) -> Int {
  end = @inboxes[line].schedule.latest_end(now)
  if end > @latest_time { min(elapsed, now - end) } else { @silence(line) + elapsed }
}

// Notes that the aggregator has been up for `elapsed` more, and that its clock now reads `now`.
pub fn Records.add_uptime(edit self, elapsed: Time, now: Time) {
  claim every line in 0..@inboxes.size {
    @silence(line) == (old self).silence_after(line, elapsed, now)
  }

  claim @latest_time == max(old @latest_time, now)

  @uptime += elapsed
  if now <= @latest_time { return }
  if now >= @next_stop_end {
    var next_stop_end: Time = Int.max_value()
    for line, inbox in @inboxes {
      end = inbox.schedule.latest_end(now)
      if end > @latest_time { @last_heard[line] = @uptime - min(elapsed, now - end) }
      if inbox.schedule.next_end(now) is some(next) { next_stop_end = min(next_stop_end, next) }
    }

    @next_stop_end = next_stop_end
  }

  @latest_time = now
}
