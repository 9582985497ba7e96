fn stop(from: Time, until: Time) -> Stop { Stop { from, until } }

test "stops that overlap or touch are one stop, in whatever order they're given" {
  expect Schedule.of([stop(81, 90), stop(50, 70), stop(30, 50), stop(65, 80), stop(35, 40)]).stops
    == [stop(30, 80), stop(81, 90)]
}

test "a stop has its start, but not its end" {
  schedule = Schedule.of([stop(30, 50)])
  expect [29, 30, 49, 50].map(time => schedule.stop_at(time) is not none)
    == [false, true, true, false]
}

type Length = Int where 1 <= it <= 40

test "the stop at a time is the whole stretch around it for which one was planned" (
  times: List<(u8, Length)>,
  time: u8,
) {
  planned = times.map(((from, length)) => stop(from, Int(from) + length))
  var off = Set<Int>()
  for given in planned {
    for at in given.from..given.until { off.add(at) }
  }

  var from = Int(time), until = Int(time)
  while off.has(from - 1) { from -= 1 }
  while off.has(until) { until += 1 }
  expect Schedule.of(planned).stop_at(time) == if off.has(time) { stop(from, until) } else { none }
}
