import ./helpers { calm, crash, cut, stop }

test "at one instant, outages begin and then end, and then stops do, each in the plan's order" {
  plan = Plan {
    ..calm,
    outages: [cut(:line(0), 0ms, 5ms), crash(:line(0), 0ms, 5ms), cut(:aggregator, 5ms, 9ms)],
    stops: [stop(2, 0ms, 5ms), stop(1, 5ms, 9ms), stop(0, 5ms, 9ms)],
  }

  expect changes(plan).filter(((time, _)) => time == 5).map(((_, change)) => change) == [
    :begin(:outage(:aggregator, :cut)),
    :end(:outage(:line(0), :cut)),
    :end(:outage(:line(0), :crash)),
    :begin(:stop(1)),
    :begin(:stop(0)),
    :end(:stop(2)),
  ]
}

test "stops that begin and end together have the turns of the first to begin and the last to end" {
  plan = Plan { ..calm, stops: [stop(0, 1ms, 5ms), stop(1, 1ms, 5ms), stop(0, 1ms, 5ms)] }
  expect changes(plan)
    == [(1, :begin(:stop(0))), (1, :begin(:stop(1))), (5, :end(:stop(1))), (5, :end(:stop(0)))]
}
