fn network(loss: Percent, repeat: Percent, delay: Percent) -> Network {
  Network.new(Faults { loss, repeat, delay, max_delay: 9000 }, 1000, random.new(1))
}

test "messages are lost, repeated and delayed about as often as was asked" {
  var lossy = network(loss: 20, repeat: 50, delay: 10)
  arrivals = List.filled_by(10_000, _ => lossy.send(0))
  traffic = lossy.traffic
  expect traffic.sent == 10_000
  expect traffic.lost == arrivals.count(times => times.is_empty())
  expect traffic.repeated == arrivals.count(times => times.size == 2)
  expect 1850 < traffic.lost < 2150 and 3850 < traffic.repeated < 4150
  expect 1100 < traffic.delayed < 1300
  expect lossy.settles_at == arrivals.flat_map(times => times).max()
  expect 8000 < lossy.settles_at <= 9000 + max_latency
}

test "once it has recovered, each message arrives once and on time" {
  var broken = network(loss: 100, repeat: 100, delay: 100)
  expect broken.send(999).is_empty()
  for _ in 0..100 {
    expect broken.send(1000) is [arrival] and 1000 < arrival <= 1050
  }
}
