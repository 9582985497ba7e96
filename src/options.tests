test "each option reaches its own part of the plan" {
  options = Options {
    seed: 2,
    lines: 3,
    shifts: 4,
    shift_length: 5s,
    bale_interval: 6s,
    silence_limit: 7s,
    loss: 8,
    repeat: 9,
    delay: 10,
    max_delay: 11s,
    random_crashes: 200,
    random_cuts: 300,
    max_outage: 12s,
    crash: [Window { node: :aggregator, from: 13s, until: 14s }],
    cut: [Window { node: :line(2), from: 15s, until: 16s }],
    maintenance: [LineWindow { window: Window { node: :line(1), from: 18s, until: 19s } }],
    timeline: false,
    as_of: 17s,
  }

  var plan = options.plan()
  random = plan.outages.split_off(3)
  expect plan == Plan {
    seed: 2,
    line_count: 3,
    shift_count: 4,
    shift_length: 5000,
    bale_interval: 6000,
    silence_limit: 7000,
    faults: Faults { loss: 8, repeat: 9, delay: 10, max_delay: 11_000 },
    outages: [
      Outage { node: :aggregator, trouble: :crash, from: 13_000, until: 14_000 },
      Outage { node: :line(2), trouble: :cut, from: 15_000, until: 16_000 },
      Outage { node: :line(1), trouble: :maintenance, from: 18_000, until: 19_000 },
    ],
  }

  // Crashes and cuts are drawn apart.
  expect random[0].trouble != random[200].trouble and random[0].from != random[200].from

  // Random outages strike every node, begin during the work, and last up to the longest outage.
  trouble = each(Trouble.crash, Trouble.cut)
  outages = random.filter(outage => outage.trouble == trouble)
  expect outages.size == if trouble is :crash { 200 } else { 300 }
  expect Set.of(outages.map(outage => outage.node))
    == Set.of([Node.aggregator, :line(0), :line(1), :line(2)])
  expect outages.map(outage => outage.from).max() is some(latest) and 19_000 < latest < 20_000
  expect outages.map(outage => outage.until - outage.from).max() is some(longest)
    and 11_000 < longest <= 12_000
}

// Why a command line is refused, or none if it's accepted. Nothing is run.
fn refusal_of(command_line: Str) -> Text? {
  args = command_line.words().map(word => "{word}")
  _ = cli.parse<Options>("baletally", args) catch e { return "{e}" }
  none
}

test "an absurd size is refused, by the option's name" {
  (command_line, option) = each(
    ("--lines 4000000000", "--lines"),
    ("--random-crashes 4000000000", "--random-crashes"),
    ("--cut 1:0s-30000y", "--cut"),
    ("--shift-length 1s --crash 2:1s-60d", "--crash"),
  )

  expect refusal_of(command_line) is some(message) and message.contains(option)
}
