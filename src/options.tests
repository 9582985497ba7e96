import ./helpers { crash, cut, stop }

test "each option reaches its own part of the plan" {
  options = Options {
    seed: 2,
    lines: 3,
    shifts: 4,
    shift_length: 5s,
    bale_interval: 6s,
    silence_limit: 7s,
    loss: 8,
    repeat: 9,
    delay: 10,
    max_delay: 11s,
    random_crashes: 200,
    random_cuts: 300,
    max_outage: 12s,
    crash: [Window { node: :aggregator, from: 13s, until: 14s }],
    cut: [Window { node: :line(2), from: 15s, until: 16s }],
    maintenance: [LineWindow { line: 1, from: 18s, until: 19s }],
    timeline: false,
    as_of: 17s,
  }

  var plan = options.plan()
  random = plan.outages.split_off(2)
  expect plan == Plan {
    seed: 2,
    line_count: 3,
    shift_count: 4,
    shift_length: 5000,
    bale_interval: 6000,
    silence_limit: 7000,
    faults: Faults { loss: 8, repeat: 9, delay: 10, max_delay: 11_000 },
    outages: [crash(:aggregator, 13s, 14s), cut(:line(2), 15s, 16s)],
    stops: [stop(1, 18s, 19s)],
  }

  // Crashes and cuts are drawn apart.
  expect random[0].trouble != random[200].trouble and random[0].from != random[200].from

  // Random outages strike every node, begin during the work, and last up to the longest outage.
  trouble = each(Trouble.crash, Trouble.cut)
  outages = random.filter(outage => outage.trouble == trouble)
  expect outages.size == if trouble is :crash { 200 } else { 300 }
  expect Set.of(outages.map(outage => outage.node))
    == Set.of([Node.aggregator, :line(0), :line(1), :line(2)])
  expect outages.map(outage => outage.from).max() is some(latest) and 19_000 < latest < 20_000
  expect outages.map(outage => outage.until - outage.from).max() is some(longest)
    and 11_000 < longest <= 12_000
}

// Why a command line is refused, or none if it's accepted. Nothing is run.
fn refusal_of(command_line: Str) -> Text? {
  args = command_line.words().map(word => "{word}")
  options = cli.parse<Options>("baletally", args) catch e { return "{e}" }
  options.misfit()
}

test "an absurd size is refused, by the option's name" {
  (command_line, option) = each(
    ("--lines 4000000000", "--lines"),
    ("--random-crashes 4000000000", "--random-crashes"),
    ("--cut 1:0s-30000y", "--cut"),
    ("--shift-length 1s --crash 2:1s-60d", "--crash"),
  )

  expect refusal_of(command_line) is some(message) and message.contains(option)
}

fn expect_limit(option: Str, at_limit: Str, over_limit: Str) {
  expect refusal_of(at_limit) is none
  expect refusal_of(over_limit) is some(message) and message.contains(option)
}

test "each count may be a million, and no more" (excess: u32) {
  option = each("--lines", "--random-crashes", "--random-cuts")
  expect_limit(option, "{option} 1000000", "{option} {1_000_001 + Int(excess)}")
}

// The two limits cross at shifts of 315,360 ms.
type ShiftMilliseconds = Int where 1000 <= it <= 700_000

test "each time may be 10 years or a million shifts, whichever is less, and no more" (
  shift_length: ShiftMilliseconds,
  excess: u32,
) {
  limit = min(87_600 * 3_600_000, 1_000_000 * shift_length)
  for (option, prefix) in [
    ("--crash", "1:0s-1s --crash aggregator:1s-"),
    ("--cut", "1:0s-1s --cut 2:1s-"),
    ("--maintenance", "1:0s-1s --maintenance 2:1s-"),
    ("--max-delay", ""),
    ("--max-outage", ""),
  ] {
    start = "--shift-length {shift_length}ms {option} {prefix}"
    expect_limit(option, "{start}{limit}ms", "{start}{limit + 1 + excess}ms")
  }

  (start, count) = ("--shift-length {shift_length}ms --shifts", limit / shift_length)
  expect_limit("--shifts", "{start} {count}", "{start} {count + 1 + excess}")
}

test "one shift may last 10 years, and the times that don't lengthen a run have no such limit" {
  start = "--shifts 1 --shift-length"
  expect_limit("--shifts", "{start} 10y", "{start} {each("87600h1ms", "30000y")}")
  expect refusal_of("--bale-interval 30000y --silence-limit 30000y --as-of 30000y") is none
}
