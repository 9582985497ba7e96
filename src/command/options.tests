// The options that the command refuses, in its own words, and its help.
import server/scenarios { CommandResult }
import /src/main { run_tool }

with scenarios

fn refusal(message: Str) -> CommandResult {
  CommandResult { exit_code: 2, stderr: "baletally: {message} (see --help)\n" }
}

test "options that make no sense are refused" {
  expect run_tool("--lines 0") == refusal("--lines must be 1 to 1000000")
  expect run_tool("--loss 101") == refusal("--loss must be 0 to 100")
  expect run_tool("--shift-length 0s") == refusal("--shift-length: must be at least 1s")
  expect run_tool("--cut 5:1h-2h") == refusal("--cut names a line that the plant doesn't have")
  expect run_tool("--lines 1 --crash 2:1h-2h")
    == refusal("--crash names a line that the plant doesn't have")
  expect run_tool("--cut 2:2h-1h")
    == refusal("--cut must be a node, a start and a later end, as in 2:7h-9h or aggregator:0s-5m")
}

test "sizes over the limits are refused" {
  expect run_tool("--lines 1000001") == refusal("--lines must be 1 to 1000000")
  expect run_tool("--cut 1:0s-87600h1s")
    == refusal("--cut must end within 10y, and within 1,000,000 shift lengths")
  expect run_tool("--shift-length 1s --crash 2:1s-1000001s")
    == refusal("--crash must end within 10y, and within 1,000,000 shift lengths")
  expect run_tool("--shifts 10951")
    == refusal("--shifts must last at most 10y in all, and at most 1,000,000 shift lengths")
  expect run_tool("--shifts 4000000000 --shift-length 1000h")
    == refusal("--shifts must last at most 10y in all, and at most 1,000,000 shift lengths")
}

test "of several options that don't fit the rest, the refusal is of the first in this order" {
  misfits = [
    (
      "--shifts 10951",
      "--shifts must last at most 10y in all, and at most 1,000,000 shift lengths",
    ),
    ("--max-delay 11y", "--max-delay must be at most 10y, and at most 1,000,000 shift lengths"),
    ("--max-outage 11y", "--max-outage must be at most 10y, and at most 1,000,000 shift lengths"),
    ("--crash 1:0s-11y", "--crash must end within 10y, and within 1,000,000 shift lengths"),
    ("--cut 1:0s-11y", "--cut must end within 10y, and within 1,000,000 shift lengths"),
    (
      "--maintenance 1:0s-11y",
      "--maintenance must end within 10y, and within 1,000,000 shift lengths",
    ),
    ("--crash 5:0s-1s", "--crash names a line that the plant doesn't have"),
    ("--cut 5:0s-1s", "--cut names a line that the plant doesn't have"),
    ("--maintenance 5:0s-1s", "--maintenance names a line that the plant doesn't have"),
  ]

  for at, (_, message) in misfits {
    options = misfits[at..].reversed().map(((option, _)) => option).join(" ")
    expect run_tool(options) == refusal(message)
  }
}

test "a time for the books that makes no sense is refused" {
  expect run_tool("--as-of {each("soon", "90", "37000y", "-1h", "-1ns")}")
    == refusal("--as-of has to be a length of time, such as 250ms, 30s or 1h30m")
}

test "maintenance of the aggregator, or of a line that isn't there, is refused" {
  expect run_tool("--maintenance {each("aggregator:1h-2h", "2:2h-1h", "0:1h-2h", "2")}")
    == refusal("--maintenance must be a line, a start and a later end, as in 2:10h-50h")
  expect run_tool("--lines 2 --maintenance 3:1h-2h")
    == refusal("--maintenance names a line that the plant doesn't have")
}

test "the help describes maintenance, with its limit" {
  help = run_tool("--help").stdout
  expect help.contains("--maintenance LINE:FROM-UNTIL  switch a line off")
  expect help.contains("Until its last report arrives")
}
