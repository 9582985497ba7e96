// The command line, and the plan that it asks for.
import cli
import system
import time
import ./maintenance { Stop }
import ./network { Faults, Percent }
import ./outages { Node, Outage, Trouble }
import ./plan { Count, Plan, PlannedStop }

// These limits keep a slip of the keyboard from exhausting memory, or seeming to hang.
const max_count = 1_000_000  // of lines, of random crashes, and of random cuts

// A time that lengthens a run has to be within both of these.
const max_years = 10
const max_shift_lengths = 1_000_000

const year = 365 * 24h

type LineCount = Int where 1 <= it <= max_count
type OutageCount = Int where 0 <= it <= max_count
type Length = Duration where it >= 1s, "must be at least 1s"
type Elapsed = Duration where it >= 0s, "must be at least 0s"

// Simulates a recycling plant's sorting lines and their aggregator on a faulty network, and prints
// each shift's totals and corrections.
pub data Options {
  seed: Int = 1,                    // decides the bales and the faults
  lines: LineCount = 4,             // how many sorting lines there are
  shifts: Count = 3,                // how many shifts they work
  shift_length: Length = 8h,        // how long each shift lasts
  bale_interval: Length = 15m,      // the average time between a line's bales
  silence_limit: Length = 5m,       // a line that's silent for longer is declared missing
  loss: Percent = 20,               // the percentage of messages that are lost
  repeat: Percent = 10,             // the percentage that arrive twice
  delay: Percent = 10,              // the percentage that are delayed
  max_delay: Length = 10m,          // the longest delay
  random_crashes: OutageCount = 4,  // how many crashes strike at random
  random_cuts: OutageCount = 8,     // how many times a node is cut off at random
  max_outage: Length = 3h,          // the longest random crash or cut
  crash: List<Window>,              // also crash a node, as in 2:7h-9h or aggregator:7h-9h
  cut: List<Window>,                // also cut a node off from the network, in the same form
  // switch a line off as planned, as in 2:10h-50h. Until its last report arrives, a shift that
  // began before FROM can still wait for it. After that, none that ends during the stop does
  maintenance: List<LineWindow>,
  timeline: Bool,   // first print each outage, closing and correction as it happened
  as_of: Elapsed?,  // print the books as the aggregator had them at this time
}

pub Options is cli.Cli {
  crash as "--crash NODE:FROM-UNTIL",
  cut as "--cut NODE:FROM-UNTIL",
  maintenance as "--maintenance LINE:FROM-UNTIL"
}

// Reads the command line. It fails if an option is bad, whether by itself or beside the others.
pub fn read_options() -> Options {
  options = cli.read<Options>("baletally")
  if options.misfit() is some(message) {
    fail cli.invalid("baletally", system.unquoted_line(message))
  }

  options
}

// Says why the options don't fit together, or returns none if they do.
pub fn Options.misfit(self) -> Text? { @time_over_limits() else @unknown_line() }

fn Options.time_over_limits(self) -> Text? {
  (years, shift_lengths) = ("{max_years}y", "{max_shift_lengths.with_commas()} shift lengths")
  limit = min(year * max_years, @shift_length * max_shift_lengths)
  if @shift_length * @shifts > limit {
    return "--shifts must last at most {years} in all, and at most {shift_lengths}"
  }

  for (option, length) in [("--max-delay", @max_delay), ("--max-outage", @max_outage)] {
    if length > limit {
      return "{option} must be at most {years}, and at most {shift_lengths}"
    }
  }

  for (option, windows) in @windows_by_option() {
    if windows.any(window => window.until > limit) {
      return "{option} must end within {years}, and within {shift_lengths}"
    }
  }

  none
}

fn Options.unknown_line(self) -> Text? {
  for (option, windows) in @windows_by_option() {
    if windows.any(window => window.node is :line(id) and id >= @lines) {
      return "{option} names a line that the plant doesn't have"
    }
  }

  none
}

fn Options.windows_by_option(self) -> List<(Text, List<Window>)> {
  [("--crash", @crash), ("--cut", @cut), ("--maintenance", @maintenance.map(it => it.window()))]
}

// Outages that begin or end at the same instant do so in the order that they're listed here: those
// of --crash and then of --cut, each as it was given, and then the random crashes and cuts.
pub fn Options.plan(self) -> Plan {
  require @misfit() is none

  var plan = Plan {
    seed: @seed,
    line_count: u32(@lines),
    shift_count: @shifts,
    shift_length: @shift_length.ms(),
    bale_interval: @bale_interval.ms(),
    silence_limit: @silence_limit.ms(),
    faults: Faults { loss: @loss, repeat: @repeat, delay: @delay, max_delay: @max_delay.ms() },
    outages: @crash.map(window => window.outage(:crash)) + @cut.map(window => window.outage(:cut)),
    stops: @maintenance.map(window => window.planned_stop()),
  }

  plan.add_random_outages(:crash, u32(@random_crashes), @max_outage.ms())
  plan.add_random_outages(:cut, u32(@random_cuts), @max_outage.ms())
  plan
}

// A node and a stretch of time, written as NODE:FROM-UNTIL.
pub data Window { node: Node, from: Duration, until: Duration } where is_in_order(from, until)

pub Window is Shown {
  fn text(self) -> Text {
    name = if @node is :line(id) { "{id + 1}" } else { "aggregator" }
    "{name}:{time.format_duration(@from)}-{time.format_duration(@until)}"
  }
}

pub Window is FromText {
  misfit = "must be a node, a start and a later end, as in 2:7h-9h or aggregator:0s-5m"

  fn read(text: Str) -> Window? {
    (name, some(times)) = text.cut(':') else return none
    (start, some(end)) = times.cut('-') else return none
    from = try time.parse_duration(start)
    until = try time.parse_duration(end)
    if not is_in_order(from, until) { return none }
    Window { node: try parse_node(name), from, until }
  }
}

// The same, written as LINE:FROM-UNTIL, where the node can't be the aggregator.
pub data LineWindow { line: Size, from: Duration, until: Duration } where is_in_order(from, until)

pub LineWindow is Shown {
  fn text(self) -> Text { "{@window()}" }
}

pub LineWindow is FromText {
  misfit = "must be a line, a start and a later end, as in 2:10h-50h"

  fn read(text: Str) -> LineWindow? {
    window = try Window.read(text)
    :line(line) = window.node else return none
    LineWindow { line, from: window.from, until: window.until }
  }
}

fn Window.outage(self, trouble: Trouble) -> Outage {
  Outage { node: @node, trouble, from: @from.ms(), until: @until.ms() }
}

fn LineWindow.window(self) -> Window { Window { node: :line(@line), from: @from, until: @until } }

fn LineWindow.planned_stop(self) -> PlannedStop {
  PlannedStop { line: @line, stop: Stop { from: @from.ms(), until: @until.ms() } }
}

// The simulation's clock counts whole milliseconds.
fn is_in_order(from: Duration, until: Duration) -> Bool { from >= 0s and from.ms() < until.ms() }

fn parse_node(name: Str) -> Node? {
  if name == "aggregator" { return :aggregator }
  number = try name.to_int()
  if number < 1 { return none }
  :line(try Size.of(number - 1))
}

expect Window.read("2:7h-9h30m") == Window { node: :line(1), from: 7h, until: 570m }
expect Window.read("aggregator:0s-5m") == Window { node: :aggregator, from: 0s, until: 5m }

expect Window.read(each("", "2", "2:7h", "0:1h-2h", "x:1h-2h", "1:2h-2h", "1:1us-2us", "1:-1h-2h"))
  is none

test "a window reads back from its text" (window: Window) {
  expect Window.read("{window}") == window
}
