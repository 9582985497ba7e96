import ./bales { Time }
import ./maintenance { Schedule, Stop }
import ./network { Faults }
import ./outages { Node, Outage }
import ./plan { Plan, PlannedStop }
import ./timetable { Interruption }

pub const minute = 60_000

pub fn no_stops(line_count: Size) -> List<Schedule> { List.filled(line_count, Schedule.new()) }

pub fn crash(node: Node, from: Duration, until: Duration) -> Outage {
  Outage { node, trouble: :crash, from: from.ms(), until: until.ms() }
}

pub fn cut(node: Node, from: Duration, until: Duration) -> Outage {
  Outage { ..crash(node, from, until), trouble: :cut }
}

pub fn stop(line: Size, from: Duration, until: Duration) -> PlannedStop {
  PlannedStop { line, stop: Stop { from: from.ms(), until: until.ms() } }
}

// Three lines work three shifts of 20 minutes, and nothing goes wrong.
pub const calm = Plan {
  seed: 1,
  line_count: 3,
  shift_count: 3,
  shift_length: 20 * minute,
  bale_interval: minute,
  silence_limit: 2 * minute,
  faults: Faults { loss: 0, repeat: 0, delay: 0, max_delay: 1 },
}

// No bale is weighed.
pub const idle = Plan { ..calm, bale_interval: 1_000_000 * minute }

// The silence limit is short enough for lost messages alone to make lines go missing.
pub const stormy = Plan {
  ..calm,
  silence_limit: 40_000,
  faults: Faults { loss: 60, repeat: 30, delay: 50, max_delay: 10 * minute },
}

// A slow model, which merges nothing and goes by the plan's own lists.
pub fn is_under_way(plan: Plan, interruption: Interruption, time: Time) -> Bool {
  match interruption {
    :outage(node, trouble) => plan.outages.any(
      it => it.node == node and it.trouble == trouble and it.from <= time < it.until
    )
    :stop(line) => plan.stops.any(it => it.line == line and it.stop.from <= time < it.stop.until)
  }
}
