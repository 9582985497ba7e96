// What a run is to simulate. The same plan always gives the same run.
import random
import ./bales { Span, Time }
import ./maintenance { Schedule, Stop }
import ./network { Faults }
import ./outages { Outage, Trouble }

pub type Count = u32 where it >= 1

pub data PlannedStop { line: Size, stop: Stop }

pub data Plan {
  seed: Int,
  line_count: Count,
  shift_count: Count,
  shift_length: Span,
  // The average time between one line's bales.
  bale_interval: Span,
  silence_limit: Span,
  faults: Faults,
  // These may overlap. Their order matters only within an instant, as timetable.stet says.
  outages: List<Outage> = [],
  stops: List<PlannedStop> = [],
}

// Each source of chance has its own numbers, so that a change to the faults leaves the bales alone.
pub type Chance = bales | network | crashes | cuts

pub fn Plan.rng(self, chance: Chance) -> random.Rng { random.stream(@seed, Int(chance)) }

// When the last shift ends, and the lines stop pressing bales.
pub fn Plan.work_ends_at(self) -> Time { Int(@shift_count) * @shift_length }

// The aggregator goes on closing shifts after the work, while the network recovers. Those are
// empty, and neither the timeline nor the books show them.
pub fn Plan.is_worked(self, shift: Int) -> Bool { shift < @shift_count }

// When the faults stop, which is once the work, every outage and every stop are over.
pub fn Plan.recovers_at(self) -> Time {
  last_outage_end = @outages.map(outage => outage.until).max() else 0
  last_stop_end = @stops.map(planned => planned.stop.until).max() else 0
  max(@work_ends_at(), max(last_outage_end, last_stop_end))
}

// Each line's maintenance, as the nodes know it.
pub fn Plan.schedules(self) -> List<Schedule> {
  var stops = List.filled(@line_count, List<Stop>())
  for planned in @stops { stops[planned.line].push(planned.stop) }
  stops.map(planned => Schedule.of(planned))
}

pub fn Plan.add_random_outages(edit self, trouble: Trouble, count: u32, max_length: Span) {
  var rng = @rng(match trouble {
    :crash => :crashes
    :cut => :cuts
  })

  for _ in 0..count {
    @outages.push(Outage.at_random(edit rng, trouble, @line_count, @work_ends_at(), max_length))
  }
}
