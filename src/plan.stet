// What a run is to simulate. The same plan always gives the same run.
import random
import ./bales { Span, Time }
import ./network { Faults }

pub type Count = u32 where it >= 1

pub data Plan {
  seed: Int,
  line_count: Count,
  shift_count: Count,
  shift_length: Span,
  // The average time between one line's bales.
  bale_interval: Span,
  silence_limit: Span,
  faults: Faults,
}

// Each source of chance has its own numbers, so that a change to the faults leaves the bales alone.
pub type Chance = bales | network

pub fn Plan.rng(self, chance: Chance) -> random.Rng { random.stream(@seed, Int(chance)) }

// When the last shift ends, and the lines stop pressing bales.
pub fn Plan.work_ends_at(self) -> Time { Int(@shift_count) * @shift_length }

// When the faults stop.
pub fn Plan.recovers_at(self) -> Time { @work_ends_at() }
