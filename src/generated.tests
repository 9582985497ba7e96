// The inputs of the tests that generate a plan.
import ./helpers { calm, stop }
import ./network { Faults, Percent }
import ./outages { Outage }
import ./plan { Plan }
import ./timetable { Interruption }

pub type Seconds = Int where 1 <= it <= 1800
pub type FewSeconds = Seconds where it <= 200
pub type Few = u32 where it <= 6

// A plan's random faults.
pub data Weather {
  loss: Percent,
  repeat: Percent,
  delay: Percent,
  max_delay: Seconds,
  crashes: Few,
  cuts: Few,
  max_outage: Seconds,
}

pub fn plan_in(weather: Weather, seed: Int, shift_length: Seconds, silence_limit: Seconds) -> Plan {
  Weather { loss, repeat, delay, max_delay, crashes, cuts, max_outage } = weather
  var plan = Plan {
    ..calm,
    seed,
    shift_length: shift_length * 1000,
    silence_limit: silence_limit * 1000,
    faults: Faults { loss, repeat, delay, max_delay: max_delay * 1000 },
  }

  plan.add_random_outages(:crash, crashes, max_outage * 1000)
  plan.add_random_outages(:cut, cuts, max_outage * 1000)
  plan
}

// An outage or a stop, yet to be placed on a grid.
pub data Spell { kind: u8, from: u8, extra_length: u8 }

// A spell begins up to `step_count` steps after `start`, and lasts up to one step more than that.
// With few steps, spells often begin and end at each other's edges.
pub data Grid { start: Duration = 0s, step: Duration, step_count: Size }

pub fn add_spells(edit plan: Plan, spells: [Spell], kinds: [Interruption], grid: Grid) {
  choice_count = grid.step_count + 1
  for spell in spells {
    from = grid.start + grid.step * (spell.from % choice_count)
    until = from + grid.step * (spell.extra_length % choice_count + 1)
    match kinds[spell.kind % kinds.size] {
      :outage(node, trouble) =>
        plan.outages.push(Outage { node, trouble, from: from.ms(), until: until.ms() })
      :stop(line) => plan.stops.push(stop(line, from, until))
    }
  }
}

// Stops of any of three lines, in quarters of a shift, so that they often meet a changeover.
pub fn add_stops(edit plan: Plan, spells: [Spell]) {
  grid = Grid { step: Duration.from_ms(plan.shift_length / 4), step_count: 12 }
  add_spells(edit plan, spells, [:stop(0), :stop(1), :stop(2)], grid)
}

// Short crashes and cuts of line 0 and the aggregator, in whole seconds.
pub fn add_outages(edit plan: Plan, spells: [Spell], start: Duration = 0s) {
  kinds: List<Interruption> = [
    :outage(:line(0), :crash),
    :outage(:line(0), :cut),
    :outage(:aggregator, :crash),
    :outage(:aggregator, :cut),
  ]

  add_spells(edit plan, spells, kinds, Grid { start, step: 1s, step_count: 200 })
}
