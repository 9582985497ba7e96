// The simulated network, which decides what happens to each message.
import random
import ./bales { Span, Time }

// The most that a message takes when it isn't delayed, in milliseconds.
const max_latency = 50

pub type Percent = Int where 0 <= it <= 100

// The chance of each fault. A repeated message's two copies are delayed independently.
pub data Faults { loss: Percent, repeat: Percent, delay: Percent, max_delay: Span }

pub data Traffic { sent: Int = 0, lost: Int = 0, repeated: Int = 0, delayed: Int = 0 }

pub type Network {
  faults: Faults,
  rng: random.Rng,
  pub readonly recovers_at: Time,
  // When the network will have recovered, and delivered every message that it delayed.
  pub readonly settles_at: Time,
  pub readonly traffic: Traffic = Traffic {},
}

pub fn Network.new(faults: Faults, recovers_at: Time, take rng: random.Rng) -> Network {
  Network { faults, rng, recovers_at, settles_at: recovers_at }
}

// Returns when each copy of a message arrives, so it's empty if the message is lost.
pub fn Network.send(edit self, now: Time) -> List<Time> {
  @traffic.sent += 1
  if @strikes(@faults.loss, now) {
    @traffic.lost += 1
    return []
  }

  var arrivals: List<Time> = [@arrival(now)]
  if @strikes(@faults.repeat, now) {
    @traffic.repeated += 1
    arrivals.push(@arrival(now))
  }

  arrivals
}

fn Network.arrival(edit self, now: Time) -> Time {
  var arrival = now + @rng.between(1, max_latency)
  if @strikes(@faults.delay, now) {
    @traffic.delayed += 1
    arrival += @rng.between(1, @faults.max_delay)
    @settles_at = max(@settles_at, arrival)
  }

  arrival
}

fn Network.strikes(edit self, chance: Percent, now: Time) -> Bool {
  now < @recovers_at and @rng.below(100) < chance
}
