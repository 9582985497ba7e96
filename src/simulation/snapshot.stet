// A run that also keeps the books as they were at a given time, for --as-of.
part of simulation

// What the aggregator had saved, after all that happened up to and at `time`.
pub data Snapshot { time: Time, records: Records }

// The same run, with a snapshot that's taken at `time`, or at the run's end if that's sooner.
pub fn run_with_snapshot(plan: Plan, time: Time) -> (Outcome, Snapshot) {
  claim if run(plan) returns plain { identical(result.0, plain) }

  var snapshot: Snapshot? = none
  outcome = run_and_watch(plan, time, edit snapshot)
  (outcome, snapshot else panic("one is taken by the run's end"))
}

fn run_and_watch(plan: Plan, time: Time, edit snapshot: Snapshot?) -> Outcome {
  claim same as run except [snapshot]

  var simulation = Simulation.new(plan)
  while not simulation.is_over() {
    if snapshot is none and not simulation.has_event_by(time) {
      snapshot = simulation.snapshot(time)
    }

    simulation.step()
  }

  if snapshot is none { snapshot = simulation.snapshot(time) }
  outcome_of(simulation)
}

fn Simulation.snapshot(self, time: Time) -> Snapshot {
  Snapshot { time, records: @aggregator.records }
}

fn Simulation.has_event_by(self, time: Time) -> Bool {
  @agenda.next_time() is some(next) and next <= time
}
