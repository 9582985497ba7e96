// Runs the nodes on the simulated network: through the shifts, and then through the recovery.
part simulation/outages, simulation/snapshot, simulation/stops

import random
import ./agenda { Agenda }
import ./aggregator { Aggregator }
import ./bales { Bale, Kilograms, Material, Time }
import ./history { History, News }
import ./ledger { ClosedShift, Correction }
import ./line { Journal, Line, report_interval }
import ./maintenance { Stop }
import ./messages { Receipt, Report }
import ./network { Network, Traffic }
import ./outages { Node, Trouble }
import ./plan { Plan }
import ./records { Records }
import ./timetable { Change }
import ./witness { Closing, Witness }

pub data Outcome {
  // What was really weighed and delivered, as the simulation saw it and not as any node tells it.
  scales: List<Bale>,
  closings: List<Closing>,
  closed: List<ClosedShift>,
  corrections: List<Correction>,
  final_times: Map<Size, Time>,
  history: List<(Time, News)>,
  traffic: Traffic,
}

type Message = report(Frozen<Report>) | receipt(Receipt)

// The sender and the recipient.
fn Message.route(self) -> (Node, Node) {
  match self {
    :report(report) => (:line(report.line), :aggregator)
    :receipt(receipt) => (:aggregator, :line(receipt.line))
  }
}

type Event =
  | press(line: Size)
  | wake_line(line: Size)
  | wake_aggregator
  | arrive(Message)
  | change(Change)

// A crashed node takes no steps, and then restarts with just what it saved. A crash between a
// step's save and its send isn't simulated apart, since it looks the same as a lost message.
type Simulation {
  plan: Plan,
  now: Time = 0,
  agenda: Agenda<Event>,
  network: Network,
  // The outages that are under way. Whether a line is in a stop is for its schedule to say.
  troubles: Set<(Node, Trouble)> = Set(),
  lines: List<Line>,
  aggregator: Aggregator,
  bale_rng: random.Rng,
  // The lines that hold bales with no receipt.
  backlogged_lines: Set<Size> = Set(),
  // These two only look on. They decide nothing but when the run is over.
  witness: Witness,
  history: History,
}

table typical_kilograms(material: Material) -> Kilograms {
  :paper     => 600
  :cardboard => 500
  :plastic   => 350
  :aluminum  => 300
  :steel     => 900
}

pub fn run(plan: Plan) -> Outcome {
  var simulation = Simulation.new(plan)
  while not simulation.is_over() { simulation.step() }
  outcome_of(simulation)
}

fn outcome_of(take simulation: Simulation) -> Outcome {
  ledger = simulation.aggregator.records.ledger
  Outcome {
    scales: simulation.witness.scales,
    closings: simulation.witness.closings,
    closed: ledger.closed,
    corrections: ledger.corrections,
    final_times: simulation.aggregator.records.final_times,
    history: simulation.history.entries,
    traffic: simulation.network.traffic,
  }
}

fn Simulation.new(plan: Plan) -> Simulation {
  schedules = plan.schedules()
  records = Records.new(schedules, plan.shift_length)
  var simulation = Simulation {
    plan,
    agenda: Agenda.new(),
    network: Network.new(plan.faults, plan.recovers_at(), plan.rng(:network)),
    lines: List.filled_by(plan.line_count, id => Line.start(Journal.new(id, schedules[id]), 0)),
    aggregator: Aggregator.start(records, plan.silence_limit, 0),
    bale_rng: plan.rng(:bales),
    witness: Witness.new(plan.line_count),
    history: History.new(plan),
  }

  // These go on the agenda first, so that they come before all else that's due at their instant.
  for (time, change) in timetable.changes(plan) { simulation.agenda.add(time, :change(change)) }
  simulation.agenda.add(0, :wake_aggregator)
  for id in 0..simulation.lines.size {
    simulation.agenda.add(0, :wake_line(id))
    simulation.schedule_bale(id)
  }

  simulation
}

fn Simulation.is_over(self) -> Bool {
  if @now <= @network.settles_at { return false }

  // Each round of reports now delivers at least one bale. So only faulty rules could take this
  // long, and the run stops to let the audit say what's wrong.
  if @now > @network.settles_at + (@witness.scales.size + 3) * report_interval { return true }

  @backlogged_lines.is_empty() and @history.is_complete(@plan)
}

fn Simulation.step(edit self) {
  (time, event) = @agenda.next() else panic("the aggregator always has a check or a restart due")
  @now = time
  match event {
    :press(id) => @press(id)
    :wake_line(id) => @wake_line(id)
    :wake_aggregator => @wake_aggregator()
    :arrive(message) => @deliver(message)
    :change(:begin(:outage(node, trouble))) => @begin_outage(node, trouble)
    :change(:end(:outage(node, trouble))) => @end_outage(node, trouble)
    :change(:begin(:stop(id))) => @begin_stop(id)
    :change(:end(:stop(id))) => @end_stop(id)
  }
}

fn Simulation.schedule_bale(edit self, id: Size) {
  time = @now + @bale_rng.between(1, 2 * @plan.bale_interval - 1)
  if time < @plan.work_ends_at() { @agenda.add(time, :press(id)) }
}

fn Simulation.press(edit self, id: Size) {
  material = Material.all[@bale_rng.below(Material.all.size)]
  typical = typical_kilograms(material)
  kilograms = @bale_rng.between(typical - typical / 5, typical + typical / 5)
  @schedule_bale(id)
  if @is_down(:line(id)) or not @lines[id].can_weigh(@now) { return }

  @witness.see_bale(id, material, kilograms, @now)
  @backlogged_lines.add(id)
  @send(:report(Frozen.of(@lines[id].weigh(material, kilograms, @now))))
}

fn Simulation.wake_line(edit self, id: Size) {
  if @is_down(:line(id)) { return }
  edit line = @lines[id]
  report = line.tick(@now) else return
  @agenda.add(line.next_report_at, :wake_line(id))
  @send(:report(report))
}

fn Simulation.wake_aggregator(edit self) {
  // A timer that was set before a crash may go off early.
  if @is_down(:aggregator) or @now < @aggregator.next_check_at { return }
  @aggregator.tick(@now)
  @agenda.add(@aggregator.next_check_at, :wake_aggregator)
  @witness.see_closings(@aggregator.records.ledger.closed, @now)
  @history.note_check(@plan, @aggregator, @now)
}

fn Simulation.deliver(edit self, message: Message) {
  (_, recipient) = message.route()
  if @is_down(recipient) or @is_cut_off(recipient) { return }
  match message {
    :report(report) => @deliver_report(report.value)
    :receipt(receipt) => @deliver_receipt(receipt)
  }
}

fn Simulation.deliver_report(edit self, report: Report) {
  receipt = @aggregator.receive(report, @now)
  @witness.see_report(report, @now)
  @history.note_report(@plan, report.line, @aggregator.records, @now)
  @send(:receipt(receipt))
}

fn Simulation.deliver_receipt(edit self, receipt: Receipt) {
  edit line = @lines[receipt.line]
  line.receive(receipt)
  if line.journal.unconfirmed.is_empty() { _ = @backlogged_lines.swap_remove(receipt.line) }
}

fn Simulation.send(edit self, message: Message) {
  (sender, _) = message.route()
  if @is_cut_off(sender) { return }
  for time in @network.send(@now) { @agenda.add(time, :arrive(message)) }
}
