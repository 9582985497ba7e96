// What happens as a crash or a cut begins and ends. timetable.stet says when, and in what order.
part of simulation

fn Simulation.is_down(self, node: Node) -> Bool { @troubles.has((node, :crash)) }
fn Simulation.is_cut_off(self, node: Node) -> Bool { @troubles.has((node, :cut)) }

fn Simulation.begin_outage(edit self, node: Node, trouble: Trouble) {
  @troubles.add((node, trouble))
  @history.add(:began(:outage(node, trouble)), @now)
}

fn Simulation.end_outage(edit self, node: Node, trouble: Trouble) {
  _ = @troubles.swap_remove((node, trouble))
  match trouble {
    :cut => @history.add(:ended(:outage(node, :cut)), @now)
    :crash => @end_crash(node)
  }
}

fn Simulation.end_crash(edit self, node: Node) {
  // By the timetable's order, a stop that begins or ends at this instant has yet to do so.
  if node is :line(id) and @lines[id].journal.schedule.stop_at(@now - 1) is some(stop) {
    return @end_crash_in_stop(id, stop)
  }

  @history.add(:ended(:outage(node, :crash)), @now)
  @restart(node)
}

fn Simulation.restart(edit self, node: Node) {
  match node {
    :line(id) => {
      @lines[id].restart(@now)
      @wake_line(id)
    }
    :aggregator => {
      @aggregator.restart(@now)
      @wake_aggregator()
    }
  }
}
