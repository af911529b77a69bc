// Every small change to a plan, for the tests of the drills and of the goals to try.
import ./drills { Drill, start }
import ./helpers { failure, repair }
import ./layout { Lie, Route, Section, Switch }
import ./plan { Order, Plan }
import ./run { run }

pub type Edit =
  | remove(line: Size)
  | move(line: Size, to: Size)
  | replace(line: Size, Order)
  | insert(at: Size, Order)
  | fail_detector(step: Int, Section, is_repaired: Bool)

// Every way to remove, move, replace or add one line.
pub fn line_edits(drill: Drill, plan: Plan) -> List<Edit> {
  orders = Route.all.map(route => Order.request(route))
    + Route.all.map(route => Order.cancel(route))
    + Switch.all.flat_map(switch => Lie.all.map(lie => Order.switch(switch, lie)))
    + start(drill).trains().map(train => Order.move(train))
  var edits = List<Edit>()
  for line in 0..plan.lines.size {
    edits.push(:remove(line))
    for to in 0..plan.lines.size {
      if to != line { edits.push(:move(line, to)) }
    }

    for order in orders { edits.push(:replace(line, order)) }
  }

  for at in 0..=plan.lines.size {
    for order in orders { edits.push(:insert(at, order)) }
  }

  edits
}

// Every detector failing at every step, for good or for one step, after the plan's own faults.
pub fn fault_edits(drill: Drill, plan: Plan) -> List<Edit> {
  var edits = List<Edit>()
  for step in 1..run(start(drill), plan).size {
    for section in Section.all {
      edits.extend([:fail_detector(step, section, false), :fail_detector(step, section, true)])
    }
  }

  edits
}

pub fn edited(take plan: Plan, change: Edit) -> Plan {
  match change {
    :remove(line) => _ = plan.lines.remove(line)
    :move(line, to) => {
      moved = plan.lines.remove(line)
      plan.lines.insert(to, moved)
    }
    :replace(line, order) => plan.lines[line].order = order
    :insert(at, order) => plan.insert(at, order)
    :fail_detector(step, section, is_repaired) => {
      plan.faults.push(failure(step, section))
      if is_repaired { plan.faults.push(repair(step + 1, section)) }
    }
  }

  plan
}
