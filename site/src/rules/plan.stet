// What the trainee decides: the list of orders, and when detectors fail and are repaired.
import json { Json }
import ./layout { Lie, Route, Section, Switch }
import ./trains { Train }

// A movement takes a train past one signal, as soon as that signal lets it.
pub type Order = request(Route) | move(Train) | cancel(Route) | switch(Switch, Lie)

pub data Line { key id: Int, order: Order }

// A detector fails, or is repaired, at this step of the run.
pub data Fault { step: Int, section: Section, has_failed: Bool }

// The faults happen in the order that they're listed.
pub data Plan { lines: List<Line> = [], faults: List<Fault> = [] }

pub Order is Json
pub Line is Json
pub Fault is Json
pub Plan is Json

pub fn Plan.new(orders: [Order], faults: List<Fault> = []) -> Plan {
  Plan { lines: List.filled_by(orders.size, id => Line { id, order: orders[id] }), faults }
}

pub fn Order.label(self) -> Text {
  match self {
    :request(route) => "Request {route.label()}"
    :move(train) => "Move {train.label}"
    :cancel(route) => "Cancel {route.label()}"
    :switch(switch, lie) => "Switch {switch.number} to {lie.name}"
  }
}

pub fn Plan.insert(edit self, at: Size, order: Order) {
  // Lines are dragged and removed by their ids, so the new one has an id of its own.
  claim @lines.without(at) == old @lines and @lines[at].order == order
  claim every line in old @lines { line.id != @lines[at].id }

  id = (@lines.map(line => line.id).max() else -1) + 1
  @lines.insert(at, Line { id, order })
}

pub fn Plan.remove(edit self, id: Int) { @lines.retain(line => line.id != id) }

// Whether each fault is set for a later step than the one before it, so that none holds another up.
pub fn Plan.has_faults_in_order(self) -> Bool {
  for later in 1..@faults.size {
    if @faults[later].step <= @faults[later - 1].step { return false }
  }

  true
}

// Adds a fault after the first `done` of them. It replaces whatever was to happen to that detector
// later, so that failures and repairs still alternate.
pub fn Plan.add_fault(edit self, done: Size, fault: Fault) {
  others = @faults[done..].filter(other => other.section != fault.section)
  @faults.truncate(done)
  @faults.push(fault)
  @faults.extend(others)

  // A step has one event, so a fault that's in the way moves to the next.
  for later in done + 1..@faults.size {
    @faults[later].step = max(@faults[later].step, @faults[later - 1].step + 1)
  }
}

// Removes a fault, and its detector's next one, so that failures and repairs still alternate.
pub fn Plan.remove_fault(edit self, index: Size) {
  require index < @faults.size

  // No line goes, and no fault but this one and its detector's next. The rest keep their steps.
  spec was = old @faults
  claim @lines == old @lines
  claim if was[index + 1..].all(fault => fault.section != was[index].section) {
    @faults == was.without(index)
  } else {
    any next in index + 1..was.size {
      is_next_of_its_detector(was, index, next) and @faults == was.without(next).without(index)
    }
  }

  claim every section: Section {
    if alternates(was, section) { alternates(@faults, section) }
  }

  next = @next_fault(index)
  if next is some(at) { _ = @faults.remove(at) }
  _ = @faults.remove(index)

  prove every section: Section {
    if alternates(was, section) { alternates(@faults, section) }
  } by {
    if next is some(at) { alternates_without_pair(was, index, at, section) }
  }
}

// The place in the list of the next fault of the same detector.
pub fn Plan.next_fault(self, index: Size) -> Size? {
  section = @faults[index].section
  index + 1 + (try @faults[index + 1..].find_where(fault => fault.section == section))
}

spec fn is_next_of_its_detector(faults: [Fault], index: Int, next: Int) -> Bool {
  0 <= index < next < faults.size
    and faults[next].section == faults[index].section
    and every between in index + 1..next { faults[between].section != faults[index].section }
}

spec fn faults_of(faults: [Fault], section: Section) -> List<Fault> {
  faults.filter(fault => fault.section == section)
}

// The detector fails, is repaired, fails again, and so on.
spec fn alternates(faults: [Fault], section: Section) -> Bool {
  own = faults_of(faults, section)
  every at in 0..own.size { own[at].has_failed == (at % 2 == 0) }
}

// The detector's later faults move up by two places, so each is still a failure or a repair in
// turn.
proof fn alternates_without_pair(faults: [Fault], index: Size, next: Size, section: Section) {
  require is_next_of_its_detector(faults, index, next) and alternates(faults, section)
  claim alternates(faults.without(next).without(index), section)

  (ahead, between, behind) = (faults[..index], faults[index + 1..next], faults[next + 1..])
  prove faults == ahead + [faults[index]] + between + [faults[next]] + behind
  prove faults.without(next).without(index) == ahead + between + behind
  if section == faults[index].section {
    prove faults_of(between, section) == []
    prove faults_of(faults, section)
      == faults_of(ahead, section) + [faults[index], faults[next]] + faults_of(behind, section)
    prove faults_of(ahead + between + behind, section)
      == faults_of(ahead, section) + faults_of(behind, section)
  } else {
    prove faults_of(ahead + between + behind, section) == faults_of(faults, section)
  }
}
