// What the trainee decides: the list of orders, and when detectors fail and are repaired.
import json { Json }
import ./layout { Lie, Route, Section, Switch }
import ./trains { Train }

// A movement takes a train past one signal, as soon as that signal lets it.
pub type Order = request(Route) | move(Train) | cancel(Route) | switch(Switch, Lie)

pub data Line { key id: Int, order: Order }

// A detector fails, or is repaired, at this step of the run.
pub data Fault { step: Int, section: Section, has_failed: Bool }

// The faults happen in the order that they're listed.
pub data Plan { lines: List<Line> = [], faults: List<Fault> = [] }

pub Order is Json
pub Line is Json
pub Fault is Json
pub Plan is Json

pub fn Plan.new(orders: [Order], faults: List<Fault> = []) -> Plan {
  Plan { lines: List.filled_by(orders.size, id => Line { id, order: orders[id] }), faults }
}

pub fn Order.label(self) -> Text {
  match self {
    :request(route) => "Request {route.label()}"
    :move(train) => "Move {train.label}"
    :cancel(route) => "Cancel {route.label()}"
    :switch(switch, lie) => "Switch {switch.number} to {lie.name}"
  }
}

pub fn Plan.insert(edit self, at: Size, order: Order) {
  // Lines are dragged and removed by their ids, so the new one has an id of its own.
  claim @lines.without(at) == old @lines and @lines[at].order == order
  claim every line in old @lines { line.id != @lines[at].id }

  id = (@lines.map(line => line.id).max() else -1) + 1
  @lines.insert(at, Line { id, order })
}

pub fn Plan.remove(edit self, id: Int) { @lines.retain(line => line.id != id) }
