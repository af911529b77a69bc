// The trains, and where one can be.
import ./layout { Route, Section, Signal }

// `exit` is the section by which the train is booked to leave the junction.
pub table Train  | label: Str       | exit: Section {
  kalyan_slow    | "Kalyan slow"    | :dm
  kalyan_fast    | "Kalyan fast"    | :dm
  panvel_local   | "Panvel local"   | :dh
  csmt_fast      | "CSMT fast"      | :ux
  csmt_slow      | "CSMT slow"      | :ux
  ladies_special | "Ladies special" | :ux
}

// A train that's standing fits in one section. One that's running straddles two: the one at
// position `head` in its route, and the one before.
pub type Place = away | standing(Section) | running(route: Route, head: u8)

pub fn Place.covers(self, section: Section) -> Bool {
  match self {
    :away => false
    :standing(berth) => section == berth
    :running(route, head) => route.sections.get(head) == section or behind(route, head) == section
  }
}

// The section that a train on this route has come from, when its head is at this position.
pub fn behind(route: Route, head: u8) -> Section? {
  if head == 0 { route.signal.berth } else { route.sections.get(head - 1) }
}

// The claims that keep trains apart ask `covers`, so this says what it has to answer on a route.
claim every route: Route {
  every head in 0..route.sections.size {
    way = [route.signal.berth] + route.sections
    every section: Section {
      Place.running(route, u8(head)).covers(section) == way[head..head + 2].has(section)
    }
  }
}

// The signal that the train is standing at, if any.
pub fn Place.signal(self) -> Signal? {
  :standing(berth) = self else return none
  berth.signal()
}

pub fn Place.route(self) -> Route? {
  :running(route, _) = self else return none
  route
}
