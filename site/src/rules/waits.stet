// Why a signal is red.
import ./frame { Frame }
import ./interlocking { Interlocking }
import ./layout { Lie, Route, Section, Signal, Switch }

// Something on the track that keeps a route's signal at red.
pub type Obstacle =
  | occupied(Section)
  | failed(Section)
  | locked(Section, Route)
  | wrong_lie(Switch, needed: Lie)

pub fn Obstacle.section(self) -> Section {
  match self {
    :occupied(section) | :failed(section) | :locked(section, _) => section
    :wrong_lie(switch, _) => switch.section
  }
}

// Every obstacle to the route, in the order that a train would meet them.
pub fn obstacles(interlocking: Interlocking, route: Route) -> List<Obstacle> {
  // Nothing is left out, and nothing is made up.
  claim every obstacle: Obstacle {
    result.has(obstacle) == obstructs(obstacle, interlocking, route)
  }

  var found = List<Obstacle>()
  for at, section in route.sections {
    invariant every obstacle: Obstacle {
      found.has(obstacle)
        == (route.sections[..at].has(obstacle.section())
          and obstructs(obstacle, interlocking, route))
    }

    found.extend(obstacles_on(section, interlocking, route))
  }

  found
}

// A route is never refused without a reason, or let through when there is one.
pub proof fn obstacles_explain_refusals(interlocking: Interlocking, route: Route) {
  claim if interlocking.stage(route) == :free {
    obstacles(interlocking, route).is_empty() == interlocking.can_lock(route)
  }

  claim if interlocking.stage(route) == :locked {
    obstacles(interlocking, route).is_empty() == interlocking.can_clear(route)
  }

  found = obstacles(interlocking, route)
  if not found.is_empty() {
    prove obstructs(found[0], interlocking, route)
  } else {
    prove every section: Section { not obstructs(:occupied(section), interlocking, route) }
    prove every section: Section { not obstructs(:failed(section), interlocking, route) }
    prove every section: Section {
      every other: Route { not obstructs(:locked(section, other), interlocking, route) }
    }

    prove every switch: Switch {
      every lie: Lie { not obstructs(:wrong_lie(switch, lie), interlocking, route) }
    }
  }
}

spec fn obstructs(obstacle: Obstacle, interlocking: Interlocking, route: Route) -> Bool {
  match obstacle {
    :occupied(section) => route.uses(section) and interlocking.has_train(section)
    :failed(section) => route.uses(section) and interlocking.has_failed(section)
    :locked(section, other) => route.uses(section)
      and interlocking.holds(other, section)
      and (other != route or interlocking.stage(route) is :in_use(_))
    :wrong_lie(switch, needed) =>
      route.needs(switch) == needed and interlocking.lie(switch) != needed
  }
}

fn obstacles_on(section: Section, interlocking: Interlocking, route: Route) -> List<Obstacle> {
  proved require route.uses(section)
  claim every obstacle: Obstacle {
    result.has(obstacle)
      == (obstacle.section() == section and obstructs(obstacle, interlocking, route))
  }

  var found = List<Obstacle>()
  if interlocking.has_train(section) { found.push(:occupied(section)) }
  if interlocking.has_failed(section) { found.push(:failed(section)) }

  // A route's own locks are in its way only while they belong to an earlier train.
  if interlocking.holder(section) is some(other) {
    if other != route or interlocking.stage(route) is :in_use(_) {
      found.push(:locked(section, other))
    }
  }

  if section.switch() is some(switch) and route.needs(switch) is some(needed) {
    if interlocking.lie(switch) != needed { found.push(:wrong_lie(switch, needed)) }
  }

  found
}

// What the interlocking does for a request, in order.
pub type Phase = check | set | lock | clear

pub type Status = unrequested | waiting(Route, next: Phase) | clear(Route)

pub fn status(now: Frame, signal: Signal) -> Status {
  interlocking = now.railway.interlocking
  if interlocking.cleared_route(signal) is some(route) { return :clear(route) }
  if signal.routes().first_where(route => interlocking.stage(route) == :locked) is some(route) {
    return :waiting(route, :clear)
  }

  request = now.first_request(signal) else return :unrequested
  route = request.route
  is_checked =
    request.check == :passed and route.sections.all(section => interlocking.is_available(section))
  :waiting(
    route,
    if not is_checked { :check } else if interlocking.is_set(route) { :lock } else { :set },
  )
}

// The signal's other requests, which come after the route that its status is about.
pub fn queued(now: Frame, signal: Signal) -> List<Route> {
  requested = now.requests.map(request => request.route).filter(route => route.signal == signal)
  is_serving =
    signal.routes().any(route => now.railway.interlocking.stage(route) is :locked | :cleared)
  if is_serving or requested.is_empty() { requested } else { requested[1..] }
}

pub type Aspect = red | yellow | green

// Yellow warns a driver that the next signal is red.
pub fn aspect(interlocking: Interlocking, signal: Signal) -> Aspect {
  claim (result != :red) == any route: Route {
    route.signal == signal and interlocking.stage(route) == :cleared
  }

  route = interlocking.cleared_route(signal) else return :red
  next = route.end().signal() else return :green
  if interlocking.cleared_route(next) is none { :yellow } else { :green }
}
