// Why a signal is red.
import ../claims/queues { lists_the_queue, waiting_for }
import ./frame { Frame }
import ./interlocking { Interlocking }
import ./layout { Lie, Route, Section, Signal, Switch }
import ./trains { Train }

// Something on the track that keeps a route's signal at red.
pub type Obstacle =
  | occupied(Section)
  | failed(Section)
  | locked(Section, Route)
  | wrong_lie(Switch, needed: Lie)

pub fn Obstacle.section(self) -> Section {
  match self {
    :occupied(section) | :failed(section) | :locked(section, _) => section
    :wrong_lie(switch, _) => switch.section
  }
}

// Every obstacle to the route, in the order that a train would meet them.
pub fn obstacles(interlocking: Interlocking, route: Route) -> List<Obstacle> {
  // Nothing is left out, and nothing is made up.
  claim every obstacle: Obstacle {
    result.has(obstacle) == obstructs(obstacle, interlocking, route)
  }

  var found = List<Obstacle>()
  for at, section in route.sections {
    invariant every obstacle: Obstacle {
      found.has(obstacle)
        == (route.sections[..at].has(obstacle.section())
          and obstructs(obstacle, interlocking, route))
    }

    found.extend(obstacles_on(section, interlocking, route))
  }

  found
}

// The trains, failed detectors and locks in the route's way. A switch that lies the wrong way isn't
// one of those, since the interlocking moves it as soon as they've gone.
pub fn blockages(interlocking: Interlocking, route: Route) -> List<Obstacle> {
  claim if interlocking.stage(route) != :cleared {
    result.is_empty() != is_blocked(interlocking, route)
  }

  found = obstacles(interlocking, route).filter(obstacle => obstacle is not :wrong_lie(_, _))
  if not found.is_empty() {
    prove obstructs(found[0], interlocking, route)
  } else {
    prove every section: Section { not obstructs(:occupied(section), interlocking, route) }
    prove every section: Section { not obstructs(:failed(section), interlocking, route) }
    prove every section: Section {
      every other: Route { not obstructs(:locked(section, other), interlocking, route) }
    }
  }

  found
}

// The interlocking could get no further with the route, however its switches lay.
spec fn is_blocked(interlocking: Interlocking, route: Route) -> Bool {
  if interlocking.stage(route) == :locked {
    not interlocking.can_clear(route)
  } else {
    not route.sections.all(section => interlocking.is_available(section))
  }
}

// A route is never refused without a reason, or let through when there is one.
pub proof fn obstacles_explain_refusals(interlocking: Interlocking, route: Route) {
  claim if interlocking.stage(route) == :free {
    obstacles(interlocking, route).is_empty() == interlocking.can_lock(route)
  }

  claim if interlocking.stage(route) == :locked {
    obstacles(interlocking, route).is_empty() == interlocking.can_clear(route)
  }

  found = obstacles(interlocking, route)
  if not found.is_empty() {
    prove obstructs(found[0], interlocking, route)
  } else {
    prove every section: Section { not obstructs(:occupied(section), interlocking, route) }
    prove every section: Section { not obstructs(:failed(section), interlocking, route) }
    prove every section: Section {
      every other: Route { not obstructs(:locked(section, other), interlocking, route) }
    }

    prove every switch: Switch {
      every lie: Lie { not obstructs(:wrong_lie(switch, lie), interlocking, route) }
    }
  }
}

spec fn obstructs(obstacle: Obstacle, interlocking: Interlocking, route: Route) -> Bool {
  match obstacle {
    :occupied(section) => route.uses(section) and interlocking.has_train(section)
    :failed(section) => route.uses(section) and interlocking.has_failed(section)
    :locked(section, other) => route.uses(section)
      and interlocking.holds(other, section)
      and (other != route or interlocking.stage(route) is :in_use(_) | :cancelled(_))
    :wrong_lie(switch, needed) =>
      route.needs(switch) == needed and interlocking.lie(switch) != needed
  }
}

fn obstacles_on(section: Section, interlocking: Interlocking, route: Route) -> List<Obstacle> {
  proved require route.uses(section)
  claim every obstacle: Obstacle {
    result.has(obstacle)
      == (obstacle.section() == section and obstructs(obstacle, interlocking, route))
  }

  var found = List<Obstacle>()
  if interlocking.has_train(section) { found.push(:occupied(section)) }
  if interlocking.has_failed(section) { found.push(:failed(section)) }

  // A route's own locks are in its way only while they belong to an earlier train, or it's
  // cancelled.
  if interlocking.holder(section) is some(other) {
    if other != route or interlocking.stage(route) is :in_use(_) | :cancelled(_) {
      found.push(:locked(section, other))
    }
  }

  if section.switch() is some(switch) and route.needs(switch) is some(needed) {
    if interlocking.lie(switch) != needed { found.push(:wrong_lie(switch, needed)) }
  }

  found
}

// What the interlocking does for a request, in order.
pub type Phase = check | set | lock | clear

pub type Status = unrequested | waiting(Route, next: Phase) | clear(Route)

pub fn status(now: Frame, signal: Signal) -> Status {
  claim (result is :clear(_)) != is_red(now.railway.interlocking, signal)
  claim if result is :clear(route) {
    route.signal == signal and now.railway.interlocking.stage(route) == :cleared
  }

  claim every route: Route {
    (result is :waiting(awaited, _) and awaited == route)
      == (is_red(now.railway.interlocking, signal) and is_serving(now, signal, route))
  }

  // A route isn't shown as checked while something's in its way, or as set until it is.
  claim if result is :waiting(route, :set | :lock) {
    not is_blocked(now.railway.interlocking, route)
  }

  claim if result is :waiting(route, :lock | :clear) { now.railway.interlocking.is_set(route) }

  interlocking = now.railway.interlocking
  if interlocking.cleared_route(signal) is some(route) { return :clear(route) }
  if signal.routes().first_where(route => interlocking.stage(route) == :locked) is some(route) {
    // A signal's routes begin on the same section, so no other of them can be locked.
    prove every other: Route {
      if other.signal == signal { other.uses(route.sections[0]) }
    }

    return :waiting(route, :clear)
  }

  request = now.first_request(signal) else return :unrequested
  route = request.route
  is_checked = request.check == :passed and interlocking.is_track_available(route)
  :waiting(
    route,
    if not is_checked { :check } else if interlocking.is_set(route) { :lock } else { :set },
  )
}

spec fn is_red(interlocking: Interlocking, signal: Signal) -> Bool {
  every route: Route {
    route.signal != signal or interlocking.stage(route) != :cleared
  }
}

// A signal serves the route that's locked for it, or else its oldest request.
spec fn is_serving(now: Frame, signal: Signal, route: Route) -> Bool {
  interlocking = now.railway.interlocking
  if any other: Route {
    other.signal == signal and interlocking.stage(other) == :locked
  } {
    route.signal == signal and interlocking.stage(route) == :locked
  } else {
    now.first_request(signal)?.route == route
  }
}

// The red signal that's holding the train. One that hasn't been told to move is held only while
// the signal's route is blocked.
pub fn signal_holding(now: Frame, train: Train) -> Signal? {
  claim every signal: Signal { (result == signal) == is_held_at(now, train, signal) }

  signal = try now.railway.place(train).signal()
  is_told = now.movements.has(train)
  is_held = match status(now, signal) {
    :clear(_) => false
    :unrequested => is_told
    :waiting(route, _) => is_told or not blockages(now.railway.interlocking, route).is_empty()
  }

  if is_held { signal } else { none }
}

pub spec fn is_held_at(now: Frame, train: Train, signal: Signal) -> Bool {
  interlocking = now.railway.interlocking
  now.railway.place(train) == :standing(signal.berth)
    and is_red(interlocking, signal)
    and (now.movements.has(train) or any route: Route {
      is_serving(now, signal, route) and is_blocked(interlocking, route)
    })
}

// The signal that went back to red between two steps with no train passing it.
pub fn signal_put_back(was: Frame, now: Frame) -> Signal? {
  claim (result is not none) == puts_back(was, now)
  claim if result is some(signal) {
    any route: Route {
      route.signal == signal
        and was.railway.interlocking.stage(route) == :cleared
        and now.railway.interlocking.stage(route) == :locked
    }
  }

  route = try Route.all.first_where(
    route => was.railway.interlocking.stage(route) == :cleared
      and now.railway.interlocking.stage(route) == :locked
  )
  route.signal
}

pub spec fn puts_back(was: Frame, now: Frame) -> Bool {
  any route: Route {
    was.railway.interlocking.stage(route) == :cleared
      and now.railway.interlocking.stage(route) == :locked
  }
}

// The signal's other requests, which come after the route that its status is about.
pub fn queued(now: Frame, signal: Signal) -> List<Route> {
  // Each of the signal's requests is shown once, as the one that it's serving or as one of these.
  claim waiting_for(signal, now.requests) == match status(now, signal) {
    :waiting(route, :check | :set | :lock) => [route] + result
    else => result
  }

  requested = now.requests.map(request => request.route).filter(route => route.signal == signal)
  is_serving = signal.routes().any(route => now.railway.interlocking.awaits_train(route))
  proof lists_the_queue(now.requests, signal)
  if is_serving or requested.is_empty() { requested } else { requested[1..] }
}

pub type Aspect = red | yellow | green

// Yellow warns a driver that the next signal is red.
pub fn aspect(interlocking: Interlocking, signal: Signal) -> Aspect {
  claim (result != :red) == any route: Route {
    route.signal == signal and interlocking.stage(route) == :cleared
  }

  // Green is shown just when the signal at the end of the route is clear too, or there's none.
  claim (result == :green) == any route: Route {
    route.signal == signal and interlocking.stage(route) == :cleared and every next: Signal {
      not route.sections.has(next.berth) or not is_red(interlocking, next)
    }
  }

  route = interlocking.cleared_route(signal) else return :red
  next = route.end().signal() else return :green
  if interlocking.cleared_route(next) is none { :yellow } else { :green }
}
