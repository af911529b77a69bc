// Why every run comes to an end. These count the work that's left, from the slowest kind to the
// quickest. Each step does some of one kind, and adds none to a slower one.
import ../rules/frame { Event, Frame, Request }
import ../rules/interlocking { Interlocking }
import ../rules/layout { Route, Section, Switch }
import ../rules/railway { Railway }
import ../rules/trains { Place, Train }
import ./settled { is_stuck }

// These compare field by field, from the first.
pub spec data WorkLeft {
  time: Int,
  requests: Int,
  movements: Int,
  trains: Int,
  routes: Int,
  checks: Int,
  switches: Int,
}

pub WorkLeft is Ordered

pub spec fn work_left(now: Frame) -> WorkLeft {
  opaque

  interlocking = now.railway.interlocking
  WorkLeft {
    time: time_work(interlocking),
    requests: now.requests.size,
    movements: now.movements.size,
    trains: train_work(now.railway),
    routes: route_work(interlocking),
    checks: check_work(interlocking, now.requests),
    switches: switch_work(now),
  }
}

// Every step takes one off each time release, whatever else it does.
spec fn time_work(interlocking: Interlocking) -> Int {
  claim result >= 0

  Route.all.sum(route => Int(interlocking.steps_left(route)))
}

spec fn train_work(railway: Railway) -> Int {
  claim result >= 0

  Train.all.sum(train => moves_left(railway.place(train)))
}

// Passing a signal is counted with the movements.
spec fn moves_left(place: Place) -> Int {
  match place {
    :away => 0
    :standing(_) => 1
    :running(route, head) => 2 + max(route.sections.size - head, 0)
  }
}

spec fn route_work(interlocking: Interlocking) -> Int {
  claim result >= 0

  Route.all.sum(route => stages_left(interlocking, route))
}

spec fn stages_left(interlocking: Interlocking, route: Route) -> Int {
  match interlocking.stage(route) {
    :free | :cleared => 0
    :locked => 1
    :in_use(released) | :cancelled(released) => 1 + max(route.sections.size - released, 0)
  }
}

spec fn check_work(interlocking: Interlocking, requests: [Request]) -> Int {
  requests.count(request => not is_checked(interlocking, request))
}

spec fn is_checked(interlocking: Interlocking, request: Request) -> Bool {
  request.check == if is_free(interlocking, request.route) { :passed } else { :failed }
}

spec fn is_free(interlocking: Interlocking, route: Route) -> Bool {
  route.sections.all(section => interlocking.is_available(section))
}

// Only the oldest request that can get further has its switches moved, so two never fight over one.
spec fn switch_work(now: Frame) -> Int {
  claim result >= 0

  request = next_request(now) else return 0
  Switch.all.count(
    switch => request.route.needs(switch) is some(lie)
      and lie != now.railway.interlocking.lie(switch)
  )
}

pub spec fn next_request(now: Frame) -> Request? {
  now.requests.first_where(request => can_go_on(now, request))
}

spec fn can_go_on(now: Frame, request: Request) -> Bool {
  now.first_request(request.route.signal) == request
    and not is_stuck(now.railway.interlocking, request)
}

// The event isn't one that repeats what's already so.
pub spec fn is_needed(now: Frame, event: Event) -> Bool {
  interlocking = now.railway.interlocking
  match event {
    :check_passed(route) =>
      now.first_request(route.signal)?.check != :passed and is_free(interlocking, route)
    :check_failed(route) => now.first_request(route.signal)?.check != :failed
    :switch_moved(route, switch, lie) => next_request(now)?.route == route
      and route.needs(switch) == lie
      and interlocking.lie(switch) != lie
    else => true
  }
}

proof fn time_gets_on(was: Interlocking, now: Interlocking) {
  require every route: Route { now.steps_left(route) == max(was.steps_left(route) - 1, 0) }
  claim if was.is_timing() {
    time_work(now) < time_work(was)
  } else {
    time_work(now) == time_work(was)
  }
}

proof fn a_train_gets_on(was: Railway, now: Railway, mover: Train) {
  require moves_left(now.place(mover)) < moves_left(was.place(mover))
  require every train: Train { train == mover or now.place(train) == was.place(train) }
  claim train_work(now) < train_work(was)
}

proof fn a_route_gets_on(was: Interlocking, now: Interlocking, changed: Route) {
  require stages_left(now, changed) < stages_left(was, changed)
  require every route: Route { route == changed or now.stage(route) == was.stage(route) }
  claim route_work(now) < route_work(was)

  sum_differs_at(
    Route.all,
    Int(changed),
    route => stages_left(now, route),
    route => stages_left(was, route),
  )
}

proof fn a_check_gets_on(was: Frame, event: Event) {
  require was.allows(event)
    and is_needed(was, event)
    and event is :check_passed(_) | :check_failed(_)
  claim check_work(was.railway.interlocking, was.after(event).requests)
    < check_work(was.railway.interlocking, was.requests)

  route = event.route_being_set() else return
  at = was.requests.find_where(request => request.route == route) else return
  now = was.after(event)
  prove was.first_request(route.signal) == was.requests[at]
  prove not is_checked(was.railway.interlocking, was.requests[at])
  prove now.requests.size == was.requests.size
    and is_checked(was.railway.interlocking, now.requests[at])
  prove every other in 0..now.requests.size {
    other == at or now.requests[other] == was.requests[other]
  }
}

proof fn a_switch_gets_on(was: Frame, now: Frame, route: Route, moved: Switch) {
  require now.requests == was.requests and next_request(was)?.route == route
  require every section: Section {
    now.railway.interlocking.is_available(section) == was.railway.interlocking.is_available(section)
  }

  require route.needs(moved) == now.railway.interlocking.lie(moved)
  require every switch: Switch {
    (switch == moved)
      == (now.railway.interlocking.lie(switch) != was.railway.interlocking.lie(switch))
  }

  claim switch_work(now) < switch_work(was)
  claim check_work(now.railway.interlocking, now.requests)
    == check_work(was.railway.interlocking, was.requests)

  prove every request in was.requests {
    is_checked(now.railway.interlocking, request) == is_checked(was.railway.interlocking, request)
  }

  prove every request in was.requests { can_go_on(now, request) == can_go_on(was, request) }
  prove next_request(now) == next_request(was)
}

// Reading a line or a fault adds work, but a plan has only so many of those.
pub proof fn every_step_gets_on(was: Frame, event: Event) {
  require was.allows(event) and is_needed(was, event)
  claim if event is not :read(_) | :detector(_, _) { work_left(was.after(event)) < work_left(was) }

  if event is :read(_) | :detector(_, _) { return }
  now = was.after(event)
  time_gets_on(was.railway.interlocking, now.railway.interlocking)
  if was.railway.interlocking.is_timing() { return }
  match event {
    :advanced(train, from) => if from.signal() is none {
      a_train_gets_on(was.railway, now.railway, train)
    }
    :cleared(route) | :released(route, _) =>
      a_route_gets_on(was.railway.interlocking, now.railway.interlocking, route)
    :switch_moved(route, switch, _) => a_switch_gets_on(was, now, route, switch)
    :check_passed(_) | :check_failed(_) => a_check_gets_on(was, event)
    else => {}
  }
}
