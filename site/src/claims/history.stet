// What has to hold over a whole run. Only claims use this file.
import ../rules/frame { Event, Frame, Request }
import ../rules/interlocking { Interlocking, is_approach_occupied }
import ../rules/layout { Route, Section, Signal, Switch }
import ../rules/plan { Line, Order }
import ../rules/railway { is_safe_change }
import ../rules/trains { Place, Train }

pub spec fn is_safe_step(was: Frame, now: Frame) -> Bool {
  is_safe_change(was.railway, now.railway) and is_true_to_event(was, now) and keeps_time(was, now)
}

// A train or a switch moves, a route is locked or cancelled, a detector fails or a signal is put
// back just when the step's event says so. That lets the other claims read a run from its events.
pub spec fn is_true_to_event(was: Frame, now: Frame) -> Bool {
  tells_of_trains(was, now)
    and tells_of_routes(was, now)
    and tells_of_detectors(was, now)
    and tells_of_cancels(was, now)
    and tells_of_switches(was, now)
}

// A switch is set for a route, or by its own line if it's free then. Nothing else moves it, so a
// line isn't kept for later.
spec fn tells_of_switches(was: Frame, now: Frame) -> Bool {
  every switch: Switch {
    now.railway.interlocking.lie(switch) == match now.event {
      :switch_moved(_, moved, lie) if moved == switch => lie
      :read(:switch(moved, lie)) if moved == switch and is_free_to_move(was, switch) => lie
      else => was.railway.interlocking.lie(switch)
    }
  }
}

spec fn is_free_to_move(now: Frame, switch: Switch) -> Bool {
  interlocking = now.railway.interlocking
  not interlocking.has_train(switch.section)
    and not interlocking.has_failed(switch.section)
    and every route: Route { not interlocking.holds(route, switch.section) }
}

// A Cancel cancels its route if that's locked and no train has entered it, and changes no other.
spec fn tells_of_cancels(was: Frame, now: Frame) -> Bool {
  every route: Route {
    (before, after) = (was.railway.interlocking.stage(route), now.railway.interlocking.stage(route))
    if is_cancelling(was, now.event, route) {
      after == :cancelled(0)
    } else if now.event is :read(_) | :time {
      after == before
    } else {
      after is not :cancelled(_) or before is :cancelled(_)
    }
  }
}

pub spec fn is_cancelling(was: Frame, event: Event, route: Route) -> Bool {
  event == :read(:cancel(route)) and was.railway.interlocking.stage(route) is :locked | :cleared
}

// A time release starts at 8, if the approach is occupied, and then every step takes just one off.
pub spec fn keeps_time(was: Frame, now: Frame) -> Bool {
  every route: Route {
    now.railway.interlocking.steps_left(route)
      == if is_cancelling(was, now.event, route) {
        if is_approach_occupied(was.railway.interlocking, route.signal) { 8 } else { 0 }
      } else {
        max(was.railway.interlocking.steps_left(route) - 1, 0)
      }
  }
}

// Each line is read once, in the order of the list.
pub spec fn reads_in_order(was: Frame, now: Frame, lines: [Line]) -> Bool {
  if now.event is :read(order) {
    lines.get(was.lines_read)?.order == order and now.lines_read == was.lines_read + 1
  } else {
    now.lines_read == was.lines_read
  }
}

// A request joins the back of its signal's queue, and leaves the front when its route is locked.
// Otherwise it leaves only as its route's oldest, for a Cancel that finds no lock to cancel.
pub spec fn keeps_queue(was: Frame, now: Frame, event: Event, signal: Signal) -> Bool {
  if event is :read(:cancel(route)) and route.signal == signal {
    oldest = was.requests.find_where(request => request.route == route)
    if oldest is some(at) and not is_cancelling(was, event, route) {
      now.requests == was.requests.without(at)
    } else {
      now.requests == was.requests
    }
  } else {
    asked = if event is :read(order) { asked_of(signal, order) } else { [] }
    locked_for(signal, event) + waiting_for(signal, now.requests)
      == waiting_for(signal, was.requests) + asked
  }
}

spec fn tells_of_trains(was: Frame, now: Frame) -> Bool {
  every train: Train {
    every from: Place {
      (now.event == :advanced(train, from))
        == (was.railway.place(train) == from and now.railway.place(train) != from)
    }
  }
}

spec fn tells_of_routes(was: Frame, now: Frame) -> Bool {
  every route: Route {
    (before, after) = (was.railway.interlocking.stage(route), now.railway.interlocking.stage(route))
    fails_on_it = now.event is :detector(section, true) and route.uses(section)
    (before == :free and after != :free) == (now.event == :locked(route))
      and (before != :cleared or (after == :locked) == fails_on_it)
  }
}

spec fn tells_of_detectors(was: Frame, now: Frame) -> Bool {
  every section: Section {
    expected = if now.event is :detector(at, has_failed) and at == section {
      has_failed
    } else {
      was.railway.interlocking.has_failed(section)
    }

    now.railway.interlocking.has_failed(section) == expected
  }
}

pub spec fn is_passing_signal(event: Event, train: Train) -> Bool {
  event is :advanced(mover, :standing(berth))
    and mover == train
    and any signal: Signal { signal.berth == berth }
}

// Each movement that has been read has taken its train past one signal, or else is still waiting.
pub spec fn accounts_for_movements(seen: [Frame], lines: [Line], train: Train) -> Bool {
  seen.last() is some(now)
    and now.lines_read <= lines.size
    and seen.count(frame => is_passing_signal(frame.event, train)) + now.movements.count_of(train)
      == lines[..now.lines_read].count(line => line.order == :move(train))
}

pub spec fn has_cancel(lines: [Line], signal: Signal) -> Bool {
  any line in lines { line.order is :cancel(route) and route.signal == signal }
}

// The routes that have been locked for the signal, and then those still waiting, are just those
// that it has been asked for, in the same order. So none is lost, made up or overtaken.
pub spec fn serves_in_order(seen: [Frame], lines: [Line], signal: Signal) -> Bool {
  seen.last() is some(now)
    and now.lines_read <= lines.size
    and seen.flat_map(frame => locked_for(signal, frame.event)) + waiting_for(signal, now.requests)
      == lines[..now.lines_read].flat_map(line => asked_of(signal, line.order))
}

pub proof fn goes_on_serving(seen: [Frame], next: Frame, lines: [Line], signal: Signal) {
  require seen.size > 0 and reads_in_order(seen[seen.size - 1], next, lines)
  require keeps_queue(seen[seen.size - 1], next, next.event, signal)
  claim if serves_in_order(seen, lines, signal) and not has_cancel(lines, signal) {
    serves_in_order(seen + [next], lines, signal)
  }
}

pub spec fn asked_of(signal: Signal, order: Order) -> [Route] {
  if order is :request(route) and route.signal == signal { [route] } else { [] }
}

pub spec fn locked_for(signal: Signal, event: Event) -> [Route] {
  if event is :locked(route) and route.signal == signal { [route] } else { [] }
}

pub spec fn waiting_for(signal: Signal, requests: [Request]) -> [Route] {
  requests.flat_map(request => if request.route.signal == signal { [request.route] } else { [] })
}

pub proof fn lists_the_queue(requests: [Request], signal: Signal) {
  claim waiting_for(signal, requests)
    == requests.map(request => request.route).filter(route => route.signal == signal)
}

// Taking out a request leaves the other signals' queues alone.
pub proof fn leaves_other_queues(requests: [Request], at: Size, signal: Signal) {
  require at < requests.size
  claim requests[at].route.signal == signal
    or waiting_for(signal, requests.without(at)) == waiting_for(signal, requests)
}

// Taking out a signal's oldest request takes the front off its queue, and leaves the others alone.
pub proof fn takes_from_front(requests: [Request], at: Size, signal: Signal) {
  require at < requests.size
  require every earlier in 0..at { requests[earlier].route.signal != requests[at].route.signal }
  claim locked_for(signal, :locked(requests[at].route)) + waiting_for(signal, requests.without(at))
    == waiting_for(signal, requests)

  (ahead, behind) = (requests[..at], requests[at + 1..])
  prove waiting_for(signal, requests)
    == waiting_for(signal, ahead)
      + waiting_for(signal, [requests[at]])
      + waiting_for(signal, behind)
}

// Nothing is left to do but wait. Each train has gone or is at a signal, and if it has been told to
// move, that's red. Any route that isn't free or clear is timing, or has something in its way.
pub spec fn has_settled(now: Frame) -> Bool {
  are_routes_settled(now.railway.interlocking)
    and are_requests_settled(now)
    and are_trains_settled(now)
}

pub spec fn are_routes_settled(interlocking: Interlocking) -> Bool {
  every route: Route {
    match interlocking.stage(route) {
      :free | :cleared => true
      :locked => route.sections.any(
        section => interlocking.has_train(section) or interlocking.has_failed(section)
      )
      :in_use(released) => route.sections.get(released) is some(section)
        and (interlocking.has_train(section) or interlocking.has_failed(section))
      :cancelled(released) => interlocking.steps_left(route) > 0
        or (route.sections.get(released) is some(section)
          and (interlocking.has_train(section) or interlocking.has_failed(section)))
    }
  }
}

pub spec fn are_requests_settled(now: Frame) -> Bool {
  every signal: Signal {
    if now.first_request(signal) is some(request) { is_stuck(now.railway.interlocking, request) }
  }
}

pub spec fn is_stuck(interlocking: Interlocking, request: Request) -> Bool {
  request.check == :failed
    and not request.route.sections.all(section => interlocking.is_available(section))
}

pub spec fn are_trains_settled(now: Frame) -> Bool {
  every train: Train {
    now.railway.place(train) == :away
      or (now.railway.place(train).signal() is some(signal)
        and (not now.movements.has(train)
          or now.railway.interlocking.cleared_route(signal) is none))
  }
}
