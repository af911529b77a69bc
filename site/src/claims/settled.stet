// What it means for the junction to have settled, as it has before a line is read and at the end.
import ../rules/frame { Frame, Request }
import ../rules/interlocking { Interlocking }
import ../rules/layout { Route, Signal }
import ../rules/trains { Train }

// Nothing is left to do but wait. Each train has gone or is at a signal, and if it has been told to
// move, that's red. Any route that isn't free or clear is timing, or has something in its way.
pub spec fn has_settled(now: Frame) -> Bool {
  are_routes_settled(now.railway.interlocking)
    and are_requests_settled(now)
    and are_trains_settled(now)
}

pub spec fn are_routes_settled(interlocking: Interlocking) -> Bool {
  every route: Route {
    match interlocking.stage(route) {
      :free | :cleared => true
      :locked => route.sections.any(
        section => interlocking.has_train(section) or interlocking.has_failed(section)
      )
      :in_use(released) => route.sections.get(released) is some(section)
        and (interlocking.has_train(section) or interlocking.has_failed(section))
      :cancelled(released) => interlocking.steps_left(route) > 0
        or (route.sections.get(released) is some(section)
          and (interlocking.has_train(section) or interlocking.has_failed(section)))
    }
  }
}

pub spec fn are_requests_settled(now: Frame) -> Bool {
  every signal: Signal {
    if now.first_request(signal) is some(request) { is_stuck(now.railway.interlocking, request) }
  }
}

pub spec fn is_stuck(interlocking: Interlocking, request: Request) -> Bool {
  request.check == :failed
    and not request.route.sections.all(section => interlocking.is_available(section))
}

pub spec fn are_trains_settled(now: Frame) -> Bool {
  every train: Train {
    now.railway.place(train) == :away
      or (now.railway.place(train).signal() is some(signal)
        and (not now.movements.has(train)
          or now.railway.interlocking.cleared_route(signal) is none))
  }
}
