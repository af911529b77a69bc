// How the requests and movements that have been read wait their turn, with none lost or made up.
import ../rules/frame { Event, Frame, Request }
import ../rules/layout { Route, Signal }
import ../rules/plan { Line, Order }
import ../rules/trains { Train }
import ./steps { is_cancelling, reads_in_order }

// A request joins the back of its signal's queue, and leaves the front when its route is locked.
// Otherwise it leaves only as its route's oldest, for a Cancel that finds no lock to cancel.
pub spec fn keeps_queue(was: Frame, now: Frame, event: Event, signal: Signal) -> Bool {
  if event is :read(:cancel(route)) and route.signal == signal {
    oldest = was.requests.find_where(request => request.route == route)
    if oldest is some(at) and not is_cancelling(was, event, route) {
      now.requests == was.requests.without(at)
    } else {
      now.requests == was.requests
    }
  } else {
    asked = if event is :read(order) { asked_of(signal, order) } else { [] }
    locked_for(signal, event) + waiting_for(signal, now.requests)
      == waiting_for(signal, was.requests) + asked
  }
}

pub spec fn asked_of(signal: Signal, order: Order) -> [Route] {
  if order is :request(route) and route.signal == signal { [route] } else { [] }
}

pub spec fn locked_for(signal: Signal, event: Event) -> [Route] {
  if event is :locked(route) and route.signal == signal { [route] } else { [] }
}

pub spec fn waiting_for(signal: Signal, requests: [Request]) -> [Route] {
  requests.flat_map(request => if request.route.signal == signal { [request.route] } else { [] })
}

pub spec fn has_cancel(lines: [Line], signal: Signal) -> Bool {
  any line in lines { line.order is :cancel(route) and route.signal == signal }
}

// The routes that have been locked for the signal, and then those still waiting, are just those
// that it has been asked for, in the same order. So none is lost, made up or overtaken.
pub spec fn serves_in_order(seen: [Frame], lines: [Line], signal: Signal) -> Bool {
  seen.last() is some(now)
    and now.lines_read <= lines.size
    and seen.flat_map(frame => locked_for(signal, frame.event)) + waiting_for(signal, now.requests)
      == lines[..now.lines_read].flat_map(line => asked_of(signal, line.order))
}

pub proof fn goes_on_serving(seen: [Frame], next: Frame, lines: [Line], signal: Signal) {
  require seen.size > 0 and reads_in_order(seen[seen.size - 1], next, lines)
  require keeps_queue(seen[seen.size - 1], next, next.event, signal)
  claim if serves_in_order(seen, lines, signal) and not has_cancel(lines, signal) {
    serves_in_order(seen + [next], lines, signal)
  }
}

pub proof fn lists_the_queue(requests: [Request], signal: Signal) {
  claim waiting_for(signal, requests)
    == requests.map(request => request.route).filter(route => route.signal == signal)
}

// Taking out a request leaves the other signals' queues alone.
pub proof fn leaves_other_queues(requests: [Request], at: Size, signal: Signal) {
  require at < requests.size
  claim requests[at].route.signal == signal
    or waiting_for(signal, requests.without(at)) == waiting_for(signal, requests)
}

// Taking out a signal's oldest request takes the front off its queue, and leaves the others alone.
pub proof fn takes_from_front(requests: [Request], at: Size, signal: Signal) {
  require at < requests.size
  require every earlier in 0..at { requests[earlier].route.signal != requests[at].route.signal }
  claim locked_for(signal, :locked(requests[at].route)) + waiting_for(signal, requests.without(at))
    == waiting_for(signal, requests)

  (ahead, behind) = (requests[..at], requests[at + 1..])
  prove waiting_for(signal, requests)
    == waiting_for(signal, ahead)
      + waiting_for(signal, [requests[at]])
      + waiting_for(signal, behind)
}

// Each movement that has been read has taken its train past one signal, or else is still waiting.
pub spec fn accounts_for_movements(seen: [Frame], lines: [Line], train: Train) -> Bool {
  seen.last() is some(now)
    and now.lines_read <= lines.size
    and seen.count(frame => is_passing_signal(frame.event, train)) + now.movements.count_of(train)
      == lines[..now.lines_read].count(line => line.order == :move(train))
}

pub spec fn is_passing_signal(event: Event, train: Train) -> Bool {
  event is :advanced(mover, :standing(berth))
    and mover == train
    and any signal: Signal { signal.berth == berth }
}
