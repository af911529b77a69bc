// Works through a plan, one event to a step. This file only chooses what happens next. It's the
// railway that decides whether that's safe.
import ../claims/queues {
  accounts_for_movements, goes_on_serving, has_cancel, is_passing_signal, keeps_queue,
  serves_in_order,
}
import ../claims/settled {
  are_requests_settled, are_routes_settled, are_trains_settled, has_settled, is_stuck,
}
import ../claims/steps { are_all_steps_safe, reads_in_order }
import ../claims/work_left { every_step_gets_on, is_needed, next_request, work_left }
import ./frame { Event, Frame, Request }
import ./interlocking { Interlocking }
import ./layout { Route, Signal, Switch }
import ./plan { Plan }
import ./railway { Railway }
import ./trains { Train }

// Every step from the start until nothing more can happen.
pub fn run(railway: Railway, plan: Plan) -> List<Frame> {
  claim never panics
  claim terminates
  claim result.size > 0 and result[0] == Frame(railway)
  claim are_all_steps_safe(result)

  // Each signal that a train passes uses up exactly one movement.
  claim every step in 0..result.size {
    every train: Train {
      accounts_for_movements(result[..step + 1], plan.lines, train)
    }
  }

  // So at no step has it passed more signals than it has been told to.
  claim every step in 0..result.size {
    every train: Train {
      result[..step + 1].count(frame => is_passing_signal(frame.event, train))
        <= plan.lines[..result[step].lines_read].count(line => line.order == :move(train))
    }
  }

  // One signal's requests are served in the order that they're listed, unless they're withdrawn.
  claim every step in 1..result.size { reads_in_order(result[step - 1], result[step], plan.lines) }
  claim every step in 1..result.size {
    every signal: Signal {
      keeps_queue(result[step - 1], result[step], result[step].event, signal)
    }
  }

  // So if the list has no Cancel for it, they can all be accounted for in that order.
  claim every step in 0..result.size {
    every signal: Signal {
      has_cancel(plan.lines, signal) or serves_in_order(result[..step + 1], plan.lines, signal)
    }
  }

  // It ends only once the whole plan has been read, and nothing more can be done.
  claim result.last() is some(end)
    and has_settled(end)
    and not end.railway.interlocking.is_timing()
    and end.lines_read == plan.lines.size
    and end.faults_done == plan.faults.size

  var frames: List<Frame> = [Frame(railway)]
  loop {
    invariant every step in 0..frames.size {
      every train: Train {
        accounts_for_movements(frames[..step + 1], plan.lines, train)
      }
    }

    invariant every step in 0..frames.size {
      every signal: Signal {
        has_cancel(plan.lines, signal) or serves_in_order(frames[..step + 1], plan.lines, signal)
      }
    }

    invariant frames[frames.size - 1].faults_done <= plan.faults.size

    // Each step reads a line or a fault, or else does some of the work that's left.
    spec left = work_left(frames[frames.size - 1])

    decreases (
      unread(frames[frames.size - 1], plan),
      left.time,
      left.requests,
      left.movements,
      left.trains,
      left.routes,
      left.checks,
      left.switches,
    )

    next = next_frame(frames[frames.size - 1], plan, frames.size) else return frames
    prove every signal: Signal {
      has_cancel(plan.lines, signal) or serves_in_order(frames + [next], plan.lines, signal)
    } by {
      goes_on_serving(frames, next, plan.lines, signal)
    }

    frames.push(next)
  }
}

fn next_frame(now: Frame, plan: Plan, step: Int) -> Frame? {
  claim if result is some(next) {
    unread(next, plan) < unread(now, plan)
      or (unread(next, plan) == unread(now, plan) and work_left(next) < work_left(now))
  }

  event = try next_event(now, plan, step)
  proof every_step_gets_on(now, event)
  now.after(event)
}

spec fn unread(now: Frame, plan: Plan) -> Int {
  max(plan.lines.size - now.lines_read, 0) + max(plan.faults.size - now.faults_done, 0)
}

// The interlocking is quicker than a train, and the next line is read once both have settled. Time
// has a step only if nothing else does. A fault that's set for after the end happens at the end.
fn next_event(now: Frame, plan: Plan, step: Int) -> Event? {
  claim if result is some(event) { now.allows(event) and is_needed(now, event) }
  claim if result is some(event) { follows_its_check(now, event) }
  claim if result is some(:read(order)) { plan.lines.get(now.lines_read)?.order == order }
  claim if result is none | some(:read(_)) { has_settled(now) }
  claim if result is none {
    now.lines_read >= plan.lines.size and now.faults_done >= plan.faults.size
  }

  // Time has a step just when a route is timing and nothing else can happen.
  claim (result == :time)
    == (now.railway.interlocking.is_timing()
      and has_settled(now)
      and now.lines_read >= plan.lines.size
      and not (plan.faults.get(now.faults_done) is some(fault) and fault.step <= step))

  // A fault happens as soon as it's due, and any sooner only if the run would have ended.
  claim if plan.faults.get(now.faults_done) is some(fault) {
    is_over = has_settled(now)
      and now.lines_read >= plan.lines.size
      and not now.railway.interlocking.is_timing()
    (result == :detector(fault.section, fault.has_failed)) == (fault.step <= step or is_over)
  }

  claim if result is some(:detector(section, has_failed)) {
    plan.faults.get(now.faults_done) is some(fault)
      and fault.section == section
      and fault.has_failed == has_failed
  }

  // Signals clear and sections unlock before a request goes on, and all of those before a train.
  claim if result is some(event) and event.route_being_set() is some(route) {
    are_routes_settled(now.railway.interlocking) and next_request(now)?.route == route
  }

  claim if result is some(:advanced(_, _)) {
    are_routes_settled(now.railway.interlocking) and are_requests_settled(now)
  }

  // A train passes a signal only when it has been told to move.
  claim if result is some(:advanced(train, _)) and now.railway.place(train).signal() is not none {
    now.movements.has(train)
  }

  fault = plan.faults.get(now.faults_done)
  if fault is some(due) and due.step <= step { return :detector(due.section, due.has_failed) }
  if locked_route_event(now.railway.interlocking) is some(event) { return event }
  if request_event(now) is some(event) { return event }
  if train_event(now) is some(event) { return event }
  if plan.lines.get(now.lines_read) is some(line) { return :read(line.order) }
  if now.railway.interlocking.is_timing() { return :time }
  fault.map(late => Event.detector(late.section, late.has_failed))
}

// A route is set, and locked, only once it has passed its check and while it's free.
spec fn follows_its_check(now: Frame, event: Event) -> Bool {
  if event is :switch_moved(route, _, _) | :locked(route) {
    now.first_request(route.signal)?.check == :passed
      and route.sections.all(section => now.railway.interlocking.is_available(section))
  } else {
    true
  }
}

fn locked_route_event(interlocking: Interlocking) -> Event? {
  claim (result is none) == are_routes_settled(interlocking)
  claim match result {
    some(:cleared(route)) => interlocking.can_clear(route)
    some(:released(route, section)) => interlocking.releasable(route) == section
    else => result is none
  }

  for route in Route.all {
    if interlocking.can_clear(route) { return :cleared(route) }
    if interlocking.releasable(route) is some(section) { return :released(route, section) }
  }

  none
}

// The oldest request that can get any further goes first.
fn request_event(now: Frame) -> Event? {
  claim (result is none) == are_requests_settled(now)
  claim if result is some(event) { now.allows(event) and is_needed(now, event) }
  claim if result is some(event) { follows_its_check(now, event) }
  claim if result is some(event) {
    event.route_being_set() is some(route) and next_request(now)?.route == route
  }

  var served = List<Signal>()
  for at, request in now.requests {
    invariant every earlier in 0..at { served.has(now.requests[earlier].route.signal) }
    invariant every signal in served {
      now.first_request(signal) is some(first) and is_stuck(now.railway.interlocking, first)
    }

    if served.has(request.route.signal) { continue }
    served.push(request.route.signal)
    if setting_event(now, request) is some(event) { return event }
  }

  none
}

// The track is checked again before each step, since a detector can fail at any of them.
fn setting_event(now: Frame, request: Request) -> Event? {
  proved require now.first_request(request.route.signal) == request
  proved require is_stuck(now.railway.interlocking, request) or next_request(now) == request
  claim (result is none) == is_stuck(now.railway.interlocking, request)
  claim if result is some(event) { now.allows(event) and is_needed(now, event) }
  claim if result is some(event) { follows_its_check(now, event) }

  (interlocking, route) = (now.railway.interlocking, request.route)
  if not interlocking.is_track_available(route) {
    return if request.check == :failed { none } else { :check_failed(route) }
  }

  if request.check != :passed { return :check_passed(route) }
  for switch in route.switches() {
    if route.needs(switch) is some(lie) and lie != interlocking.lie(switch) {
      return :switch_moved(route, switch, lie)
    }
  }

  // A route that isn't free still holds its last section.
  prove not interlocking.holds(route, route.end())
  prove interlocking.stage(route) == :free
  prove every switch: Switch {
    if route.uses(switch.section) { route.switches().has(switch) }
  }

  prove interlocking.is_set(route)
  :locked(route)
}

// Trains take turns, beginning after the one that moved last.
fn train_event(now: Frame) -> Event? {
  claim (result is none) == are_trains_settled(now)
  claim if result is some(event) { event is :advanced(_, _) and now.allows(event) }
  claim if result is some(:advanced(train, _)) {
    every other: Train {
      not can_advance(now, other) or turn_of(now, train) <= turn_of(now, other)
    }
  }

  first = now.last_to_move.map(train => Int(train) + 1) else 0
  for turn in 0..Train.all.size {
    train = Train.all[(first + turn) % Train.all.size]
    if can_advance(now, train) { return :advanced(train, now.railway.place(train)) }
  }

  none
}

// Those after the last to move come first, and then the rest, each in the order of the table.
spec fn turn_of(now: Frame, train: Train) -> Int {
  has_had_turn = now.last_to_move is some(last) and Int(train) <= Int(last)
  Int(train) + if has_had_turn { Train.all.size } else { 0 }
}

fn can_advance(now: Frame, train: Train) -> Bool {
  place = now.railway.place(train)
  signal = place.signal() else return place != :away
  now.movements.has(train) and now.railway.interlocking.cleared_route(signal) is not none
}
