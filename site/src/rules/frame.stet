// The junction at one step of a run, and the event that brought it there.
import ../claims/queues {
  is_passing_signal, keeps_queue, leaves_other_queues, locked_for, takes_from_front, waiting_for,
}
import ../claims/steps { is_true_to_event, keeps_time }
import ./layout { Lie, Route, Section, Signal, Switch }
import ./plan { Order }
import ./railway { Action, Railway, is_safe_change }
import ./trains { Place, Train }

pub type Event =
  | start
  | read(Order)
  | check_passed(Route)
  | check_failed(Route)
  | switch_moved(Route, Switch, Lie)
  | locked(Route)
  | cleared(Route)
  | released(Route, Section)
  | advanced(Train, from: Place)
  | detector(Section, has_failed: Bool)
  | time

pub type Check = due | failed | passed

// A request is kept from when it's read until its route is locked, or it's withdrawn.
pub data Request { route: Route, check: Check = :due }

// What a Cancel line does.
pub type Effect = cancels | withdraws | nothing

pub type Frame {
  pub readonly railway: Railway,
  pub readonly event: Event = :start,
  pub readonly requests: List<Request> = [],
  // A train is here once for each movement that it has been given and hasn't begun.
  pub readonly movements: List<Train> = [],
  pub readonly last_to_move: Train? = none,
  pub readonly lines_read: Size = 0,
  pub readonly faults_done: Size = 0,
}
  // A check fails only for a reason that's there to be seen.
  claim if @event is :check_failed(route) {
    not route.sections.all(section => @railway.interlocking.is_available(section))
  }

pub fn Frame.new(railway: Railway) -> Frame { Frame { railway } }

// A signal serves its requests in the order that they were made, so only this one can be set.
pub fn Frame.first_request(self, signal: Signal) -> Request? {
  claim result?.route == waiting_for(signal, @requests).first()

  @requests.first_where(request => request.route.signal == signal)
}

// What a Cancel of this route does, if it's read at the next step.
pub fn Frame.effect_of_cancel(self, route: Route) -> Effect {
  if @railway.interlocking.can_cancel(route) { return :cancels }
  if @requests.any(request => request.route == route) { :withdraws } else { :nothing }
}

// Whether a switch line moves its switch, if it's read at the next step.
pub fn Frame.moves_by_hand(self, switch: Switch, lie: Lie) -> Bool {
  @railway.interlocking.lie(switch) != lie and @railway.interlocking.is_available(switch.section)
}

// Whether the event can be the next step.
pub spec fn Frame.allows(self, event: Event) -> Bool {
  (@action_of(event) is not some(action) or @railway.allows(action)) and match event {
    :start => false
    :read(_) => @lines_read < Size.largest()
    :check_passed(route) | :switch_moved(route, _, _) | :locked(route) =>
      @first_request(route.signal)?.route == route
    :check_failed(route) => @first_request(route.signal)?.route == route
      and not route.sections.all(section => @railway.interlocking.is_available(section))
    :cleared(_) => true
    :released(route, section) => @railway.interlocking.releasable(route) == section
    :advanced(train, from) =>
      from == @railway.place(train) and (from.signal() is none or @movements.has(train))
    :detector(_, _) => @faults_done < Size.largest()
    :time => @railway.interlocking.is_timing()
  }
}

pub fn Frame.after(self, event: Event) -> Frame {
  proved require @allows(event)
  claim never panics
  claim is_safe_change(@railway, result.railway)
  claim result.event == event
  claim result.last_to_move
    == if event is :advanced(train, _) { some(train) } else { @last_to_move }
  claim is_true_to_event(self, result)
  claim keeps_time(self, result)
  claim result.lines_read == @lines_read + if event is :read(_) { 1 } else { 0 }
  claim result.faults_done == @faults_done + if event is :detector(_, _) { 1 } else { 0 }
  claim every train: Train { keeps_count(self, result, event, train) }
  claim every signal: Signal { keeps_queue(self, result, event, signal) }

  // Passing a check is a step of its own.
  claim every request in result.requests {
    request.check != :passed or @requests.has(request) or event == :check_passed(request.route)
  }

  // The step is counted first, so that it isn't one of the 8 of a route that it cancels.
  var railway = @railway
  railway.count_step()
  if @action_of(event) is some(action) and not railway.apply(action) {
    panic("the railway refused a step that was chosen for it")
  }

  prove every route: Route {
    @railway.interlocking.steps_left(route) == 0
      or railway.interlocking.stage(route) == :cancelled(0)
  }

  Frame { ..@noting(event), railway, event }
}

// A train gains a movement when one is read, and uses one up when it passes a signal.
spec fn keeps_count(was: Frame, now: Frame, event: Event, train: Train) -> Bool {
  given = if event == :read(:move(train)) { 1 } else { 0 }
  used = if is_passing_signal(event, train) { 1 } else { 0 }
  now.movements.count_of(train) == was.movements.count_of(train) + given - used
}

pub spec fn Event.route_being_set(self) -> Route? {
  match self {
    :check_passed(route) | :check_failed(route) | :switch_moved(route, _, _) | :locked(route) =>
      route
    else => none
  }
}

fn Frame.action_of(self, event: Event) -> Action? {
  match event {
    :read(:cancel(route)) if @effect_of_cancel(route) == :cancels => :cancel(route)
    :read(:switch(switch, lie)) if @moves_by_hand(switch, lie) => :move_switch(switch, lie)
    :start | :read(_) | :check_passed(_) | :check_failed(_) | :time => none
    :switch_moved(_, switch, lie) => :move_switch(switch, lie)
    :locked(route) => :lock(route)
    :cleared(route) => :clear_signal(route)
    :released(route, _) => :release(route)
    :advanced(train, _) => :advance(train)
    :detector(section, has_failed) => :set_failed(section, has_failed)
  }
}

// Keeps the books for an event, and leaves the railway alone.
fn Frame.noting(take self, event: Event) -> Frame {
  proved require @allows(event)
  claim every signal: Signal { keeps_queue(old self, result, event, signal) }
  claim every train: Train { keeps_count(old self, result, event, train) }

  match event {
    :read(order) => @accept(order)
    :check_passed(route) => @requests[@position_of(route)].check = :passed
    :check_failed(route) => @requests[@position_of(route)].check = :failed
    :locked(route) => {
      at = @position_of(route)
      prove every signal: Signal {
        locked_for(signal, event) + waiting_for(signal, @requests.without(at))
          == waiting_for(signal, @requests)
      } by {
        takes_from_front(@requests, at, signal)
      }

      _ = @requests.remove(at)
    }
    :advanced(train, from) => {
      @last_to_move = train
      if from.signal() is not none and @movements.find(train) is some(at) {
        _ = @movements.remove(at)
      }
    }
    :detector(_, _) => @faults_done += 1
    :start | :switch_moved(_, _, _) | :cleared(_) | :released(_, _) | :time => {}
  }

  self
}

fn Frame.accept(edit self, order: Order) {
  @lines_read += 1
  match order {
    :request(route) => @requests.push(Request { route })
    :move(train) => @movements.push(train)
    :cancel(route) => if @effect_of_cancel(route) == :withdraws {
      at = @position_of(route)
      prove every signal: Signal {
        signal == route.signal
          or waiting_for(signal, @requests.without(at)) == waiting_for(signal, @requests)
      } by {
        leaves_other_queues(@requests, at, signal)
      }

      _ = @requests.remove(at)
    }
    :switch(_, _) => {}
  }
}

fn Frame.position_of(self, route: Route) -> Size {
  proved require @requests.any(request => request.route == route)
  claim never panics

  @requests.find_where(request => request.route == route) else panic("it wasn't requested")
}
