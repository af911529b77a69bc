// What happened at a step, in words.
import ./frame { Event, Frame }
import ./interlocking { Interlocking }
import ./layout { Lie, Route, Section, Switch }
import ./reasons { describe, immobility }
import ./trains { Place, Train, behind }
import ./waits { aspect, blockages, signal_holding, signal_put_back }
import ./words { destination, listed, section_names, time_left }

pub table Kind | label: Str {
  start        | "Start"
  order        | "Order"
  check        | "Check"
  wait         | "Wait"
  set          | "Set"
  lock         | "Lock"
  clear        | "Clear"
  train        | "Train"
  release      | "Release"
  detector     | "Detector"
  time         | "Time"
}

pub table kind(event: Event) -> Kind {
  :start                 => :start
  :read(_)               => :order
  :check_passed(_)       => :check
  :check_failed(_)       => :wait
  :switch_moved(_, _, _) => :set
  :locked(_)             => :lock
  :cleared(_)            => :clear
  :advanced(_, _)        => :train
  :released(_, _)        => :release
  :detector(_, _)        => :detector
  :time                  => :time
}

pub fn tell(frames: [Frame], step: Int) -> Text {
  require 0 <= step < frames.size
  claim never panics

  (was, now) = (frames[max(step - 1, 0)], frames[step])
  match now.event {
    :start => "The trains are in place, and every signal is red."
    :read(:request(route)) => tell_request(was, route)
    :read(:move(train)) => tell_movement(now, train)
    :read(:cancel(route)) => tell_cancel(was, now, route)
    :read(:switch(switch, lie)) => tell_switch_line(was, switch, lie)
    :check_passed(route) =>
      "{route.label()} passes its check: {section_names(route.sections)} are empty and unlocked."
    :check_failed(route) => "{route.label()} has to wait: {refusal(now, route)}."
    :switch_moved(route, switch, lie) =>
      "Switch {switch.number} moves to {lie.name} for {route.label()}."
    :locked(route) =>
      "{section_names(route.sections)} are locked for {route.label()}, with {switch_names(route)}."
    :cleared(route) => tell_clearing(now, route)
    :released(route, section) => tell_release(was, route, section)
    :advanced(train, from) => "{train.label} {journey(train, from, now.railway.place(train))}."
    :detector(section, true) => tell_failure(was, now, section)
    :detector(section, false) => "The detector in {section.label} is repaired."
    :time => tell_time(was.railway.interlocking, now.railway.interlocking)
  }
}

fn tell_request(was: Frame, route: Route) -> Text {
  asked = "The controller requests {route.label()}"
  earlier = was.first_request(route.signal) else return "{asked}."
  "{asked}, which queues behind {earlier.route.label()}."
}

fn tell_movement(now: Frame, train: Train) -> Text {
  told = "{train.label} is told to move"
  if now.railway.place(train) == :away { return "{told}, but it has already left." }
  signal = signal_holding(now, train) else return "{told}."
  "{told}, but {signal.label} is red."
}

fn tell_cancel(was: Frame, now: Frame, route: Route) -> Text {
  match was.effect_of_cancel(route) {
    :cancels => tell_cancelling(was.railway.interlocking, now.railway.interlocking, route)
    :withdraws => "The controller withdraws the oldest waiting request for {route.label()}."
    :nothing => {
      cause = match was.railway.interlocking.stage(route) {
        :in_use(_) => "a train has passed the signal"
        :cancelled(_) => "it's already cancelled"
        else => "it's neither locked nor requested"
      }

      "Cancelling {route.label()} has no effect, since {cause}."
    }
  }
}

fn tell_cancelling(was: Interlocking, now: Interlocking, route: Route) -> Text {
  change = if was.stage(route) == :cleared { "goes back to" } else { "stays" }
  cancelled = "{route.label()} is cancelled, and {route.signal.label} {change} red."
  wait = now.steps_left(route)
  if wait == 0 {
    return "{cancelled} Its approach is empty, so there's no wait."
  }

  "{cancelled} Its approach reads occupied, so the route keeps every lock for {wait} steps."
}

fn tell_switch_line(was: Frame, switch: Switch, lie: Lie) -> Text {
  change = "switch {switch.number} to {lie.name}"
  if was.moves_by_hand(switch, lie) { return "The controller moves {change}." }
  if was.railway.interlocking.lie(switch) == lie {
    return "Moving {change} has no effect, since it already lies {lie.name}."
  }

  cause = immobility(was, switch) else panic("a free switch stayed where it was")
  "Moving {change} has no effect, since it can't move while {cause}."
}

fn tell_time(was: Interlocking, now: Interlocking) -> Text {
  counts = Route.all.filter(route => was.steps_left(route) > 0).map(route => {
    if now.steps_left(route) == 0 { return "the time release of {route.label()} runs out" }
    "{route.label()} has {time_left(now, route)}"
  })

  "Time passes: {listed(counts)}."
}

fn refusal(now: Frame, route: Route) -> Text {
  proved require now.event == :check_failed(route)
  claim never panics

  interlocking = now.railway.interlocking
  if interlocking.awaits_train(route) { return "it's still locked from last time" }
  reasons = blockages(interlocking, route)
  first = describe(now, reasons[0])
  if reasons.size == 1 { first } else { "{first}, and {reasons.size - 1} more" }
}

fn tell_clearing(now: Frame, route: Route) -> Text {
  shown = aspect(now.railway.interlocking, route.signal)
  "{route.signal.label} clears to {shown.name}, since {route.label()} is set, locked and empty."
}

fn tell_release(was: Frame, route: Route, section: Section) -> Text {
  unlocks = if was.railway.interlocking.stage(route) is :cancelled(_) {
    "{section.label} unlocks, since {route.label()} was cancelled"
  } else {
    "{section.label} unlocks behind the train"
  }

  switch = section.switch() else return "{unlocks}."
  "{unlocks}, and switch {switch.number} is free to move."
}

fn journey(train: Train, from: Place, to: Place) -> Text {
  match (from, to) {
    (:standing(_), :running(route, _)) => "passes {route.signal.label}, which goes back to red"
    (:running(route, head), _) => {
      left = behind(route, head)?.label else ""
      if route.sections.get(head + 1) is some(next) {
        return "leaves {left} and enters {next.label}"
      }

      is_platform = route.end().signal() is not none
      "leaves {left} and {if is_platform { "stops at" } else { "runs out along" }} {route.end().label}"
    }
    (:standing(exit), _) if exit != train.exit =>
      "leaves for {destination(exit)}, though it was booked for {destination(train.exit)}"
    else => "leaves for {destination(train.exit)}"
  }
}

fn tell_failure(was: Frame, now: Frame, section: Section) -> Text {
  failure = "The detector in {section.label} fails, so {section.label} counts as occupied."
  signal = signal_put_back(was, now) else return failure
  "{failure} {signal.label} goes back to red, and its route stays locked."
}

fn switch_names(route: Route) -> Text {
  numbers = route.switches().map(switch => "{switch.number}")
  "{if numbers.size == 1 { "switch" } else { "switches" }} {listed(numbers)}"
}
