// A model of the goals, for goals.tests. It's written apart from goals.stet, and has to stay so.
import ./frame { Frame }
import ./goals { Goal, Verdict }
import ./layout { Route, Signal }
import ./trains { Train }
import ./waits { signal_holding }

// The step that decides a goal, and its verdict in words, worked out from where the trains are.
pub fn decision(goal: Goal, frames: [Frame]) -> (Size, Verdict) {
  for step in 1..frames.size {
    if decided_by(goal, frames, step) is some(verdict) { return (step, verdict) }
  }

  (frames.size - 1, verdict_at_end(goal, frames))
}

fn decided_by(goal: Goal, frames: [Frame], step: Int) -> Verdict? {
  (was, now) = (frames[step - 1], frames[step])
  (before, after) = (was.railway.interlocking, now.railway.interlocking)
  match goal {
    :all_home => {
      for train in was.railway.trains() {
        if now.railway.place(train) != :away or was.railway.place(train) == :standing(train.exit) {
          continue
        }

        town = match was.railway.place(train) {
          :standing(:dm) => "Kalyan"
          :standing(:dh) => "Panvel"
          else => "CSMT"
        }

        return :missed("{train.label} has gone to {town}.")
      }

      if now.railway.trains().is_empty() { return :met }
    }
    :never_held(train) => {
      if signal_holding(now, train) is some(signal) {
        return :missed("{signal.label} holds it at step {step}.")
      }

      if now.railway.place(train) == :away { return :met }
    }
    :first_over_diamond(train, signal) => {
      if now.railway.train_on(:xt) == train { return :met }
      if now.event is :locked(route) and route.sections.has(:xt) and route.signal != signal {
        return :missed("XT is locked for {route.label()} at step {step}.")
      }
    }
    :stays_failed(section) => if not after.has_failed(section) {
      return :missed("Its detector works at step {step}.")
    }
    :signal_put_back => {
      is_any_dropped = Signal.all.any(
        signal => before.cleared_route(signal) is not none and after.cleared_route(signal) is none
      )
      if is_any_dropped and now.event is :detector(_, true) { return :met }
    }
    :passes_after_repair(train) => {
      signal = try was.railway.place(train).signal()
      has_passed = now.railway.place(train) != was.railway.place(train)
      if has_passed and dropped_signals(frames[..step]).has(signal) { return :met }
    }
    :diverted(train, from, to) => {
      has_passed = was.railway.place(train).signal() == to.signal
        and now.railway.place(train) == :running(to, 0)
      if has_passed and is_taken_back(frames[..step], from) { return :met }
    }
  }

  none
}

// The signals that have had a failure in their clear route since they last had a route locked.
fn dropped_signals(seen: [Frame]) -> List<Signal> {
  var dropped = List<Signal>()
  for step, frame in seen {
    if frame.event is :locked(route) { dropped.retain(signal => signal != route.signal) }
    :detector(section, true) = frame.event else continue
    before = seen[step - 1].railway.interlocking
    dropped += Signal.all.filter(
      signal => before.cleared_route(signal) is some(route) and route.uses(section)
    )
  }

  dropped
}

// Whether a Cancel was read after the route was locked, and before a train had entered it.
fn is_taken_back(seen: [Frame], route: Route) -> Bool {
  var is_locked = false
  for frame in seen {
    if frame.event == :read(:cancel(route)) and is_locked { return true }
    if frame.event == :locked(route) { is_locked = true }
    if Train.all.any(train => frame.railway.place(train).route() == route) { is_locked = false }
  }

  false
}

fn verdict_at_end(goal: Goal, frames: [Frame]) -> Verdict {
  match goal {
    :all_home => {
      names = frames[frames.size - 1].railway.trains().map(train => "{train.label}")
      (others, last) = (names[..names.size - 1].join(", "), names[names.size - 1])
      :missed(
        if others == "" { "{last} is still here." } else { "{others} and {last} are still here." }
      )
    }
    :never_held(_) => :missed("It never gets through.")
    :first_over_diamond(_, signal) => :missed("It never passes {signal.label}.")
    :stays_failed(_) => :met
    :signal_put_back => :missed("None was put back.")
    :passes_after_repair(train) => :missed(why_not_after_repair(frames, train))
    :diverted(_, from, _) => if is_taken_back(frames, from) {
      :missed("It doesn't pass S1 for PF1 after S1 → PF2 is cancelled.")
    } else {
      :missed("S1 → PF2 is never cancelled while it's locked.")
    }
  }
}

// Going back from the end, each Cancel of a dropped signal that the train goes on to pass replaces
// the one after it.
fn why_not_after_repair(frames: [Frame], train: Train) -> Text {
  var why = "It never passes a signal that was put back.", passed = List<Signal>()
  for step in reverse 1..frames.size {
    if frames[step].railway.place(train).route() is some(route) { passed.push(route.signal) }
    :read(:cancel(route)) = frames[step].event else continue
    signal = route.signal
    is_taken = frames[step - 1].railway.interlocking.stage(route) is :locked | :cleared
    if is_taken and passed.has(signal) and dropped_signals(frames[..step]).has(signal) {
      why = "{route.label()} was cancelled at step {step}, so the train passes {signal.label} on a new lock."
    }
  }

  why
}
