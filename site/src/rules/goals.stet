// What a drill asks of the trainee, and whether a run does it. Each goal has a judge, which is
// followed by the spec functions that its claims use.
import ./frame { Event, Frame }
import ./layout { Route, Section, Signal }
import ./trains { Train }
import ./waits { is_held_at, puts_back, signal_holding, signal_put_back }
import ./words { destination, is_or_are, listed }

pub type Goal =
  | all_home
  | never_held(Train)
  | first_over_diamond(Train, from: Signal)
  | stays_failed(Section)
  | signal_put_back
  | passes_after_repair(Train)
  | diverted(Train, from: Route, to: Route)

pub type Verdict = open | met | missed(why: Text)

pub fn Goal.label(self) -> Text {
  match self {
    :all_home => "Every train leaves by its booked line"
    :never_held(train) => "{train.label} is never held at a red signal"
    :first_over_diamond(train, _) => "{train.label} is first over the diamond"
    :stays_failed(section) => "{section.label} stays failed throughout"
    :signal_put_back => "A failure puts a clear signal back to red"
    :passes_after_repair(train) => "{train.label} passes that signal after the repair"
    :diverted(train, _, to) => "{train.label} is diverted to {to.end().title.lower_ascii()}"
  }
}

// The verdict on a run as far as this step.
pub fn Goal.judge(self, frames: [Frame], step: Size) -> Verdict {
  require step < frames.size
  claim never panics

  // A goal is missed as soon as it's ruled out, or else at the end if it hasn't been met.
  claim if frames.size > 1 {
    is_end = step == frames.size - 1
    is_met = @is_met(frames[..step + 1], is_end)
    (result == :met) == is_met
      and (result is :missed(_)) == (not is_met and (is_end or @is_ruled_out(frames[..step + 1])))
  }

  claim if frames.size == 1 { result == :open }

  // With an empty plan, there's nothing to judge yet.
  if frames.size == 1 { return :open }
  seen = frames[..step + 1]
  is_over = seen.size == frames.size
  match self {
    :all_home => judge_all_home(seen, is_over)
    :never_held(train) => judge_never_held(seen, is_over, train)
    :first_over_diamond(train, signal) => judge_first_over_diamond(seen, is_over, train, signal)
    :stays_failed(section) => judge_stays_failed(seen, is_over, section)
    :signal_put_back => judge_signal_put_back(seen, is_over)
    :passes_after_repair(train) => judge_passes_after_repair(seen, is_over, train)
    :diverted(train, from, to) => judge_diverted(seen, is_over, train, from, to)
  }
}

pub spec fn Goal.is_met(self, seen: [Frame], is_over: Bool) -> Bool {
  match self {
    :all_home => not has_stray(seen) and is_empty_at_end(seen)
    :never_held(train) => not is_ever_held(seen, train) and has_left(seen, train)
    :first_over_diamond(train, signal) => is_first_over_diamond(seen, train, signal)
    :stays_failed(section) => is_over and not ever_works(seen, section)
    :signal_put_back => is_any_put_back(seen)
    :passes_after_repair(train) => passes_signal_put_back(seen, train)
    :diverted(train, from, to) => is_diverted(seen, train, from, to)
  }
}

// Whether something has happened after which the goal can't come to be met.
spec fn Goal.is_ruled_out(self, seen: [Frame]) -> Bool {
  match self {
    :all_home => has_stray(seen)
    :never_held(train) => is_ever_held(seen, train)
    :first_over_diamond(_, signal) => any frame in seen { not is_diamond_kept(frame, signal) }
    :stays_failed(section) => ever_works(seen, section)
    :signal_put_back | :passes_after_repair(_) | :diverted(_, _, _) => false
  }
}

fn judge_all_home(seen: [Frame], is_over: Bool) -> Verdict {
  require seen.size > 0
  claim (result == :met) == Goal.all_home.is_met(seen, is_over)
  claim (result is :missed(_)) == (has_stray(seen) or (is_over and not is_empty_at_end(seen)))

  for train in Train.all {
    if exit_taken(seen, train) is some(exit) and exit != train.exit {
      return :missed("{train.label} has gone to {destination(exit)}.")
    }
  }

  remaining = seen[seen.size - 1].railway.trains().map(train => "{train.label}")
  if remaining.is_empty() { return :met }
  if not is_over { return :open }
  :missed("{listed(remaining)} {is_or_are(remaining)} still here.")
}

spec fn has_stray(seen: [Frame]) -> Bool {
  any train: Train {
    any exit: Section { exit != train.exit and leaves_by(seen, train, exit) }
  }
}

spec fn is_empty_at_end(seen: [Frame]) -> Bool {
  seen.last() is some(now) and every train: Train { now.railway.place(train) == :away }
}

fn judge_never_held(seen: [Frame], is_over: Bool, train: Train) -> Verdict {
  claim (result == :met) == Goal.never_held(train).is_met(seen, is_over)
  claim (result is :missed(_))
    == (is_ever_held(seen, train) or (is_over and not has_left(seen, train)))

  for step, frame in seen {
    if signal_holding(frame, train) is some(signal) {
      return :missed("{signal.label} holds it at step {step}.")
    }
  }

  if exit_taken(seen, train) is not none { return :met }
  if is_over { :missed("It never gets through.") } else { :open }
}

spec fn is_ever_held(seen: [Frame], train: Train) -> Bool {
  any frame in seen {
    any signal: Signal { is_held_at(frame, train, signal) }
  }
}

// The diamond lies just beyond the signal, so the train is on it from the step at which it passes.
fn judge_first_over_diamond(seen: [Frame], is_over: Bool, train: Train, signal: Signal) -> Verdict {
  claim (result == :met) == is_first_over_diamond(seen, train, signal)
  claim (result == :open)
    == (not is_over and every frame in seen {
      not frame.railway.place(train).covers(:xt) and is_diamond_kept(frame, signal)
    })

  for step, frame in seen {
    invariant every earlier in 0..step {
      not seen[earlier].railway.place(train).covers(:xt) and is_diamond_kept(seen[earlier], signal)
    }

    if frame.railway.place(train).covers(:xt) { return :met }
    if frame.railway.interlocking.holder(:xt) is some(route) and route.signal != signal {
      return :missed("XT is locked for {route.label()} at step {step}.")
    }
  }

  if is_over { :missed("It never passes {signal.label}.") } else { :open }
}

spec fn is_first_over_diamond(seen: [Frame], train: Train, signal: Signal) -> Bool {
  any step in 0..seen.size {
    seen[step].railway.place(train).covers(:xt)
      and every earlier in 0..step { is_diamond_kept(seen[earlier], signal) }
  }
}

// The diamond isn't locked for any other signal's route.
spec fn is_diamond_kept(now: Frame, signal: Signal) -> Bool {
  every route: Route {
    route.signal == signal or not now.railway.interlocking.holds(route, :xt)
  }
}

fn judge_stays_failed(seen: [Frame], is_over: Bool, section: Section) -> Verdict {
  claim (result == :met) == (is_over and not ever_works(seen, section))
  claim (result is :missed(_)) == ever_works(seen, section)

  for step in 1..seen.size {
    if not seen[step].railway.interlocking.has_failed(section) {
      return :missed("Its detector works at step {step}.")
    }
  }

  if is_over { :met } else { :open }
}

// A drill's failure comes at step 1, since step 0 is the start.
spec fn ever_works(seen: [Frame], section: Section) -> Bool {
  any step in 1..seen.size { not seen[step].railway.interlocking.has_failed(section) }
}

fn judge_signal_put_back(seen: [Frame], is_over: Bool) -> Verdict {
  claim (result == :met) == is_any_put_back(seen)
  claim (result == :open) == (not is_over and not is_any_put_back(seen))

  for step in 1..seen.size {
    if signal_put_back(seen[step - 1], seen[step]) is not none { return :met }
  }

  if is_over { :missed("None was put back.") } else { :open }
}

spec fn is_any_put_back(seen: [Frame]) -> Bool {
  any step in 1..seen.size { puts_back(seen[step - 1], seen[step]) }
}

// A signal that a failure has put back can't clear again, or be passed, until that's repaired.
fn judge_passes_after_repair(seen: [Frame], is_over: Bool, train: Train) -> Verdict {
  claim (result == :met) == passes_signal_put_back(seen, train)
  claim (result == :open) == (not is_over and not passes_signal_put_back(seen, train))

  for step, frame in seen {
    route = frame.railway.place(train).route() else continue
    is_passing = frame.event == :advanced(train, :standing(route.signal.berth))
    if is_passing and was_put_back(seen, route, step) { return :met }
  }

  if is_over { :missed(why_not_after_repair(seen, train)) } else { :open }
}

spec fn passes_signal_put_back(seen: [Frame], train: Train) -> Bool {
  any step in 0..seen.size {
    seen[step].railway.place(train) is :running(route, _)
      and seen[step].event == :advanced(train, :standing(route.signal.berth))
      and is_put_back_since_locked(seen, route, step)
  }
}

// The train may still have passed a signal that was put back, if a Cancel came in between.
fn why_not_after_repair(seen: [Frame], train: Train) -> Text {
  for step in 1..seen.size {
    :read(:cancel(route)) = seen[step].event else continue
    if seen[step - 1].effect_of_cancel(route) != :cancels { continue }
    passing = Event.advanced(train, :standing(route.signal.berth))
    if was_put_back(seen, route, step) and seen[step..].any(frame => frame.event == passing) {
      return "{route.label()} was cancelled at step {step}, so the train passes {route.signal.label} on a new lock."
    }
  }

  "It never passes a signal that was put back."
}

fn was_put_back(seen: [Frame], route: Route, step: Size) -> Bool {
  require step <= seen.size
  claim result == is_put_back_since_locked(seen, route, step)

  for at in reverse 1..step {
    (was, now) = (seen[at - 1].railway.interlocking, seen[at].railway.interlocking)
    if was.stage(route) == :cleared and now.stage(route) == :locked { return true }
    if seen[at].event == :locked(route) { return false }
  }

  false
}

// The route's signal went back to red before this step, and the route hasn't been locked anew.
pub spec fn is_put_back_since_locked(seen: [Frame], route: Route, step: Int) -> Bool {
  step <= seen.size and any failure in 1..step {
    seen[failure - 1].railway.interlocking.stage(route) == :cleared
      and seen[failure].railway.interlocking.stage(route) == :locked
      and every later in failure + 1..step { seen[later].event != :locked(route) }
  }
}

fn judge_diverted(seen: [Frame], is_over: Bool, train: Train, from: Route, to: Route) -> Verdict {
  claim (result == :met) == is_diverted(seen, train, from, to)
  claim (result == :open) == (not is_over and not is_diverted(seen, train, from, to))

  var was_cancelled = false
  for step, frame in seen {
    invariant was_cancelled == any earlier in 0..step {
      seen[earlier].railway.interlocking.stage(from) is :cancelled(_)
    }

    is_passing = frame.event == :advanced(train, :standing(to.signal.berth))
    if was_cancelled and is_passing and frame.railway.place(train).route() == to { return :met }
    if frame.railway.interlocking.stage(from) is :cancelled(_) { was_cancelled = true }
  }

  if not is_over { return :open }
  if not was_cancelled {
    return :missed("{from.label()} is never cancelled while it's locked.")
  }

  :missed("It doesn't pass {to.signal.label} for {to.to} after {from.label()} is cancelled.")
}

spec fn is_diverted(seen: [Frame], train: Train, from: Route, to: Route) -> Bool {
  any step in 0..seen.size {
    seen[step].event == :advanced(train, :standing(to.signal.berth))
      and seen[step].railway.place(train) is :running(route, _)
      and route == to
      and any earlier in 0..step {
        seen[earlier].railway.interlocking.stage(from) is :cancelled(_)
      }
  }
}

// The section by which the train has left the junction, if it has.
pub fn exit_taken(frames: [Frame], train: Train) -> Section? {
  claim (result is none) != has_left(frames, train)
  claim every exit: Section { (result == exit) == leaves_by(frames, train, exit) }

  for frame in frames {
    :advanced(moved, :standing(exit)) = frame.event else continue
    if moved == train and exit.signal() is none { return exit }
  }

  none
}

spec fn has_left(seen: [Frame], train: Train) -> Bool {
  any frame in seen { is_leaving(frame, train) }
}

pub spec fn leaves_by(seen: [Frame], train: Train, exit: Section) -> Bool {
  any step in 0..seen.size {
    is_leaving(seen[step], train)
      and seen[step].event == :advanced(train, :standing(exit))
      and every earlier in 0..step { not is_leaving(seen[earlier], train) }
  }
}

pub spec fn is_leaving(now: Frame, train: Train) -> Bool {
  now.event is :advanced(mover, :standing(exit))
    and mover == train
    and every signal: Signal { signal.berth != exit }
}
