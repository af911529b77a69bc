// What a cancellation never does, whatever the list and the faults. These are only claims.
import ../rules/frame { Frame }
import ../rules/interlocking { is_approach_occupied }
import ../rules/layout { Route, Section }
import ../rules/plan { Plan }
import ../rules/railway { Railway }
import ../rules/run { run }
import ../rules/trains { Train }
import ./steps { are_all_steps_safe, is_cancelling, is_safe_step }

// A route that's cancelled with its approach occupied keeps every lock for 8 full steps.
pub proof fn keeps_locks_for_eight_steps(railway: Railway, plan: Plan, route: Route, step: Int) {
  claim if run(railway, plan) returns frames {
    if 0 < step < frames.size and starts_timing(frames[step - 1], frames[step], route) {
      step + 8 < frames.size
        and every later in step..=step + 8 { has_every_lock(frames[later], route) }
    }
  }

  frames = run(railway, plan)
  if 0 < step < frames.size and starts_timing(frames[step - 1], frames[step], route) {
    counts_down(frames, route, step, min(step + 8, frames.size - 1))
  }
}

// A driver who's standing at a clear signal keeps the whole route for at least the next 9 steps, or
// until the train moves. So the track isn't given to another train just after the signal goes red.
pub proof fn protects_a_driver(
  railway: Railway,
  plan: Plan,
  train: Train,
  route: Route,
  step: Int,
  later: Int,
) {
  claim if run(railway, plan) returns frames {
    if 0 <= step <= later <= min(step + 9, frames.size - 1)
        and waits_at(frames, train, route, step, later) {
      has_every_lock(frames[later], route)
    }
  }

  frames = run(railway, plan)
  if 0 <= step <= later <= min(step + 9, frames.size - 1)
      and waits_at(frames, train, route, step, later) {
    stays_protected(frames, train, route, step, later)
  }
}

// No train is ever on a section that's locked for a cancelled route, or running along that route.
pub proof fn no_train_enters(railway: Railway, route: Route, train: Train) {
  claim if railway.interlocking.stage(route) is :cancelled(_) {
    railway.place(train).route() != route and every section: Section {
      not (railway.interlocking.holds(route, section) and railway.place(train).covers(section))
    }
  }
}

// A Cancel takes no lock from any route, and leaves one that a train has entered just as it was.
pub proof fn leaves_entered_routes(was: Frame, now: Frame, route: Route) {
  require is_safe_step(was, now) and now.event is :read(:cancel(_))

  spec before = was.railway.interlocking
  spec after = now.railway.interlocking
  claim every section: Section { after.holds(route, section) == before.holds(route, section) }
  claim if before.stage(route) is :in_use(_) { after.stage(route) == before.stage(route) }
}

spec fn starts_timing(was: Frame, now: Frame, route: Route) -> Bool {
  is_cancelling(was, now.event, route)
    and is_approach_occupied(was.railway.interlocking, route.signal)
}

spec fn has_every_lock(now: Frame, route: Route) -> Bool {
  every section in route.sections { now.railway.interlocking.holds(route, section) }
}

// The signal is clear at the first step, and the train stands at it from then to the last.
spec fn waits_at(frames: [Frame], train: Train, route: Route, from: Int, to: Int) -> Bool {
  0 <= from <= to < frames.size
    and frames[from].railway.interlocking.stage(route) == :cleared
    and every step in from..=to {
      frames[step].railway.place(train) == :standing(route.signal.berth)
    }
}

proof fn unlocks_nothing_while_timing(was: Frame, now: Frame, route: Route) {
  require is_safe_step(was, now)
  claim if was.railway.interlocking.steps_left(route) > 0 {
    now.railway.interlocking.stage(route) == :cancelled(0)
  }

  if was.railway.interlocking.steps_left(route) > 0 {
    prove was.railway.interlocking.holds(route, route.sections[0])
    prove now.railway.interlocking.holds(route, route.sections[0])
  }
}

// No other train can take the route from under one that stays at its signal.
proof fn waits_for_its_train(was: Frame, now: Frame, train: Train, route: Route) {
  require is_safe_step(was, now) and was.railway.place(train) == :standing(route.signal.berth)
  require now.railway.place(train) == was.railway.place(train)
  claim was.railway.interlocking.stage(route) is :in_use(_)
    or now.railway.interlocking.stage(route) is not :in_use(_)

  prove every other: Train {
    other == train or not was.railway.place(other).covers(route.signal.berth)
  }
}

proof fn counts_down(frames: [Frame], route: Route, from: Int, to: Int) {
  require 0 < from <= to <= from + 8 and to < frames.size
  require starts_timing(frames[from - 1], frames[from], route)
  require are_all_steps_safe(frames)
  claim frames[to].railway.interlocking.steps_left(route) == from + 8 - to
  claim every step in from..=to {
    frames[step].railway.interlocking.stage(route) == :cancelled(0)
  }

  if to > from {
    counts_down(frames, route, from, to - 1)
    unlocks_nothing_while_timing(frames[to - 1], frames[to], route)
  }
}

proof fn stays_protected(frames: [Frame], train: Train, route: Route, from: Int, to: Int) {
  require waits_at(frames, train, route, from, to) and to <= from + 9
  require are_all_steps_safe(frames)
  claim match frames[to].railway.interlocking.stage(route) {
    :locked | :cleared => true
    :cancelled(0) => frames[to].railway.interlocking.steps_left(route) >= from + 9 - to
    else => false
  }

  if to > from {
    stays_protected(frames, train, route, from, to - 1)
    unlocks_nothing_while_timing(frames[to - 1], frames[to], route)
    prove frames[to - 1].railway.interlocking.has_train(route.signal.berth)
    prove is_approach_occupied(frames[to - 1].railway.interlocking, route.signal)
    waits_for_its_train(frames[to - 1], frames[to], train, route)
  }
}
