// What a trainee is never praised for, whatever the list and the faults. These speak of where the
// trains go, and don't use the goals' own definitions.
import ../rules/drills { Drill, goals_of, start }
import ../rules/frame { Frame }
import ../rules/goals { Goal, is_leaving, is_put_back_since_locked, leaves_by }
import ../rules/layout { Route, Section }
import ../rules/plan { Plan }
import ../rules/run { run }
import ../rules/trains { Place, Train }
import ./steps { are_all_steps_safe, is_cancelling }

// No drill is solved with a train left behind, or sent down the wrong line.
pub proof fn solutions_get_trains_home(drill: Drill, plan: Plan, train: Train) {
  claim if run(start(drill), plan) returns frames {
    if drill.is_solved_by(frames) {
      is_away(frames[frames.size - 1], train) and every step in 1..frames.size {
        if is_away(frames[step], train) and not is_away(frames[step - 1], train) {
          frames[step - 1].railway.place(train) == :standing(train.exit)
        }
      }
    }
  }

  frames = run(start(drill), plan)
  if drill.is_solved_by(frames) {
    prove Goal.all_home.is_met(frames, true)
    prove every step in 1..frames.size {
      if is_away(frames[step], train) and not is_away(frames[step - 1], train) {
        frames[step - 1].railway.place(train) == :standing(train.exit)
      }
    } by {
      goes_by_its_exit(frames, train, step)
    }
  }
}

// The diamond is never solved by a run in which the Panvel local crosses first.
pub proof fn solutions_send_the_fast_first(frames: [Frame]) {
  require frames.size > 0

  claim if Drill.diamond.is_solved_by(frames) {
    every step in 0..frames.size {
      if is_crossing_to_harbour(frames[step].railway.place(:panvel_local)) {
        any earlier in 0..step { frames[earlier].railway.place(:csmt_fast).covers(:xt) }
      }
    }
  }

  if Drill.diamond.is_solved_by(frames) {
    prove Goal.first_over_diamond(:csmt_fast, :s2).is_met(frames, true)
    prove every frame in frames {
      if frame.railway.place(:panvel_local) is :running(route, _)
          and is_crossing_to_harbour(frame.railway.place(:panvel_local)) {
        route.signal != :s2 and frame.railway.interlocking.holds(route, :xt)
      }
    }
  }
}

// Dead detector isn't solved by a run that lets a train into platform 3.
pub proof fn solutions_avoid_the_dead_detector(plan: Plan, train: Train) {
  claim if run(start(:dead_detector), plan) returns frames {
    if Drill.dead_detector.is_solved_by(frames) {
      every frame in frames { not frame.railway.place(train).covers(:pf3) }
    }
  }

  frames = run(start(:dead_detector), plan)
  if Drill.dead_detector.is_solved_by(frames) {
    prove is_kept_out(frames[0], :pf3)
    prove Goal.stays_failed(:pf3).is_met(frames, true)
    prove every step in 0..frames.size { is_kept_out(frames[step], :pf3) } by {
      keeps_out(frames, :pf3, step)
    }
  }
}

// Back to red isn't solved unless a detector failed in a clear route ahead of the Kalyan fast, and
// was repaired before the train passed that route's signal.
pub proof fn solutions_repair_ahead_of_the_train(plan: Plan) {
  claim if run(start(:put_back), plan) returns frames {
    if Drill.put_back.is_solved_by(frames) {
      any step in 1..frames.size {
        frames[step].railway.place(:kalyan_fast) is :running(route, _)
          and frames[step - 1].railway.place(:kalyan_fast) == :standing(route.signal.berth)
          and is_put_back_and_repaired(frames, route, step)
      }
    }
  }

  frames = run(start(:put_back), plan)
  if Drill.put_back.is_solved_by(frames) {
    prove Goal.passes_after_repair(:kalyan_fast).is_met(frames, true)
    prove every step in 1..frames.size {
      if frames[step].railway.place(:kalyan_fast) is :running(route, _)
          and frames[step - 1].railway.interlocking.stage(route) == :cleared
          and is_put_back_since_locked(frames, route, step) {
        is_put_back_and_repaired(frames, route, step)
      }
    } by {
      if frames[step].railway.place(:kalyan_fast) is :running(route, _) {
        clears_only_once_repaired(frames, route, step)
      }
    }
  }
}

// Change of platform isn't solved unless a Cancel took back S1 → PF2 while it was locked, and the
// Kalyan fast then ran towards platform 1.
pub proof fn solutions_cancel_and_divert(plan: Plan) {
  claim if run(start(:diversion), plan) returns frames {
    if Drill.diversion.is_solved_by(frames) {
      any step in 1..frames.size {
        frames[step].railway.place(:kalyan_fast).route() == Route.s1_pf1
          and is_cancelled_by(frames, :s1_pf2, step - 1)
      }
    }
  }

  frames = run(start(:diversion), plan)
  if Drill.diversion.is_solved_by(frames) {
    prove Goal.diverted(:kalyan_fast, :s1_pf2, :s1_pf1).is_met(frames, true)
    prove every step in 0..frames.size {
      if frames[step].railway.interlocking.stage(:s1_pf2) is :cancelled(_) {
        is_cancelled_by(frames, :s1_pf2, step)
      }
    } by {
      takes_a_cancel(frames, :s1_pf2, step)
    }
  }
}

spec fn is_crossing_to_harbour(place: Place) -> Bool {
  place.covers(:xt) and place is :running(route, _) and route.uses(:dh)
}

spec fn is_cancelled_by(frames: [Frame], route: Route, step: Int) -> Bool {
  step < frames.size
    and any at in 1..=step { is_cancelling(frames[at - 1], frames[at].event, route) }
}

proof fn takes_a_cancel(frames: [Frame], route: Route, step: Int) {
  require 0 <= step < frames.size and frames[0].railway.interlocking.stage(route) == :free
  require are_all_steps_safe(frames)
  claim if frames[step].railway.interlocking.stage(route) is :cancelled(_) {
    is_cancelled_by(frames, route, step)
  }

  if step > 0 { takes_a_cancel(frames, route, step - 1) }
}

// Before this step, a failure put back the route's signal, and then that detector was repaired.
spec fn is_put_back_and_repaired(frames: [Frame], route: Route, step: Int) -> Bool {
  step <= frames.size and any failure in 1..step {
    frames[failure].event is :detector(section, true)
      and route.uses(section)
      and frames[failure - 1].railway.interlocking.stage(route) == :cleared
      and frames[failure].railway.interlocking.stage(route) == :locked
      and any repair in failure + 1..step { frames[repair].event == :detector(section, false) }
  }
}

proof fn clears_only_once_repaired(frames: [Frame], route: Route, step: Int) {
  require 0 < step < frames.size and frames[step - 1].railway.interlocking.stage(route) == :cleared
  require are_all_steps_safe(frames)
  claim if is_put_back_since_locked(frames, route, step) {
    is_put_back_and_repaired(frames, route, step)
  }

  prove every failure in 1..step {
    if frames[failure].event is :detector(section, true) and route.uses(section) {
      any repair in failure + 1..step { frames[repair].event == :detector(section, false) }
    }
  } by {
    if frames[failure].event is :detector(section, true) {
      stays_failed_until_repaired(frames, section, failure, step - 1)
    }
  }
}

proof fn stays_failed_until_repaired(frames: [Frame], section: Section, from: Int, to: Int) {
  require 0 <= from <= to < frames.size and frames[from].railway.interlocking.has_failed(section)
  require are_all_steps_safe(frames)
  claim frames[to].railway.interlocking.has_failed(section)
    or any repair in from + 1..=to { frames[repair].event == :detector(section, false) }

  if to > from { stays_failed_until_repaired(frames, section, from, to - 1) }
}

spec fn is_away(now: Frame, train: Train) -> Bool { now.railway.place(train) == :away }

proof fn never_comes_back(frames: [Frame], train: Train, step: Int) {
  require 0 <= step < frames.size
  require are_all_steps_safe(frames)
  claim if not is_away(frames[step], train) {
    every earlier in 0..step { not is_away(frames[earlier], train) }
  }

  if step > 0 { never_comes_back(frames, train, step - 1) }
}

proof fn goes_by_its_exit(frames: [Frame], train: Train, step: Int) {
  require 0 < step < frames.size and frames[0].event == :start
  require are_all_steps_safe(frames)
  require is_away(frames[step], train) and not is_away(frames[step - 1], train)
  claim frames[step - 1].railway.place(train) is :standing(exit) and leaves_by(frames, train, exit)

  never_comes_back(frames, train, step - 1)
  prove is_leaving(frames[step], train)
  prove every earlier in 1..step { not is_leaving(frames[earlier], train) }
}

// No train is on the section, or has been let onto a route over it.
spec fn is_kept_out(now: Frame, section: Section) -> Bool {
  (every train: Train { not now.railway.place(train).covers(section) }) and every route: Route {
    not route.uses(section)
      or now.railway.interlocking.stage(route) is :free | :locked | :cancelled(_)
  }
}

proof fn keeps_out(frames: [Frame], section: Section, step: Int) {
  require 0 <= step < frames.size and is_kept_out(frames[0], section)
  require are_all_steps_safe(frames)
  require every at in 1..frames.size { frames[at].railway.interlocking.has_failed(section) }
  claim is_kept_out(frames[step], section)

  if step > 0 { keeps_out(frames, section, step - 1) }
}
