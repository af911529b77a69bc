// The rules that each step of a run keeps, between the frame before it and its own.
import ../rules/frame { Event, Frame }
import ../rules/interlocking { is_approach_occupied }
import ../rules/layout { Route, Section, Switch }
import ../rules/plan { Line }
import ../rules/railway { is_safe_change }
import ../rules/trains { Place, Train }

pub spec fn are_all_steps_safe(frames: [Frame]) -> Bool {
  every step in 1..frames.size { is_safe_step(frames[step - 1], frames[step]) }
}

pub spec fn is_safe_step(was: Frame, now: Frame) -> Bool {
  is_safe_change(was.railway, now.railway) and is_true_to_event(was, now) and keeps_time(was, now)
}

// A train or a switch moves, a route is locked or cancelled, a detector fails or a signal is put
// back just when the step's event says so. That lets the other claims read a run from its events.
pub spec fn is_true_to_event(was: Frame, now: Frame) -> Bool {
  tells_of_trains(was, now)
    and tells_of_routes(was, now)
    and tells_of_detectors(was, now)
    and tells_of_cancels(was, now)
    and tells_of_switches(was, now)
}

spec fn tells_of_trains(was: Frame, now: Frame) -> Bool {
  every train: Train {
    every from: Place {
      (now.event == :advanced(train, from))
        == (was.railway.place(train) == from and now.railway.place(train) != from)
    }
  }
}

spec fn tells_of_routes(was: Frame, now: Frame) -> Bool {
  every route: Route {
    (before, after) = (was.railway.interlocking.stage(route), now.railway.interlocking.stage(route))
    fails_on_it = now.event is :detector(section, true) and route.uses(section)
    (before == :free and after != :free) == (now.event == :locked(route))
      and (before != :cleared or (after == :locked) == fails_on_it)
  }
}

spec fn tells_of_detectors(was: Frame, now: Frame) -> Bool {
  every section: Section {
    expected = if now.event is :detector(at, has_failed) and at == section {
      has_failed
    } else {
      was.railway.interlocking.has_failed(section)
    }

    now.railway.interlocking.has_failed(section) == expected
  }
}

// A Cancel cancels its route if that's locked and no train has entered it, and changes no other.
spec fn tells_of_cancels(was: Frame, now: Frame) -> Bool {
  every route: Route {
    (before, after) = (was.railway.interlocking.stage(route), now.railway.interlocking.stage(route))
    if is_cancelling(was, now.event, route) {
      after == :cancelled(0)
    } else if now.event is :read(_) | :time {
      after == before
    } else {
      after is not :cancelled(_) or before is :cancelled(_)
    }
  }
}

pub spec fn is_cancelling(was: Frame, event: Event, route: Route) -> Bool {
  event == :read(:cancel(route)) and was.railway.interlocking.stage(route) is :locked | :cleared
}

// A switch is set for a route, or by its own line if it's free then. Nothing else moves it, so a
// line isn't kept for later.
spec fn tells_of_switches(was: Frame, now: Frame) -> Bool {
  every switch: Switch {
    now.railway.interlocking.lie(switch) == match now.event {
      :switch_moved(_, moved, lie) if moved == switch => lie
      :read(:switch(moved, lie)) if moved == switch and is_free_to_move(was, switch) => lie
      else => was.railway.interlocking.lie(switch)
    }
  }
}

spec fn is_free_to_move(now: Frame, switch: Switch) -> Bool {
  interlocking = now.railway.interlocking
  not interlocking.has_train(switch.section)
    and not interlocking.has_failed(switch.section)
    and every route: Route { not interlocking.holds(route, switch.section) }
}

// A time release starts at 8, if the approach is occupied, and then every step takes just one off.
pub spec fn keeps_time(was: Frame, now: Frame) -> Bool {
  every route: Route {
    now.railway.interlocking.steps_left(route)
      == if is_cancelling(was, now.event, route) {
        if is_approach_occupied(was.railway.interlocking, route.signal) { 8 } else { 0 }
      } else {
        max(was.railway.interlocking.steps_left(route) - 1, 0)
      }
  }
}

// Each line is read once, in the order of the list.
pub spec fn reads_in_order(was: Frame, now: Frame, lines: [Line]) -> Bool {
  if now.event is :read(order) {
    lines.get(was.lines_read)?.order == order and now.lines_read == was.lines_read + 1
  } else {
    now.lines_read == was.lines_read
  }
}
