// What would become of a line that hasn't been added yet.
import ../claims/queues { keeps_queue }
import ../claims/steps { is_safe_step }
import ./frame { Frame }
import ./layout { Signal }
import ./plan { Order, Plan }
import ./progress { line_state, step_reading }
import ./railway { Railway }
import ./run { run }
import ./story { tell }

// `told` is what the log would say at the step that reads the line.
pub data Warning { step: Size, told: Text }

// The warning for a line that would be marked "no effect" if it went in here. It's tried on a copy
// of the plan, since it may be read well before or after the step that's on show.
pub fn no_effect_warning(railway: Railway, take plan: Plan, at: Size, order: Order) -> Warning? {
  plan.insert(at, order)
  warning_for(railway, plan, at)
}

fn warning_for(railway: Railway, plan: Plan, index: Size) -> Warning? {
  require index < plan.lines.size

  // There's a warning just when the step that reads the line does nothing for it, and it names
  // that step.
  claim if run(railway, plan) returns frames {
    any step in 1..frames.size {
      frames[step - 1].lines_read == index
        and frames[step].event == :read(plan.lines[index].order)
        and (result is not none) == is_wasted(frames[step - 1], frames[step])
        and (result is not some(warning) or warning.step == step)
    }
  }

  frames = run(railway, plan)
  step = step_reading(frames, index)
  prove frames[step - 1].lines_read == index
    and frames[step].event == :read(plan.lines[index].order)
  proof marks_a_wasted_step(frames[step - 1], frames[step])
  prove (line_state(frames, plan, index) == :no_effect) == is_wasted(frames[step - 1], frames[step])

  if line_state(frames, plan, index) != :no_effect { return none }
  Warning { step, told: tell(frames, step) }
}

// The step read a Cancel and left its route and the requests alone, or a switch line and left its
// switch alone.
spec fn is_wasted(was: Frame, now: Frame) -> Bool {
  (before, after) = (was.railway.interlocking, now.railway.interlocking)
  match now.event {
    :read(:cancel(route)) =>
      after.stage(route) == before.stage(route) and now.requests.size == was.requests.size
    :read(:switch(switch, _)) => after.lie(switch) == before.lie(switch)
    else => false
  }
}

// The list's mark is worked out from the step before, and agrees with what the step then does.
proof fn marks_a_wasted_step(was: Frame, now: Frame) {
  require is_safe_step(was, now)
  require every signal: Signal { keeps_queue(was, now, now.event, signal) }
  claim if now.event is :read(:cancel(route)) {
    is_wasted(was, now) == (was.effect_of_cancel(route) == :nothing)
  }

  claim if now.event is :read(:switch(switch, lie)) {
    is_wasted(was, now) != was.moves_by_hand(switch, lie)
  }
}
