// What would become of a line that hasn't been added yet.
import ./plan { Order, Plan }
import ./progress { line_state, step_reading }
import ./railway { Railway }
import ./run { run }
import ./story { tell }

// `told` is what the log would say at the step that reads the line.
pub data Warning { step: Size, told: Text }

// The warning for a line that would be marked "no effect" if it went in here. It's tried on a copy
// of the plan, since it may be read well before or after the step that's on show.
pub fn no_effect_warning(railway: Railway, take plan: Plan, at: Size, order: Order) -> Warning? {
  plan.insert(at, order)
  frames = run(railway, plan)
  if line_state(frames, plan, at) != :no_effect { return none }
  step = step_reading(frames, at)
  Warning { step, told: tell(frames, step) }
}
