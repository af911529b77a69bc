// The drill that's open, and the step of its run that's on show.
import ./rules/drills { Drill }
import ./rules/run { run }

pub var drill = Drill.diamond
pub var step = 0

pub live frames = run(drills.start(@drill), drills.given_plan(@drill))
pub live last_step = @frames.size - 1
pub live now = @frames[@step]

pub fn go_to(wanted: Int) { @step = wanted.clamp(0, @last_step) }
