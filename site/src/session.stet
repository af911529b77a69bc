// The drill that's open, its plan, and the step of its run that's on show. Each part is one way in
// which those change.
import extra/sortable
import extra/undo
import widgets/toasts
import ./saved
import ./selection
import ./rules/drills { Drill }
import ./rules/faults
import ./rules/layout { Section }
import ./rules/plan { Order, Plan }
import ./rules/progress { last_shared_step, step_of_fault }
import ./rules/run { run }

part session/editing, session/undoing, session/other_tabs, session/playback

pub var drill = saved.last_drill()
pub var plan = saved.plan_for(saved.last_drill())
pub var step: Int = first_step(saved.last_drill())

// The place in the list after the line that was added last, until the next jump or other change.
var after_added: Size = 0

pub live frames = run(drills.start(@drill), @plan)
pub live last_step = @frames.size - 1
pub live now = @frames[@step]
pub live is_at_end = @step == @last_step

pub live is_solved = @is_at_end and @drill.is_solved_by(@frames)
pub live is_changed = @plan != drills.given_plan(@drill)

pub fn open(drill: Drill) {
  go_to(0)
  @drill = drill
  @plan = saved.plan_for(drill)
  go_to(first_step(drill))
  selection.select(:signal(drill.signal))
  saved.keep_drill(drill)
}

// The opening step is only meaningful with the plan that was given.
fn first_step(drill: Drill) -> Int {
  if saved.plan_for(drill) == drills.given_plan(drill) { drill.opening_step } else { 0 }
}

task note_solved {
  run while @is_solved

  saved.keep_solved(@drill)
}

pub fn go_to(wanted: Int) {
  stop_playback()
  @after_added = 0
  @step = wanted.clamp(0, @last_step)
}

// For a plan that was made in this tab, by an edit or an Undo.
fn save_and_show(take plan: Plan) {
  saved.keep_plan(@drill, plan)
  show_without_saving(plan)
}

// If the new plan changes the past, this rewinds to just before the first difference.
fn show_without_saving(take plan: Plan) {
  shared = last_shared_step(@frames, run(drills.start(@drill), plan), @step)
  if shared < @step {
    toasts.show("Rewound to step {shared}, since what follows has changed.")
  }

  go_to(shared)
  @plan = plan
}
