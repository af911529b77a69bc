// The drill that's open, and the step of its run that's on show.
import extra/sortable
import extra/undo
import widgets/toasts
import ./saved
import ./selection
import ./rules/drills { Drill }
import ./rules/faults
import ./rules/layout { Section }
import ./rules/plan { Order, Plan }
import ./rules/progress { last_shared_step, step_of_fault }
import ./rules/run { run }

pub table Speed | label: Str | step_time: Duration {
  slow          | "1×"       | 1200ms
  brisk         | "2×"       | 600ms
  fast          | "4×"       | 300ms
}

// A drill's Undo steps, which are good only while its plan is the one that they led to.
data Trail { history: undo.History<Plan> = undo.History.new(), latest: Plan }

pub var drill = saved.last_drill()
pub var plan = saved.plan_for(saved.last_drill())
var trails = Map<Drill, Trail>()
pub var step: Int = first_step(saved.last_drill())
pub var is_playing = false
pub var speed = Speed.slow

// How far a moving train has got, from 0 at the step before to 1 at this one.
pub var progress = 1.0

pub live frames = run(drills.start(@drill), @plan)
pub live last_step = @frames.size - 1
pub live now = @frames[@step]
pub live is_at_end = @step == @last_step

pub live is_solved = @is_at_end and @drill.is_solved_by(@frames)

pub live can_undo = @trails.get(@drill) is some(trail) and trail.history.can_undo()
pub live is_changed = @plan != drills.given_plan(@drill)

pub fn open(drill: Drill) {
  go_to(0)
  @drill = drill
  @plan = saved.plan_for(drill)
  go_to(first_step(drill))
  selection.select(:signal(drill.signal))
  saved.keep_drill(drill)
}

// The opening step is only meaningful with the plan that was given.
fn first_step(drill: Drill) -> Int {
  if saved.plan_for(drill) == drills.given_plan(drill) { drill.opening_step } else { 0 }
}

task note_solved {
  run while @is_solved

  saved.keep_solved(@drill)
}

// A new line goes after those that have been read, so that the past stays as it was, and after any
// that have just been added, so that they're read in the order they were given.
var after_added: Size = 0
pub live insertion_point = max(@now.lines_read, @after_added)

pub fn add_line(order: Order) {
  at = @insertion_point
  if change(plan => plan.insert(at, order)) { @after_added = at + 1 }
}

pub fn remove_line(id: Int) { change(plan => plan.remove(id)) }

pub fn reorder(move: sortable.Move<Int>) {
  change(plan => move.apply(edit plan.lines, line => line.id))
}

// Fails or repairs the detector at the next step that the drill allows, and goes to that step.
pub fn toggle_detector(section: Section) {
  (shown, at) = (@frames, faults.step_before_fault(@drill, @frames, @step, section))
  if change(plan => faults.toggle_after(edit plan, shown, at, section)) { go_to(at + 1) }
}

pub fn remove_fault(index: Size) {
  // The other fault is named first, while the run still has its step.
  notice = faults.next_fault(@plan, index).map(next => "{fault_name(next)} was removed too.")
  if change(plan => faults.remove_fault(edit plan, index)) and notice is some(text) {
    toasts.show(text)
  }
}

fn fault_name(index: Size) -> Text {
  fault = @plan.faults[index]
  kind = if fault.has_failed { "failure" } else { "repair" }
  "The {kind} of {fault.section.label} at step {step_of_fault(@frames, index)}"
}

pub fn reset() {
  given = drills.given_plan(@drill)
  change(plan => plan = copy given)
}

pub fn undo_change() {
  saved.refresh()
  var changed = copy @plan
  if edit @trails.get(@drill) is some(trail) and trail.history.undo(edit changed) { adopt(changed) }
}

// Returns false if another tab has changed the drill first, and shows that plan instead.
fn change(make: fn(edit Plan)) -> ignorable Bool {
  var changed = copy @plan
  saved.refresh()
  if @plan != changed { return false }

  edit trail = @trails.get_or_insert(@drill, Trail { latest: @plan })
  trail.history.change(edit changed, it => make(edit it))
  adopt(changed)
  true
}

fn adopt(take plan: Plan) {
  @trails[@drill].latest = plan
  saved.keep_plan(@drill, plan)
  show(plan)
}

// Takes up what another tab has done, which the next change or Undo here would otherwise erase.
pub fn catch_up() {
  @trails.retain((drill, trail) => trail.latest == saved.plan_for(drill))
  newest = saved.plan_for(@drill)
  if newest == @plan { return }
  toasts.show("This drill was changed in another tab.")
  show(newest)
}

// If the new plan changes the past, this rewinds to just before the first difference.
fn show(take plan: Plan) {
  shared = last_shared_step(@frames, run(drills.start(@drill), plan), @step)
  if shared < @step {
    toasts.show("Rewound to step {shared}, since what follows has changed.")
  }

  go_to(shared)
  @plan = plan
}

pub fn go_to(wanted: Int) {
  glide.stop()
  @after_added = 0
  @is_playing = false
  @progress = 1.0
  @step = wanted.clamp(0, @last_step)
}

pub fn step_forward() {
  @is_playing = false
  advance(500ms)
}

pub fn play_or_pause() {
  if @is_at_end and not @is_playing { go_to(0) }
  @is_playing = not @is_playing
}

pub fn set_speed(speed: Speed) { @speed = speed }

fn advance(time: Duration) {
  if @is_at_end { return }
  @step += 1
  glide(time)
}

task play {
  run while @is_playing

  loop {
    advance(@speed.step_time)
    if @is_at_end { break }
    await sleep(@speed.step_time)
  }

  @is_playing = false
}

action glide(time: Duration) {
  restart if running

  is_wanted = @now.event is :advanced(_, _) and not Window.matches_media("(prefers-reduced-motion)")
  @progress = if is_wanted { 0.0 } else { 1.0 }
  if not is_wanted { return }

  start = await Window.next_frame()
  while @progress < 1.0 {
    elapsed = (await Window.next_frame()) - start
    @progress = min(elapsed / F64(time.ms()), 1.0)
  }
}
