// The trainee's edits to the open drill's lines and faults.
part of session

// A new line goes after those that have been read, so that the past stays as it was, and after any
// that have just been added, so that they're read in the order they were given.
pub live insertion_point = max(@now.lines_read, @after_added)

pub fn add_line(order: Order) {
  at = @insertion_point
  if try_edit(plan => plan.insert(at, order)) { @after_added = at + 1 }
}

pub fn remove_line(id: Int) { try_edit(plan => plan.remove(id)) }

pub fn reorder(move: sortable.Move<Int>) {
  try_edit(plan => move.apply(edit plan.lines, line => line.id))
}

// Fails or repairs the detector at the next step that the drill allows, and goes to that step.
pub fn toggle_detector(section: Section) {
  (shown, at) = (@frames, faults.step_before_fault(@drill, @frames, @step, section))
  if try_edit(plan => faults.toggle_after(edit plan, shown, at, section)) { go_to(at + 1) }
}

pub fn remove_fault(index: Size) {
  // The other fault is named first, while the run still has its step.
  notice = faults.next_fault(@plan, index).map(next => "{fault_name(next)} was removed too.")
  if try_edit(plan => faults.remove_fault(edit plan, index)) and notice is some(text) {
    toasts.show(text)
  }
}

fn fault_name(index: Size) -> Text {
  fault = @plan.faults[index]
  kind = if fault.has_failed { "failure" } else { "repair" }
  "The {kind} of {fault.section.label} at step {step_of_fault(@frames, index)}"
}

pub fn reset() {
  given = drills.given_plan(@drill)
  try_edit(plan => plan = copy given)
}

// Makes an edit as one Undo step. It returns false, and makes none, if another tab has changed the
// drill first.
fn try_edit(make: fn(edit Plan)) -> ignorable Bool {
  if hear_of_newer_plan() { return false }
  save_and_show(edit_with_undo(make))
  true
}
