// Editing a plan's faults. A click on a detector's button asks `step_before_fault` where the fault
// goes, and `toggle_after` puts it there.
import ./drills { Drill, goals_of }
import ./frame { Frame }
import ./layout { Section }
import ./plan { Fault, Plan }
import ./progress { step_of_fault }

// The step that a new fault comes just after, when this one is on show. A failure at step 1 that
// has to last throughout goes first, since it would miss its goal if it were moved on.
pub fn step_before_fault(drill: Drill, frames: [Frame], step: Size, section: Section) -> Size {
  claim result == step or (step == 0 and result == 1)
  claim (result != step)
    == (drill == :dead_detector
      and step == 0
      and section != :pf3
      and frames.size > 1
      and frames[1].event == :detector(:pf3, true))

  if step == 0
      and frames.get(1)?.event is some(:detector(first, true))
      and first != section
      and goals_of(drill).has(:stays_failed(first)) {
    return 1
  }

  step
}

// Has the detector fail, or be repaired, just after this step of the plan's run.
pub fn toggle_after(edit plan: Plan, frames: [Frame], step: Size, section: Section) {
  now = frames[step]

  // A fault that came early, since the run had ended, would hold this one up if the run grew again.
  pin_faults(edit plan, frames, now.faults_done)

  has_failed = not now.railway.interlocking.has_failed(section)
  add_fault(edit plan, now.faults_done, Fault { step: step + 1, section, has_failed })
}

// Pins the first `count` faults to the steps at which they happen in the plan's run.
pub fn pin_faults(edit plan: Plan, frames: [Frame], count: Size) {
  for index in 0..count { plan.faults[index].step = step_of_fault(frames, index) }
}

// Adds a fault after the first `done` of them. It replaces whatever was to happen to that detector
// later, so that failures and repairs still alternate.
pub fn add_fault(edit plan: Plan, done: Size, fault: Fault) {
  others = plan.faults[done..].filter(other => other.section != fault.section)
  plan.faults.truncate(done)
  plan.faults.push(fault)
  plan.faults.extend(others)

  // A step has one event, so a fault that's in the way moves to the next.
  for later in done + 1..plan.faults.size {
    plan.faults[later].step = max(plan.faults[later].step, plan.faults[later - 1].step + 1)
  }
}

// Whether each fault is set for a later step than the one before it, so that none holds another up.
pub fn has_faults_in_order(plan: Plan) -> Bool {
  for later in 1..plan.faults.size {
    if plan.faults[later].step <= plan.faults[later - 1].step { return false }
  }

  true
}

// Removes a fault, and its detector's next one, so that failures and repairs still alternate.
pub fn remove_fault(edit plan: Plan, index: Size) {
  require index < plan.faults.size

  // No line goes, and no fault but this one and its detector's next. The rest keep their steps.
  spec was = old plan.faults
  claim plan.lines == old plan.lines
  claim if was[index + 1..].all(fault => fault.section != was[index].section) {
    plan.faults == was.without(index)
  } else {
    any next in index + 1..was.size {
      is_next_of_its_detector(was, index, next) and plan.faults == was.without(next).without(index)
    }
  }

  claim every section: Section {
    if alternates(was, section) { alternates(plan.faults, section) }
  }

  next = next_fault(plan, index)
  if next is some(at) { _ = plan.faults.remove(at) }
  _ = plan.faults.remove(index)

  prove every section: Section {
    if alternates(was, section) { alternates(plan.faults, section) }
  } by {
    if next is some(at) { alternates_without_pair(was, index, at, section) }
  }
}

// The place in the list of the next fault of the same detector.
pub fn next_fault(plan: Plan, index: Size) -> Size? {
  section = plan.faults[index].section
  index + 1 + (try plan.faults[index + 1..].find_where(fault => fault.section == section))
}

spec fn is_next_of_its_detector(faults: [Fault], index: Int, next: Int) -> Bool {
  0 <= index < next < faults.size
    and faults[next].section == faults[index].section
    and every between in index + 1..next { faults[between].section != faults[index].section }
}

spec fn faults_of(faults: [Fault], section: Section) -> List<Fault> {
  faults.filter(fault => fault.section == section)
}

// The detector fails, is repaired, fails again, and so on.
spec fn alternates(faults: [Fault], section: Section) -> Bool {
  own = faults_of(faults, section)
  every at in 0..own.size { own[at].has_failed == (at % 2 == 0) }
}

// The detector's later faults move up by two places, so each is still a failure or a repair in
// turn.
proof fn alternates_without_pair(faults: [Fault], index: Size, next: Size, section: Section) {
  require is_next_of_its_detector(faults, index, next) and alternates(faults, section)
  claim alternates(faults.without(next).without(index), section)

  (ahead, between, behind) = (faults[..index], faults[index + 1..next], faults[next + 1..])
  prove faults == ahead + [faults[index]] + between + [faults[next]] + behind
  prove faults.without(next).without(index) == ahead + between + behind
  if section == faults[index].section {
    prove faults_of(between, section) == []
    prove faults_of(faults, section)
      == faults_of(ahead, section) + [faults[index], faults[next]] + faults_of(behind, section)
    prove faults_of(ahead + between + behind, section)
      == faults_of(ahead, section) + faults_of(behind, section)
  } else {
    prove faults_of(ahead + between + behind, section) == faults_of(faults, section)
  }
}
