import ./drills { given_plan, start }
import ./helpers { DrawnFault, faults_from }
import ./run { run }

// With only three, a trainee's clicks often come back to the same detector.
const clicked: [Section] = [:t1, :xt, :pf3]

type Click =
  | toggle(step: u8, detector: u8)
  | remove_fault(u8)
  | swap_lines(u8, u8)
  | cancel(line: u8)

test "a new fault is the very next step, and faults alternate and keep their steps" (
  drill: Drill,
  clicks: List<Click>,
) {
  var plan = given_plan(drill)
  for click in clicks {
    was = run(start(drill), plan)
    match click {
      :toggle(at, detector) => {
        (step, section) = (Int(at) % was.size, clicked[Int(detector) % clicked.size])
        toggle_after(edit plan, was, step, section)
        now = run(start(drill), plan)
        expect now[..step + 1] == was[..step + 1]
        expect now[step + 1].event
          == :detector(section, not was[step].railway.interlocking.has_failed(section))
      }
      :remove_fault(at) => if not plan.faults.is_empty() {
        remove_fault(edit plan, Int(at) % plan.faults.size)
      }
      :swap_lines(a, b) => if not plan.lines.is_empty() {
        plan.lines.swap(Int(a) % plan.lines.size, Int(b) % plan.lines.size)
      }
      :cancel(line) => {
        at = Int(line) % max(plan.lines.size, 1)
        if plan.lines.get(at)?.order is some(:request(route)) {
          plan.insert(at + 1, :cancel(route))
        }
      }
    }

    for section in clicked {
      for index, fault in plan.faults.filter(fault => fault.section == section) {
        expect fault.has_failed == (index % 2 == 0)
      }
    }

    // A fault happens at its own step, or sooner if there's nothing else left to happen.
    frames = run(start(drill), plan)
    for index, fault in plan.faults {
      step = step_of_fault(frames, index)
      expect step == fault.step
        or (step < fault.step and has_ended(frames[step - 1], drill, plan, index))
    }
  }
}

// Whether this is where the run would end, if it had only its first `done` faults.
fn has_ended(now: Frame, drill: Drill, plan: Plan, done: Size) -> Bool {
  run(start(drill), Plan { ..plan, faults: plan.faults[..done] }).last() == now
}

test "a fault that has made way for others keeps its new step when one of them is removed" {
  var plan = given_plan(:put_back)
  for (step, section) in [(1, Section.pf3), (1, Section.t1), (2, Section.xt)] {
    frames = run(start(:put_back), plan)
    toggle_after(edit plan, frames, step, section)
  }

  remove_fault(edit plan, 0)
  expect plan.faults.map(fault => (fault.section, fault.step)) == [(:xt, 3), (:pf3, 4)]
}

test "pinning every fault where it happens puts them in order, and changes no step of the run" (
  drill: Drill,
  faults: List<DrawnFault>,
) {
  var plan = given_plan(drill)

  // A list that was saved by hand can have a fault before step 0.
  plan.faults = faults_from(faults).map(fault => Fault { ..fault, step: i8.wrap(fault.step) })
  frames = run(start(drill), plan)
  pin_faults(edit plan, frames, faults.size)
  expect has_faults_in_order(plan) and run(start(drill), plan) == frames
}
