// What the browser remembers between visits.
import json { Json }
import storage
import ./rules/drills { Drill, given_plan, start }
import ./rules/faults { has_faults_in_order, pin_faults }
import ./rules/plan { Plan }
import ./rules/run { run }
import ./session

// `plans` has only the drills whose plans the trainee has changed.
data Work { drill: Drill = :diamond, plans: Map<Drill, Plan> = Map(), solved: List<Drill> = [] }
Work is Json

live work = storage.slot("why-the-signal-stays-red", Work {}, on.outside_change: session.catch_up())

// Hears at once of what other tabs have saved. The news can be late, and a frozen tab may miss it.
pub fn refresh() { @work.read_again() }

pub fn last_drill() -> Drill { @work.value.drill }

pub fn plan_for(drill: Drill) -> Plan {
  var plan = copy (@work.value.plans.get(drill) else return given_plan(drill))

  // A browser may hold a plan with its faults out of order, which would move at the next change.
  if not has_faults_in_order(plan) {
    frames = run(start(drill), plan)
    pin_faults(edit plan, frames, plan.faults.size)
  }

  plan
}

pub fn is_solved(drill: Drill) -> Bool { @work.value.solved.has(drill) }

pub fn keep_drill(drill: Drill) { @work.change(it => it.drill = drill) }

pub fn keep_plan(drill: Drill, plan: Plan) {
  @work.change(it => {
    if plan == given_plan(drill) {
      _ = it.plans.swap_remove(drill)
    } else {
      it.plans[drill] = copy plan
    }
  })
}

pub fn keep_solved(drill: Drill) {
  @work.change(it => if not it.solved.has(drill) { it.solved.push(drill) })
}
