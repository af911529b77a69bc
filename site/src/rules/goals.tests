import ./drills { Drill, given_plan, goals_of, start }
import ./edits { edited, fault_edits, line_edits }
import ./faults { add_fault, remove_fault }
import ./helpers { failure, repair, solution, verdicts }
import ./plan { Fault, Order, Plan }
import ./run { run }
import ./second_judge { decision }

const first_over = goals_of(:diamond)[2]
const after_repair = goals_of(:put_back)[2]
const to_platform_1 = goals_of(:diversion)[1]

fn verdicts_by_step(goal: Goal, drill: Drill, plan: Plan) -> List<Verdict> {
  frames = run(start(drill), plan)
  List.filled_by(frames.size, step => goal.judge(frames, step))
}

test "repairing the dead detector, or removing its failure, doesn't count" {
  var repaired = given_plan(:dead_detector), removed = given_plan(:dead_detector)
  add_fault(edit repaired, 1, repair(5, :pf3))
  remove_fault(edit removed, 0)
  expect verdicts(:dead_detector, repaired) == [:missed("Its detector works at step 5."), :met]
  expect verdicts(:dead_detector, removed) == [:missed("Its detector works at step 1."), :met]
}

test "a detector that worked for a while isn't said to be working once it has failed again" {
  var plan = solution(:dead_detector)
  add_fault(edit plan, 1, repair(5, :pf3))
  add_fault(edit plan, 2, failure(6, :pf3))
  expect verdicts(:dead_detector, plan) == [:missed("Its detector works at step 5."), :met]
}

test "a train that's never told to move doesn't count as never held" {
  expect verdicts(:diamond, Plan([:request(:s2_pf4)]))[0] == :missed("It never gets through.")
}

test "being first over the diamond is missed from when XT is locked for another signal" {
  missed = Verdict.missed("XT is locked for S5 → Harbour at step 4.")
  expect verdicts_by_step(first_over, :diamond, given_plan(:diamond))
    == List.filled(4, Verdict.open) + List.filled(41, missed)

  // That counts even with no train at the other signal.
  expect verdicts_by_step(first_over, :diamond, Plan([:request(:s3_harbour)])).last()
    == Verdict.missed("XT is locked for S3 → Harbour at step 5.")
}

test "it's met from when the fast passes S2, and stays met when the local follows" {
  expect verdicts_by_step(first_over, :diamond, solution(:diamond))
    == List.filled(9, Verdict.open) + List.filled(36, Verdict.met)
}

test "it's missed at the end of a run in which neither happens, but an empty list isn't judged" {
  expect verdicts_by_step(first_over, :diamond, Plan([:request(:s2_pf3)]))
    == List.filled(4, Verdict.open) + [Verdict.missed("It never passes S2.")]
  expect verdicts(:diamond, Plan([])) == [:open, :open, :open]
}

fn failing_briefly(section: Section, step: Int) -> List<Fault> {
  [failure(step, section), repair(step + 1, section)]
}

test "passing after the repair is met from when the train passes the signal that was put back" {
  (section, passing) = each((Section.t1, 13), (Section.dm, 18))
  plan = Plan { ..given_plan(:put_back), faults: failing_briefly(section, 9) }
  expect verdicts_by_step(after_repair, :put_back, plan)
    == List.filled(passing, Verdict.open) + List.filled(27 - passing, Verdict.met)
  expect Drill.put_back.is_solved_by(run(start(:put_back), plan))
}

test "with no repair, it's missed at the end" {
  plan = Plan { ..given_plan(:put_back), faults: [failure(9, :t1)] }
  expect verdicts_by_step(after_repair, :put_back, plan)
    == List.filled(11, Verdict.open)
      + [Verdict.missed("It never passes a signal that was put back.")]
}

test "a signal that's cleared again and put back behind the train doesn't count" {
  var plan = given_plan(:put_back)
  plan.insert(4, :request(:s1_pf2))
  plan.faults = failing_briefly(:t1, 99)
  expect verdicts(:put_back, plan)
    == [:met, :met, :missed("It never passes a signal that was put back.")]
}

test "nor does one that was put back for an earlier train, before its route was locked again" {
  orders: List<Order> = [
    :request(:s5_main), :move(:panvel_local),
    :request(:s1_pf2), :move(:kalyan_fast), :request(:s5_main), :move(:kalyan_fast),
  ]
  plan = Plan(orders, faults: failing_briefly(:dm, 5))
  frames = run(start(:free_play), plan)
  expect goals_of(:put_back)[0].judge(frames, 5) == :met
  expect frames[frames.size - 1].railway.place(:kalyan_fast) == :away
  expect not verdicts_by_step(after_repair, :free_play, plan).has(:met)
}

test "a cancellation isn't a failure putting a signal back" {
  expect verdicts(:put_back, Plan([:request(:s5_main), :request(:s1_pf2), :cancel(:s5_main)])) == [
    :missed("None was put back."),
    :missed("Kalyan fast is still here."),
    :missed("It never passes a signal that was put back."),
  ]
}

test "a signal that's put back and then cancelled isn't passed after the repair on its next lock" {
  (route, section, last_step) =
    each((Route.s1_pf2, Section.t1, 38), (Route.s5_main, Section.t3, 35))
  var plan = Plan { ..given_plan(:put_back), faults: failing_briefly(section, 9) }
  plan.insert(2, :cancel(route))
  plan.insert(3, :request(route))
  missed = on_new_lock(route, 12)
  expect verdicts(:put_back, plan) == [:met, :met, missed]
  expect verdicts_by_step(after_repair, :put_back, plan)
    == List.filled(last_step, Verdict.open) + [missed]
}

fn on_new_lock(route: Route, step: Int) -> Verdict {
  :missed(
    "{route.label()} was cancelled at step {step}, so the train passes {route.signal.label} on a new lock."
  )
}

// The last verdict when these lines come between Back to red's two requests and its two movements.
fn verdict_with(orders: [Order], faults: List<Fault>) -> Verdict {
  given = given_plan(:put_back).lines.map(line => line.order)
  verdicts(:put_back, Plan(given[..2] + orders + given[2..], faults: faults))[2]
}

test "the cancelled route is named, though the new lock is for the signal's other route" {
  expect verdict_with([:cancel(:s1_pf2), :request(:s1_pf1)], failing_briefly(:t1, 9))
    == on_new_lock(:s1_pf2, 12)
}

test "of two cancellations that fit, the earlier is named, though its signal is passed later" {
  orders: List<Order> = [:cancel(:s5_main), :cancel(:s1_pf2), :request(:s1_pf2), :request(:s5_main)]
  expect verdict_with(orders, failing_briefly(:t1, 9) + failing_briefly(:t3, 11))
    == on_new_lock(:s5_main, 15)
}

test "a cancellation doesn't fit unless its lock was put back, and the train then passes" {
  again: List<Order> = [:cancel(:s1_pf2), :request(:s1_pf2)]
  never_passes = Verdict.missed("It never passes a signal that was put back.")
  expect verdict_with(again, []) == never_passes
  expect verdict_with([:cancel(:s1_pf2)], failing_briefly(:t1, 9)) == never_passes

  // These fill the time release, so that the second Cancel finds the second lock.
  idle = List.filled(6, Order.cancel(:s6_city))
  expect verdict_with(again + idle + again, failing_briefly(:t1, 23)) == on_new_lock(:s1_pf2, 26)
}

fn with_pf2_failing(orders: [Order]) -> Plan { Plan(orders, faults: given_plan(:diversion).faults) }

const never_cancelled = Verdict.missed("S1 → PF2 is never cancelled while it's locked.")

const through_loop: List<Order> = [
  :request(:s1_pf1), :move(:kalyan_fast), :request(:s3_main), :move(:kalyan_fast),
]

test "the diversion is met from when the train passes S1 for PF1, after the cancellation" {
  expect verdicts_by_step(to_platform_1, :diversion, solution(:diversion))
    == List.filled(33, Verdict.open) + List.filled(13, Verdict.met)
}

test "it's missed at the end if the route was edited out, withdrawn, or cancelled too late" {
  expect verdicts_by_step(to_platform_1, :diversion, with_pf2_failing(through_loop))
    == List.filled(26, Verdict.open) + [never_cancelled]

  withdrawn: List<Order> = [
    :cancel(:s6_city), :cancel(:s6_city), :cancel(:s6_city), :request(:s1_pf2), :cancel(:s1_pf2),
  ]
  expect verdicts(:diversion, with_pf2_failing(withdrawn + through_loop)) == [:met, never_cancelled]
  expect verdicts(:diversion, Plan(through_loop + [:request(:s1_pf2), :cancel(:s1_pf2)]))
    == [:met, :missed("It doesn't pass S1 for PF1 after S1 → PF2 is cancelled.")]
}

test "Change of platform can be solved without its failure" {
  plan = Plan([Order.request(:s1_pf2), Order.cancel(:s1_pf2)] + through_loop)
  expect verdicts(:diversion, plan) == [:met, :met]
}

test "an empty list with a detector fault is judged" {
  plan = Plan([], faults: given_plan(:dead_detector).faults)
  expect verdicts(:dead_detector, plan) == [:met, :missed("Ladies special is still here.")]
}

fn expect_fair_verdicts(drill: Drill, plan: Plan) {
  frames = run(start(drill), plan)
  if frames.size == 1 { return }
  decisions = goals_of(drill).map(goal => decision(goal, frames))
  for at, goal in goals_of(drill) {
    (step, verdict) = decisions[at]
    expect goal.judge(frames, step - 1) == :open
    expect goal.judge(frames, step) == verdict
  }

  expect drill.is_solved_by(frames) == decisions.all(((_, verdict)) => verdict == :met)
}

test "every list that's one change from the given one, or from a solution, is judged fairly" {
  set_time_limit(2m)
  drill = each(Drill.all)
  plan = if each(false, true) { solution(drill) } else { given_plan(drill) }
  for change in line_edits(drill, plan) + fault_edits(drill, plan) {
    expect_fair_verdicts(drill, edited(plan, change))
  }
}

test "a list that's many changes from a solution is judged fairly" (
  drill: Drill,
  choices: List<(Bool, u16)>,
) {
  var plan = solution(drill)
  for (is_fault, choice) in choices {
    edits = if is_fault { fault_edits(drill, plan) } else { line_edits(drill, plan) }
    if not edits.is_empty() { plan = edited(plan, edits[Int(choice) % edits.size]) }
    expect_fair_verdicts(drill, plan)
  }
}

const relocking: [Order] = [
  :cancel(:s1_pf2), :cancel(:s5_main), :request(:s1_pf2), :request(:s1_pf1), :request(:s5_main),
  :move(:kalyan_fast),
]

// Whether the train passes a signal that a failure has put back at any time before, on any lock.
fn passes_any_put_back(frames: [Frame], train: Train) -> Bool {
  var dropped = List<Signal>()
  for step in 1..frames.size {
    if signal_put_back(frames[step - 1], frames[step]) is some(signal) { dropped.push(signal) }
    if frames[step].railway.place(train).route() is some(route) {
      if frames[step - 1].railway.place(train).signal() == route.signal
          and dropped.has(route.signal) {
        return true
      }
    }
  }

  false
}

test "however its routes are cancelled and locked again, Back to red never denies what happened" {
  set_time_limit(2m)
  var plan = given_plan(:put_back)
  for (step, section) in each(
    [(9, Section.t1), (11, Section.t3)],
    [(9, Section.t1), (24, Section.t1)],
    [(5, Section.t3), (15, Section.pf2)],
  ) {
    plan = edited(plan, :fail_detector(step, section, true))
  }

  for at in 2..6 { plan.insert(at, each(relocking)) }
  expect_fair_verdicts(:put_back, plan)

  frames = run(start(:put_back), plan)
  verdict = Goal.passes_after_repair(:kalyan_fast).judge(frames, frames.size - 1)
  expect (verdict == :missed("It never passes a signal that was put back."))
    != passes_any_put_back(frames, :kalyan_fast)
}
