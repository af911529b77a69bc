import ./faults { add_fault, remove_fault }
import ./goals { Verdict }
import ./helpers { failure, repair, solution }
import ./layout { Route, Section }
import ./plan { Order }
import ./run { run }
import ./trains { Train }
import ./waits { signal_holding }

fn verdicts(drill: Drill, plan: Plan) -> List<Verdict> {
  frames = run(start(drill), plan)
  goals_of(drill).map(goal => goal.judge(frames, frames.size - 1))
}

fn opening(drill: Drill) -> Frame { run(start(drill), given_plan(drill))[drill.opening_step] }

test "every drill can be solved" {
  drill = each(Drill.all)
  expect verdicts(drill, solution(drill)).all(verdict => verdict == :met)
}

test "free play can be done without holding a single train, as its lesson asks" {
  frames = run(start(:free_play), solution(:free_play))
  expect frames.all(now => Train.all.all(train => signal_holding(now, train) is none))
}

test "no drill is solved as it's given, and each says why" {
  expect Drill.all.map(drill => verdicts(drill, given_plan(drill))[0]) == [
    :missed("S2 holds it at step 6."),
    :missed("Kalyan slow is still here."),
    :met,
    :missed("Kalyan fast has gone to Panvel."),
    :missed("None was put back."),
    :missed("Kalyan slow, Panvel local, CSMT fast, CSMT slow and Ladies special are still here."),
    :missed("Kalyan fast is still here."),
    :open,
  ]
  expect verdicts(:dead_detector, given_plan(:dead_detector))[1]
    == :missed("Ladies special is still here.")
}

test "each drill opens on what its brief describes" {
  expect signal_holding(opening(:diamond), :csmt_fast) == Signal.s2
  expect signal_holding(opening(:forgotten), :kalyan_slow) == Signal.s3
  expect signal_holding(opening(:dead_detector), :ladies_special) == Signal.s2
  expect opening(:wrong_line).railway.interlocking.cleared_route(:s5) is some(:s5_main)
  expect opening(:put_back).event == :cleared(:s1_pf2)
  expect signal_holding(opening(:diversion), :kalyan_fast) == Signal.s1
  stuck = opening(:gridlock)
  expect stuck.railway.trains().count(train => signal_holding(stuck, train) is not none) == 5
  expect run(start(:gridlock), given_plan(:gridlock)).last() == stuck
}

test "repairing the dead detector, or removing its failure, doesn't count" {
  var repaired = given_plan(:dead_detector), removed = given_plan(:dead_detector)
  add_fault(edit repaired, 1, repair(5, :pf3))
  remove_fault(edit removed, 0)
  expect verdicts(:dead_detector, repaired) == [:missed("Its detector works at step 5."), :met]
  expect verdicts(:dead_detector, removed) == [:missed("Its detector works at step 1."), :met]
}

test "a detector that worked for a while isn't said to be working once it has failed again" {
  var plan = solution(:dead_detector)
  add_fault(edit plan, 1, repair(5, :pf3))
  add_fault(edit plan, 2, failure(6, :pf3))
  expect verdicts(:dead_detector, plan) == [:missed("Its detector works at step 5."), :met]
}

test "a train that's never told to move doesn't count as never held" {
  expect verdicts(:diamond, Plan([:request(:s2_pf4)]))[0] == :missed("It never gets through.")
}

// The verdict on "CSMT fast is first over the diamond" at each step.
fn crossing_verdicts(plan: Plan) -> List<Verdict> {
  frames = run(start(:diamond), plan)
  List.filled_by(frames.size, step => goals_of(:diamond)[2].judge(frames, step))
}

test "being first over the diamond is missed from when XT is locked for another signal" {
  missed = Verdict.missed("XT is locked for S5 → Harbour at step 4.")
  expect crossing_verdicts(given_plan(:diamond))
    == List.filled(4, Verdict.open) + List.filled(41, missed)

  // That counts even with no train at the other signal.
  expect crossing_verdicts(Plan([:request(:s3_harbour)])).last()
    == Verdict.missed("XT is locked for S3 → Harbour at step 5.")
}

test "it's met from when the fast passes S2, and stays met when the local follows" {
  expect crossing_verdicts(solution(:diamond))
    == List.filled(9, Verdict.open) + List.filled(36, Verdict.met)
}

test "it's missed at the end of a run in which neither happens, but an empty list isn't judged" {
  expect crossing_verdicts(Plan([:request(:s2_pf3)]))
    == List.filled(4, Verdict.open) + [Verdict.missed("It never passes S2.")]
  expect verdicts(:diamond, Plan([])) == [:open, :open, :open]
}

// The verdict on "Kalyan fast passes that signal after the repair" at each step.
fn repair_verdicts(drill: Drill, plan: Plan) -> List<Verdict> {
  frames = run(start(drill), plan)
  List.filled_by(frames.size, step => goals_of(:put_back)[2].judge(frames, step))
}

fn failing_briefly(section: Section, step: Int) -> List<Fault> {
  [failure(step, section), repair(step + 1, section)]
}

test "passing after the repair is met from when the train passes the signal that was put back" {
  (section, passing) = each((Section.t1, 13), (Section.dm, 18))
  plan = Plan { ..given_plan(:put_back), faults: failing_briefly(section, 9) }
  expect repair_verdicts(:put_back, plan)
    == List.filled(passing, Verdict.open) + List.filled(27 - passing, Verdict.met)
  expect Drill.put_back.is_solved_by(run(start(:put_back), plan))
}

test "with no repair, it's missed at the end" {
  plan = Plan { ..given_plan(:put_back), faults: [failure(9, :t1)] }
  expect repair_verdicts(:put_back, plan)
    == List.filled(11, Verdict.open)
      + [Verdict.missed("It never passes a signal that was put back.")]
}

test "a signal that's cleared again and put back behind the train doesn't count" {
  var plan = given_plan(:put_back)
  plan.insert(4, :request(:s1_pf2))
  plan.faults = failing_briefly(:t1, 99)
  expect verdicts(:put_back, plan)
    == [:met, :met, :missed("It never passes a signal that was put back.")]
}

test "nor does one that was put back for an earlier train, before its route was locked again" {
  orders: List<Order> = [
    :request(:s5_main), :move(:panvel_local),
    :request(:s1_pf2), :move(:kalyan_fast), :request(:s5_main), :move(:kalyan_fast),
  ]
  plan = Plan(orders, faults: failing_briefly(:dm, 5))
  frames = run(start(:free_play), plan)
  expect goals_of(:put_back)[0].judge(frames, 5) == :met
  expect frames[frames.size - 1].railway.place(:kalyan_fast) == :away
  expect not repair_verdicts(:free_play, plan).has(:met)
}

test "a cancellation isn't a failure putting a signal back" {
  expect verdicts(:put_back, Plan([:request(:s5_main), :request(:s1_pf2), :cancel(:s5_main)])) == [
    :missed("None was put back."),
    :missed("Kalyan fast is still here."),
    :missed("It never passes a signal that was put back."),
  ]
}

test "a signal that's put back and then cancelled isn't passed after the repair on its next lock" {
  (route, section, last_step) =
    each((Route.s1_pf2, Section.t1, 38), (Route.s5_main, Section.t3, 35))
  var plan = Plan { ..given_plan(:put_back), faults: failing_briefly(section, 9) }
  plan.insert(2, :cancel(route))
  plan.insert(3, :request(route))
  missed = on_new_lock(route, 12)
  expect verdicts(:put_back, plan) == [:met, :met, missed]
  expect repair_verdicts(:put_back, plan) == List.filled(last_step, Verdict.open) + [missed]
}

fn on_new_lock(route: Route, step: Int) -> Verdict {
  :missed(
    "{route.label()} was cancelled at step {step}, so the train passes {route.signal.label} on a new lock."
  )
}

// The last verdict when these lines come between Back to red's two requests and its two movements.
fn verdict_with(orders: [Order], faults: List<Fault>) -> Verdict {
  given = given_plan(:put_back).lines.map(line => line.order)
  verdicts(:put_back, Plan(given[..2] + orders + given[2..], faults: faults))[2]
}

test "the cancelled route is named, though the new lock is for the signal's other route" {
  expect verdict_with([:cancel(:s1_pf2), :request(:s1_pf1)], failing_briefly(:t1, 9))
    == on_new_lock(:s1_pf2, 12)
}

test "of two cancellations that fit, the earlier is named, though its signal is passed later" {
  orders: List<Order> = [:cancel(:s5_main), :cancel(:s1_pf2), :request(:s1_pf2), :request(:s5_main)]
  expect verdict_with(orders, failing_briefly(:t1, 9) + failing_briefly(:t3, 11))
    == on_new_lock(:s5_main, 15)
}

test "a cancellation doesn't fit unless its lock was put back, and the train then passes" {
  again: List<Order> = [:cancel(:s1_pf2), :request(:s1_pf2)]
  never_passes = Verdict.missed("It never passes a signal that was put back.")
  expect verdict_with(again, []) == never_passes
  expect verdict_with([:cancel(:s1_pf2)], failing_briefly(:t1, 9)) == never_passes

  // These fill the time release, so that the second Cancel finds the second lock.
  idle = List.filled(6, Order.cancel(:s6_city))
  expect verdict_with(again + idle + again, failing_briefly(:t1, 23)) == on_new_lock(:s1_pf2, 26)
}

// The verdict on "Kalyan fast is diverted to platform 1" at each step, with the drill's own fault.
fn diversion_verdicts(orders: [Order]) -> List<Verdict> {
  frames = run(start(:diversion), Plan(orders, faults: given_plan(:diversion).faults))
  List.filled_by(frames.size, step => goals_of(:diversion)[1].judge(frames, step))
}

const never_cancelled = Verdict.missed("S1 → PF2 is never cancelled while it's locked.")

const through_loop: List<Order> = [
  :request(:s1_pf1), :move(:kalyan_fast), :request(:s3_main), :move(:kalyan_fast),
]

test "the diversion is met from when the train passes S1 for PF1, after the cancellation" {
  expect diversion_verdicts(solution(:diversion).lines.map(line => line.order))
    == List.filled(33, Verdict.open) + List.filled(13, Verdict.met)
}

test "it's missed at the end if the route was edited out, withdrawn, or cancelled too late" {
  expect diversion_verdicts(through_loop) == List.filled(26, Verdict.open) + [never_cancelled]

  withdrawn: List<Order> = [
    :cancel(:s6_city), :cancel(:s6_city), :cancel(:s6_city), :request(:s1_pf2), :cancel(:s1_pf2),
  ]
  expect verdicts(:diversion, Plan(withdrawn + through_loop, faults: given_plan(:diversion).faults))
    == [:met, never_cancelled]
  expect verdicts(:diversion, Plan(through_loop + [:request(:s1_pf2), :cancel(:s1_pf2)]))
    == [:met, :missed("It doesn't pass S1 for PF1 after S1 → PF2 is cancelled.")]
}

test "Change of platform can be solved without its failure" {
  plan = Plan([Order.request(:s1_pf2), Order.cancel(:s1_pf2)] + through_loop)
  expect verdicts(:diversion, plan) == [:met, :met]
}

test "an empty list with a detector fault is judged" {
  plan = Plan([], faults: given_plan(:dead_detector).faults)
  expect verdicts(:dead_detector, plan) == [:met, :missed("Ladies special is still here.")]
}

fn every_order_of(orders: [Order]) -> List<List<Order>> {
  if orders.is_empty() { return [[]] }
  every_order_of(orders[1..])
    .flat_map(rest => List.filled_by(orders.size, at => { rest[..at] + [orders[0]] + rest[at..] }))
}

fn first_on_diamond(frames: [Frame]) -> Train? {
  frames.filter_map(frame => frame.railway.train_on(:xt)).first()
}

fn step_passing_s2(frames: [Frame]) -> Int {
  frames.find_where(frame => frame.event == :advanced(:csmt_fast, :standing(:um)))
    else panic("it never passed")
}

test "every order of the diamond's lines that solves it gets the fast across first, and sooner" {
  given = given_plan(:diamond)
  to_beat = step_passing_s2(run(start(:diamond), given))
  var solutions = 0
  for orders in every_order_of(given.lines.map(line => line.order)) {
    frames = run(start(:diamond), Plan(orders))
    if not Drill.diamond.is_solved_by(frames) { continue }
    solutions += 1
    expect first_on_diamond(frames) == Train.csmt_fast
    expect step_passing_s2(frames) < to_beat
  }

  expect solutions > 0
}
