import ../rules/drills { given_plan }
import ../rules/goals { Verdict }
import ../rules/helpers { failure, repair, solution }
import ../rules/layout { Lie, Signal, Switch }
import ../rules/plan { Order }
import ../rules/waits { signal_holding, signal_put_back }

type Edit =
  | remove(line: Size)
  | move(line: Size, to: Size)
  | replace(line: Size, Order)
  | insert(at: Size, Order)
  | fail_detector(step: Int, Section, is_repaired: Bool)

// Every way to remove, move, replace or add one line.
fn line_edits(drill: Drill, plan: Plan) -> List<Edit> {
  orders = Route.all.map(route => Order.request(route))
    + Route.all.map(route => Order.cancel(route))
    + Switch.all.flat_map(switch => Lie.all.map(lie => Order.switch(switch, lie)))
    + start(drill).trains().map(train => Order.move(train))
  var edits = List<Edit>()
  for line in 0..plan.lines.size {
    edits.push(:remove(line))
    for to in 0..plan.lines.size {
      if to != line { edits.push(:move(line, to)) }
    }

    for order in orders { edits.push(:replace(line, order)) }
  }

  for at in 0..=plan.lines.size {
    for order in orders { edits.push(:insert(at, order)) }
  }

  edits
}

// Every detector failing at every step, for good or for one step, after the plan's own faults.
fn fault_edits(drill: Drill, plan: Plan) -> List<Edit> {
  var edits = List<Edit>()
  for step in 1..run(start(drill), plan).size {
    for section in Section.all {
      edits.extend([:fail_detector(step, section, false), :fail_detector(step, section, true)])
    }
  }

  edits
}

fn edited(take plan: Plan, change: Edit) -> Plan {
  match change {
    :remove(line) => _ = plan.lines.remove(line)
    :move(line, to) => {
      moved = plan.lines.remove(line)
      plan.lines.insert(to, moved)
    }
    :replace(line, order) => plan.lines[line].order = order
    :insert(at, order) => plan.insert(at, order)
    :fail_detector(step, section, is_repaired) => {
      plan.faults.push(failure(step, section))
      if is_repaired { plan.faults.push(repair(step + 1, section)) }
    }
  }

  plan
}

fn solves(drill: Drill, change: Edit) -> Bool {
  drill.is_solved_by(run(start(drill), edited(given_plan(drill), change)))
}

fn solving_edits(drill: Drill) -> List<Edit> {
  line_edits(drill, given_plan(drill)).filter(change => solves(drill, change))
}

test "one change solves The diamond only if it gets the fast's route asked for first" {
  expect solving_edits(:diamond)
    == List.filled_by(5, at => Edit.move(0, at + 1)) + [:move(1, 0), :insert(0, :request(:s2_pf4))]
}

test "one change solves Nobody asked only if it adds the missing request" {
  expect solving_edits(:forgotten) == List.filled_by(6, at => Edit.insert(at, :request(:s3_main)))
}

test "one change solves Safe, but wrong only if it asks for the harbour line first" {
  expect solving_edits(:wrong_line) == [
    :move(0, 2), :move(0, 3), :move(0, 4), :move(0, 5), :move(2, 0),
    :insert(0, :request(:s5_harbour)),
  ]
}

test "one change solves Gridlock only if it sends the Panvel local to platform 1" {
  to_loop = Order.request(:s1_pf1)
  expect solving_edits(:gridlock)
    == [:replace(2, to_loop), :insert(0, to_loop), :insert(1, to_loop), :insert(2, to_loop)]
}

test "no change of one line solves the other drills" {
  expect solving_edits(each(Drill.dead_detector, Drill.put_back, Drill.diversion, Drill.free_play))
    == []
}

test "a fault solves Back to red just when it's in a clear route, and is repaired" {
  frames = run(start(:put_back), given_plan(:put_back))
  var solutions = 0
  for change in fault_edits(:put_back, given_plan(:put_back)) {
    :fail_detector(step, section, is_repaired) = change else continue
    interlocking = frames[step - 1].railway.interlocking
    is_clear = Route.all.any(route => interlocking.stage(route) == :cleared and route.uses(section))
    expect solves(:put_back, change) == (is_clear and is_repaired)
    if is_clear and is_repaired { solutions += 1 }
  }

  expect solutions > 0
}

// The step that decides a goal, and its verdict in words, worked out from where the trains are.
fn decision(goal: Goal, frames: [Frame]) -> (Size, Verdict) {
  for step in 1..frames.size {
    if decided_by(goal, frames, step) is some(verdict) { return (step, verdict) }
  }

  (frames.size - 1, verdict_at_end(goal, frames))
}

fn decided_by(goal: Goal, frames: [Frame], step: Int) -> Verdict? {
  (was, now) = (frames[step - 1], frames[step])
  (before, after) = (was.railway.interlocking, now.railway.interlocking)
  match goal {
    :all_home => {
      for train in was.railway.trains() {
        if now.railway.place(train) != :away or was.railway.place(train) == :standing(train.exit) {
          continue
        }

        town = match was.railway.place(train) {
          :standing(:dm) => "Kalyan"
          :standing(:dh) => "Panvel"
          else => "CSMT"
        }

        return :missed("{train.label} has gone to {town}.")
      }

      if now.railway.trains().is_empty() { return :met }
    }
    :never_held(train) => {
      if signal_holding(now, train) is some(signal) {
        return :missed("{signal.label} holds it at step {step}.")
      }

      if now.railway.place(train) == :away { return :met }
    }
    :first_over_diamond(train, signal) => {
      if now.railway.train_on(:xt) == train { return :met }
      if now.event is :locked(route) and route.sections.has(:xt) and route.signal != signal {
        return :missed("XT is locked for {route.label()} at step {step}.")
      }
    }
    :stays_failed(section) => if not after.has_failed(section) {
      return :missed("Its detector works at step {step}.")
    }
    :signal_put_back => {
      is_any_dropped = Signal.all.any(
        signal => before.cleared_route(signal) is not none and after.cleared_route(signal) is none
      )
      if is_any_dropped and now.event is :detector(_, true) { return :met }
    }
    :passes_after_repair(train) => {
      signal = try was.railway.place(train).signal()
      has_passed = now.railway.place(train) != was.railway.place(train)
      if has_passed and dropped_signals(frames[..step]).has(signal) { return :met }
    }
    :diverted(train, from, to) => {
      has_passed = was.railway.place(train).signal() == to.signal
        and now.railway.place(train) == :running(to, 0)
      if has_passed and is_taken_back(frames[..step], from) { return :met }
    }
  }

  none
}

// The signals that have had a failure in their clear route since they last had a route locked.
fn dropped_signals(seen: [Frame]) -> List<Signal> {
  var dropped = List<Signal>()
  for step, frame in seen {
    if frame.event is :locked(route) { dropped.retain(signal => signal != route.signal) }
    :detector(section, true) = frame.event else continue
    before = seen[step - 1].railway.interlocking
    dropped += Signal.all.filter(
      signal => before.cleared_route(signal) is some(route) and route.uses(section)
    )
  }

  dropped
}

// Whether a Cancel was read after the route was locked, and before a train had entered it.
fn is_taken_back(seen: [Frame], route: Route) -> Bool {
  var is_locked = false
  for frame in seen {
    if frame.event == :read(:cancel(route)) and is_locked { return true }
    if frame.event == :locked(route) { is_locked = true }
    if Train.all.any(train => frame.railway.place(train).route() == route) { is_locked = false }
  }

  false
}

fn verdict_at_end(goal: Goal, frames: [Frame]) -> Verdict {
  match goal {
    :all_home => {
      names = frames[frames.size - 1].railway.trains().map(train => "{train.label}")
      (others, last) = (names[..names.size - 1].join(", "), names[names.size - 1])
      :missed(
        if others == "" { "{last} is still here." } else { "{others} and {last} are still here." }
      )
    }
    :never_held(_) => :missed("It never gets through.")
    :first_over_diamond(_, signal) => :missed("It never passes {signal.label}.")
    :stays_failed(_) => :met
    :signal_put_back => :missed("None was put back.")
    :passes_after_repair(train) => :missed(why_not_after_repair(frames, train))
    :diverted(_, from, _) => if is_taken_back(frames, from) {
      :missed("It doesn't pass S1 for PF1 after S1 → PF2 is cancelled.")
    } else {
      :missed("S1 → PF2 is never cancelled while it's locked.")
    }
  }
}

// Going back from the end, each Cancel of a dropped signal that the train goes on to pass replaces
// the one after it.
fn why_not_after_repair(frames: [Frame], train: Train) -> Text {
  var why = "It never passes a signal that was put back.", passed = List<Signal>()
  for step in reverse 1..frames.size {
    if frames[step].railway.place(train).route() is some(route) { passed.push(route.signal) }
    :read(:cancel(route)) = frames[step].event else continue
    signal = route.signal
    is_taken = frames[step - 1].railway.interlocking.stage(route) is :locked | :cleared
    if is_taken and passed.has(signal) and dropped_signals(frames[..step]).has(signal) {
      why = "{route.label()} was cancelled at step {step}, so the train passes {signal.label} on a new lock."
    }
  }

  why
}

fn expect_fair_verdicts(drill: Drill, plan: Plan) {
  frames = run(start(drill), plan)
  if frames.size == 1 { return }
  decisions = goals_of(drill).map(goal => decision(goal, frames))
  for at, goal in goals_of(drill) {
    (step, verdict) = decisions[at]
    expect goal.judge(frames, step - 1) == :open
    expect goal.judge(frames, step) == verdict
  }

  expect drill.is_solved_by(frames) == decisions.all(((_, verdict)) => verdict == :met)
}

test "every list that's one change from the given one, or from a solution, is judged fairly" {
  set_time_limit(2m)
  drill = each(Drill.all)
  plan = if each(false, true) { solution(drill) } else { given_plan(drill) }
  for change in line_edits(drill, plan) + fault_edits(drill, plan) {
    expect_fair_verdicts(drill, edited(plan, change))
  }
}

test "a list that's many changes from a solution is judged fairly" (
  drill: Drill,
  choices: List<(Bool, u16)>,
) {
  var plan = solution(drill)
  for (is_fault, choice) in choices {
    edits = if is_fault { fault_edits(drill, plan) } else { line_edits(drill, plan) }
    if not edits.is_empty() { plan = edited(plan, edits[Int(choice) % edits.size]) }
    expect_fair_verdicts(drill, plan)
  }
}

const relocking: [Order] = [
  :cancel(:s1_pf2), :cancel(:s5_main), :request(:s1_pf2), :request(:s1_pf1), :request(:s5_main),
  :move(:kalyan_fast),
]

// Whether the train passes a signal that a failure has put back at any time before, on any lock.
fn passes_any_put_back(frames: [Frame], train: Train) -> Bool {
  var dropped = List<Signal>()
  for step in 1..frames.size {
    if signal_put_back(frames[step - 1], frames[step]) is some(signal) { dropped.push(signal) }
    if frames[step].railway.place(train).route() is some(route) {
      if frames[step - 1].railway.place(train).signal() == route.signal
          and dropped.has(route.signal) {
        return true
      }
    }
  }

  false
}

test "however its routes are cancelled and locked again, Back to red never denies what happened" {
  set_time_limit(2m)
  var plan = given_plan(:put_back)
  for (step, section) in each(
    [(9, Section.t1), (11, Section.t3)],
    [(9, Section.t1), (24, Section.t1)],
    [(5, Section.t3), (15, Section.pf2)],
  ) {
    plan = edited(plan, :fail_detector(step, section, true))
  }

  for at in 2..6 { plan.insert(at, each(relocking)) }
  expect_fair_verdicts(:put_back, plan)

  frames = run(start(:put_back), plan)
  verdict = Goal.passes_after_repair(:kalyan_fast).judge(frames, frames.size - 1)
  expect (verdict == :missed("It never passes a signal that was put back."))
    != passes_any_put_back(frames, :kalyan_fast)
}
