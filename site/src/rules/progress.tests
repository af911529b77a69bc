import ./drills { Drill, given_plan, start }
import ./layout { Lie, Switch }
import ./railway { Railway }
import ./run { run }
import ./trains { Train }

const one_train = Railway([(:kalyan_slow, :da)])

test "of two equal movements, it's the later one that's still waiting" {
  plan = Plan([:move(:kalyan_slow), :move(:kalyan_slow), :request(:s1_pf2), :request(:s1_pf2)])
  frames = run(one_train, plan)
  states = [2, frames.size - 1].map(
    step => [0, 1, 2, 3].map(index => line_state(frames[..step + 1], plan, index))
  )
  expect states[0] == [:waiting, :waiting, :unread, :unread]
  expect states[1] == [:done, :waiting, :done, :waiting]
  expect [0, 1, 2, 3].map(index => step_reading(frames, index)) == [1, 2, 3, 11]
}

test "two runs part at the first line that differs" {
  first = run(one_train, Plan([:request(:s1_pf2), :request(:s5_main)]))
  second = run(one_train, Plan([:request(:s1_pf2), :request(:s6_city)]))
  expect last_shared_step(first, second, 8) == 4
  expect last_shared_step(first, second, 3) == 3
  expect last_shared_step(first, run(one_train, Plan([])), 8) == 0
}

// With only three, a trainee's clicks often come back to the same detector.
const clicked: [Section] = [:t1, :xt, :pf3]

type Click =
  | toggle(step: u8, detector: u8)
  | remove_fault(u8)
  | swap_lines(u8, u8)
  | cancel(line: u8)

test "a new fault is the very next step, and faults alternate and keep their steps" (
  drill: Drill,
  clicks: List<Click>,
) {
  var plan = given_plan(drill)
  for click in clicks {
    was = run(start(drill), plan)
    match click {
      :toggle(at, detector) => {
        (step, section) = (Int(at) % was.size, clicked[Int(detector) % clicked.size])
        toggle_after(edit plan, was, step, section)
        now = run(start(drill), plan)
        expect now[..step + 1] == was[..step + 1]
        expect now[step + 1].event
          == :detector(section, not was[step].railway.interlocking.has_failed(section))
      }
      :remove_fault(at) => if not plan.faults.is_empty() {
        plan.remove_fault(Int(at) % plan.faults.size)
      }
      :swap_lines(a, b) => if not plan.lines.is_empty() {
        plan.lines.swap(Int(a) % plan.lines.size, Int(b) % plan.lines.size)
      }
      :cancel(line) => {
        at = Int(line) % max(plan.lines.size, 1)
        if plan.lines.get(at)?.order is some(:request(route)) {
          plan.insert(at + 1, :cancel(route))
        }
      }
    }

    for section in clicked {
      for index, fault in plan.faults.filter(fault => fault.section == section) {
        expect fault.has_failed == (index % 2 == 0)
      }
    }

    // A fault happens at its own step, or sooner if there's nothing else left to happen.
    frames = run(start(drill), plan)
    for index, fault in plan.faults {
      step = step_of_fault(frames, index)
      expect step == fault.step
        or (step < fault.step and has_ended(frames[step - 1], drill, plan, index))
    }
  }
}

// Whether this is where the run would end, if it had only its first `done` faults.
fn has_ended(now: Frame, drill: Drill, plan: Plan, done: Size) -> Bool {
  run(start(drill), Plan { ..plan, faults: plan.faults[..done] }).last() == now
}

test "a fault that has made way for others keeps its new step when one of them is removed" {
  var plan = given_plan(:put_back)
  for (step, section) in [(1, Section.pf3), (1, Section.t1), (2, Section.xt)] {
    frames = run(start(:put_back), plan)
    toggle_after(edit plan, frames, step, section)
  }

  plan.remove_fault(0)
  expect plan.faults.map(fault => (fault.section, fault.step)) == [(:xt, 3), (:pf3, 4)]
}

// Each line's state at each step, from a model that marks the lines off as it hears of each event.
fn marked_off(frames: [Frame], orders: [Order]) -> List<List<LineState>> {
  var states = List.filled(orders.size, LineState.unread), unentered = List<Route>()
  var marks = List<List<LineState>>(), read = 0
  var lies = [Lie.normal; Switch.all.size], locked = List<Section>(), failed = List<Section>()
  for now in frames {
    match now.event {
      :read(:cancel(route)) => {
        has_worked = unentered.has(route) or mark(edit states, orders, :request(route), :withdrawn)
        unentered.retain(other => other != route)
        states[read] = if has_worked { :done } else { :no_effect }
      }
      :read(:switch(switch, lie)) => {
        is_free = not locked.has(switch.section)
          and not failed.has(switch.section)
          and now.railway.train_on(switch.section) is none
        states[read] = if is_free and lies[Int(switch)] != lie { :done } else { :no_effect }
        if is_free { lies[Int(switch)] = lie }
      }
      :read(_) => states[read] = :waiting
      :switch_moved(_, switch, lie) => lies[Int(switch)] = lie
      :released(_, section) => locked.retain(other => other != section)
      :detector(section, true) => failed.push(section)
      :detector(section, false) => failed.retain(other => other != section)
      :locked(route) => {
        expect mark(edit states, orders, :request(route), :done)
        unentered.push(route)
        locked.extend(route.sections)
      }
      :advanced(train, from) => if from.signal() is some(signal) {
        expect mark(edit states, orders, :move(train), :done)
        unentered.retain(route => route.signal != signal)
      }
      else => {}
    }

    if now.event is :read(_) { read += 1 }
    expect Switch.all.all(switch => now.railway.interlocking.lie(switch) == lies[Int(switch)])

    // That includes a train that isn't in the drill, which only a list saved by hand can name.
    for train in Train.all.filter(train => not now.railway.trains().has(train)) {
      while mark(edit states, orders, :move(train), :train_left) {}
    }

    marks.push(states)
  }

  marks
}

// Marks the oldest such line that's waiting, or returns false if there's none.
fn mark(edit states: List<LineState>, orders: [Order], order: Order, state: LineState) -> Bool {
  for index, listed in orders {
    if listed == order and states[index] == :waiting {
      states[index] = state
      return true
    }
  }

  false
}

fn expect_fair_marks(drill: Drill, orders: [Order], faults: List<Fault> = []) {
  plan = Plan(orders, faults: faults)
  frames = run(start(drill), plan)
  for step, expected in marked_off(frames, orders) {
    expect List.filled_by(orders.size, index => line_state(frames[..step + 1], plan, index))
      == expected
  }
}

test "a line is done once its order has been served as often as it's listed so far" (
  drill: Drill,
  extra: List<Order>,
) {
  expect_fair_marks(drill, given_plan(drill).lines.map(line => line.order) + extra)
}

// With so few, a Cancel often finds its route locked, in use or requested more than once.
const crowded: [Order] = [
  :request(:s1_pf2), :request(:s5_main), :request(:s5_harbour),
  :cancel(:s1_pf2), :cancel(:s5_main), :cancel(:s5_harbour),
  :move(:kalyan_fast), :move(:panvel_local),
]

// Every line is looked at in every step, which would take minutes with thousands of lines.
type Choices = List<u8> where it.size <= 60

test "each line is marked fairly when the same routes are often requested and cancelled" (
  choices: Choices,
) {
  expect_fair_marks(:wrong_line, choices.map(choice => crowded[Int(choice) % crowded.size]))
}

// The crowded routes all run over these.
const contested: [Switch] = [:w101, :w102, :w103]

test "a switch line is marked fairly, among routes and faults that often hold its switch" (
  choices: Choices,
  faults: List<(u8, u8, Bool)>,
) {
  orders = crowded + contested.flat_map(switch => Lie.all.map(lie => Order.switch(switch, lie)))
  expect_fair_marks(
    :wrong_line,
    choices.map(choice => orders[Int(choice) % orders.size]),
    faults: faults.map(((step, which, has_failed)) => Fault {
      step,
      section: contested[Int(which) % contested.size].section,
      has_failed,
    }),
  )
}

test "it's the oldest waiting request that's withdrawn, and not an earlier one that was served" {
  plan = Plan([
    :request(:s1_pf2), :move(:kalyan_slow), :request(:s1_pf2), :request(:s1_pf2), :cancel(:s1_pf2),
  ])
  expect [0, 1, 2, 3, 4].map(index => line_state(run(one_train, plan), plan, index))
    == [:done, :done, :withdrawn, :waiting, :done]
}

test "fixing every fault where it happens puts them in order, and changes no step of the run" (
  drill: Drill,
  faults: List<(i8, Section, Bool)>,
) {
  var plan = given_plan(drill)
  plan.faults = faults.map(((step, section, has_failed)) => Fault { step, section, has_failed })
  frames = run(start(drill), plan)
  fix_faults(edit plan, frames, faults.size)
  expect plan.has_faults_in_order() and run(start(drill), plan) == frames
}
