import ./drills { Drill, given_plan, start }
import ./helpers { DrawnFault, faults_from, one_train }
import ./layout { Lie, Section, Switch }
import ./plan { Fault }
import ./run { run }
import ./trains { Train }

test "of two equal movements, it's the later one that's still waiting" {
  plan = Plan([:move(:kalyan_slow), :move(:kalyan_slow), :request(:s1_pf2), :request(:s1_pf2)])
  frames = run(one_train, plan)
  states = [2, frames.size - 1].map(
    step => [0, 1, 2, 3].map(index => line_state(frames[..step + 1], plan, index))
  )
  expect states[0] == [:waiting, :waiting, :unread, :unread]
  expect states[1] == [:done, :waiting, :done, :waiting]
  expect [0, 1, 2, 3].map(index => step_reading(frames, index)) == [1, 2, 3, 11]
}

test "two runs part at the first line that differs" {
  first = run(one_train, Plan([:request(:s1_pf2), :request(:s5_main)]))
  second = run(one_train, Plan([:request(:s1_pf2), :request(:s6_city)]))
  expect last_shared_step(first, second, 8) == 4
  expect last_shared_step(first, second, 3) == 3
  expect last_shared_step(first, run(one_train, Plan([])), 8) == 0
}

// Each line's state at each step, from a model that marks the lines off as it hears of each event.
fn marked_off(frames: [Frame], orders: [Order]) -> List<List<LineState>> {
  var states = List.filled(orders.size, LineState.unread), unentered = List<Route>()
  var marks = List<List<LineState>>(), read = 0
  var lies = [Lie.normal; Switch.all.size], locked = List<Section>(), failed = List<Section>()
  for now in frames {
    match now.event {
      :read(:cancel(route)) => {
        has_worked = unentered.has(route) or mark(edit states, orders, :request(route), :withdrawn)
        unentered.retain(other => other != route)
        states[read] = if has_worked { :done } else { :no_effect }
      }
      :read(:switch(switch, lie)) => {
        is_free = not locked.has(switch.section)
          and not failed.has(switch.section)
          and now.railway.train_on(switch.section) is none
        states[read] = if is_free and lies[Int(switch)] != lie { :done } else { :no_effect }
        if is_free { lies[Int(switch)] = lie }
      }
      :read(_) => states[read] = :waiting
      :switch_moved(_, switch, lie) => lies[Int(switch)] = lie
      :released(_, section) => locked.retain(other => other != section)
      :detector(section, true) => failed.push(section)
      :detector(section, false) => failed.retain(other => other != section)
      :locked(route) => {
        expect mark(edit states, orders, :request(route), :done)
        unentered.push(route)
        locked.extend(route.sections)
      }
      :advanced(train, from) => if from.signal() is some(signal) {
        expect mark(edit states, orders, :move(train), :done)
        unentered.retain(route => route.signal != signal)
      }
      else => {}
    }

    if now.event is :read(_) { read += 1 }
    expect Switch.all.all(switch => now.railway.interlocking.lie(switch) == lies[Int(switch)])

    // That includes a train that isn't in the drill, which only a list saved by hand can name.
    for train in Train.all.filter(train => not now.railway.trains().has(train)) {
      while mark(edit states, orders, :move(train), :train_left) {}
    }

    marks.push(states)
  }

  marks
}

// Marks the oldest such line that's waiting, or returns false if there's none.
fn mark(edit states: List<LineState>, orders: [Order], order: Order, state: LineState) -> Bool {
  for index, listed in orders {
    if listed == order and states[index] == :waiting {
      states[index] = state
      return true
    }
  }

  false
}

fn expect_fair_marks(drill: Drill, orders: [Order], faults: List<Fault> = []) {
  plan = Plan(orders, faults: faults)
  frames = run(start(drill), plan)
  for step, expected in marked_off(frames, orders) {
    expect List.filled_by(orders.size, index => line_state(frames[..step + 1], plan, index))
      == expected
  }
}

test "a line is done once its order has been served as often as it's listed so far" (
  drill: Drill,
  extra: List<Order>,
) {
  expect_fair_marks(drill, given_plan(drill).lines.map(line => line.order) + extra)
}

// With so few, a Cancel often finds its route locked, in use or requested more than once.
const crowded: [Order] = [
  :request(:s1_pf2), :request(:s5_main), :request(:s5_harbour),
  :cancel(:s1_pf2), :cancel(:s5_main), :cancel(:s5_harbour),
  :move(:kalyan_fast), :move(:panvel_local),
]

// Every line is looked at in every step, which would take minutes with thousands of lines.
type Choices = List<u8> where it.size <= 60

test "each line is marked fairly when the same routes are often requested and cancelled" (
  choices: Choices,
) {
  expect_fair_marks(:wrong_line, choices.map(choice => crowded[Int(choice) % crowded.size]))
}

// The crowded routes all run over these.
const contested: [Switch] = [:w101, :w102, :w103]

test "a switch line is marked fairly, among routes and faults that often hold its switch" (
  choices: Choices,
  faults: List<DrawnFault>,
) {
  orders = crowded + contested.flat_map(switch => Lie.all.map(lie => Order.switch(switch, lie)))
  expect_fair_marks(
    :wrong_line,
    choices.map(choice => orders[Int(choice) % orders.size]),
    faults: faults_from(faults).map(fault => Fault {
      ..fault,
      section: contested[Int(fault.section) % contested.size].section,
    }),
  )
}

test "it's the oldest waiting request that's withdrawn, and not an earlier one that was served" {
  plan = Plan([
    :request(:s1_pf2), :move(:kalyan_slow), :request(:s1_pf2), :request(:s1_pf2), :cancel(:s1_pf2),
  ])
  expect [0, 1, 2, 3, 4].map(index => line_state(run(one_train, plan), plan, index))
    == [:done, :done, :withdrawn, :waiting, :done]
}
