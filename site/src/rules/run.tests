import ./layout { Section }
import ./plan { Fault, Order }
import ./waits { signal_holding }

fn events(frames: [Frame]) -> List<Event> { frames[1..].map(frame => frame.event) }

fn step_of(frames: [Frame], event: Event) -> Int {
  frames.find_where(frame => frame.event == event) else panic("it never happened")
}

fn failure(step: Int, section: Section) -> Fault { Fault { step, section, has_failed: true } }

fn repair(step: Int, section: Section) -> Fault { Fault { step, section, has_failed: false } }

const one_train = Railway([(:kalyan_slow, :da)])
const into_loop: List<Order> = [:request(:s1_pf1), :move(:kalyan_slow)]

test "a route is checked, set, locked, cleared, used and released in separate steps" {
  expect events(run(one_train, Plan(into_loop))) == [
    :read(:request(:s1_pf1)),
    :check_passed(:s1_pf1),
    :switch_moved(:s1_pf1, :w101, :reverse),
    :locked(:s1_pf1),
    :cleared(:s1_pf1),
    :read(:move(:kalyan_slow)),
    :advanced(:kalyan_slow, :standing(:da)),
    :advanced(:kalyan_slow, :running(:s1_pf1, 0)),
    :advanced(:kalyan_slow, :running(:s1_pf1, 1)),
    :released(:s1_pf1, :t1),
  ]
}

test "a request that has to wait is checked again when the diamond unlocks" {
  frames = run(
    Railway([(:panvel_local, :pf2), (:csmt_fast, :um)]),
    Plan([:request(:s5_harbour), :request(:s2_pf3), :move(:csmt_fast), :move(:panvel_local)]),
  )
  expect frames[7].event == :check_failed(:s2_pf3)
  expect signal_holding(frames[8], :csmt_fast) == Signal.s2
  expect step_of(frames, :check_passed(:s2_pf3)) == step_of(frames, :released(:s5_harbour, :xt)) + 1
  expect step_of(frames, :cleared(:s2_pf3)) < step_of(frames, :released(:s5_harbour, :dh))
}

test "a signal serves its requests in order, even if a later one is free" {
  railway = Railway([(:kalyan_slow, :pf1), (:kalyan_fast, :da)])
  frames = run(railway, Plan([:request(:s1_pf1), :request(:s1_pf2)]))
  expect events(frames) == [
    :read(:request(:s1_pf1)),
    :check_failed(:s1_pf1),
    :read(:request(:s1_pf2)),
  ]
}

test "a detector that fails after the check stops the switch from moving" {
  frames = run(one_train, Plan(into_loop, faults: [failure(3, :t1)]))
  expect events(frames)[1..] == [
    :check_passed(:s1_pf1),
    :detector(:t1, true),
    :check_failed(:s1_pf1),
    :read(:move(:kalyan_slow)),
  ]
}

test "a detector that fails under a train keeps its section locked until it's repaired" {
  frames = run(one_train, Plan(into_loop, faults: [failure(8, :t1), repair(99, :t1)]))
  expect events(frames)[9..] == [
    :advanced(:kalyan_slow, :running(:s1_pf1, 1)),
    :detector(:t1, false),
    :released(:s1_pf1, :t1),
  ]
}

test "an empty plan has only its start" { expect run(one_train, Plan([])).size == 1 }

test "any plan comes to an end, with every line read and no train left halfway" (
  berths: List<(Train, Signal)>,
  orders: List<Order>,
  faults: List<(u8, Section, Bool)>,
) {
  plan = Plan(orders, faults: faults.map(((step, section, has_failed)) => Fault {
    step,
    section,
    has_failed,
  }))

  frames = run(Railway(berths.map(((train, signal)) => (train, signal.berth))), plan)
  end = frames[frames.size - 1]
  expect end.lines_read == orders.size and end.faults_done == faults.size
  expect Train.all.all(train => end.railway.place(train).route() is none)
}

test "two trains that are let go together take turns" {
  plan = Plan([:request(:s5_harbour), :request(:s2_pf3), :move(:csmt_fast), :move(:panvel_local)])
  frames = run(Railway([(:panvel_local, :pf2), (:csmt_fast, :um)]), plan)
  movers = frames[step_of(frames, :cleared(:s2_pf3))..].filter_map(frame => {
    if frame.event is :advanced(train, _) { train } else { none }
  })

  expect movers[..3] == [:csmt_fast, :panvel_local, :csmt_fast]
}
