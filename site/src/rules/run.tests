import ./drills { Drill, given_plan, start }
import ./helpers { DrawnFault, failure, faults_from, one_train, repair }
import ./layout { Lie, Section }
import ./plan { Fault, Order }
import ./timeline { steps_held }
import ./waits { aspect, signal_holding }

fn events(frames: [Frame]) -> List<Event> { frames[1..].map(frame => frame.event) }

fn step_of(frames: [Frame], event: Event) -> Int {
  frames.find_where(frame => frame.event == event) else panic("it never happened")
}

const into_loop: List<Order> = [:request(:s1_pf1), :move(:kalyan_slow)]

test "a route is checked, set, locked, cleared, used and released in separate steps" {
  expect events(run(one_train, Plan(into_loop))) == [
    :read(:request(:s1_pf1)),
    :check_passed(:s1_pf1),
    :switch_moved(:s1_pf1, :w101, :reverse),
    :locked(:s1_pf1),
    :cleared(:s1_pf1),
    :read(:move(:kalyan_slow)),
    :advanced(:kalyan_slow, :standing(:da)),
    :advanced(:kalyan_slow, :running(:s1_pf1, 0)),
    :advanced(:kalyan_slow, :running(:s1_pf1, 1)),
    :released(:s1_pf1, :t1),
  ]
}

test "a request that has to wait is checked again when the diamond unlocks" {
  frames = run(
    Railway([(:panvel_local, :pf2), (:csmt_fast, :um)]),
    Plan([:request(:s5_harbour), :request(:s2_pf3), :move(:csmt_fast), :move(:panvel_local)]),
  )
  expect frames[7].event == :check_failed(:s2_pf3)
  expect signal_holding(frames[8], :csmt_fast) == Signal.s2
  expect step_of(frames, :check_passed(:s2_pf3)) == step_of(frames, :released(:s5_harbour, :xt)) + 1
  expect step_of(frames, :cleared(:s2_pf3)) < step_of(frames, :released(:s5_harbour, :dh))
}

test "a signal serves its requests in order, even if a later one is free" {
  railway = Railway([(:kalyan_slow, :pf1), (:kalyan_fast, :da)])
  frames = run(railway, Plan([:request(:s1_pf1), :request(:s1_pf2)]))
  expect events(frames) == [
    :read(:request(:s1_pf1)),
    :check_failed(:s1_pf1),
    :read(:request(:s1_pf2)),
  ]
}

test "a detector that fails after the check stops the switch from moving" {
  frames = run(one_train, Plan(into_loop, faults: [failure(3, :t1)]))
  expect events(frames)[1..] == [
    :check_passed(:s1_pf1),
    :detector(:t1, true),
    :check_failed(:s1_pf1),
    :read(:move(:kalyan_slow)),
  ]
}

test "a detector that fails under a train keeps its section locked until it's repaired" {
  frames = run(one_train, Plan(into_loop, faults: [failure(8, :t1), repair(99, :t1)]))
  expect events(frames)[9..] == [
    :advanced(:kalyan_slow, :running(:s1_pf1, 1)),
    :detector(:t1, false),
    :released(:s1_pf1, :t1),
  ]
}

test "an empty plan has only its start" { expect run(one_train, Plan([])).size == 1 }

test "any plan comes to an end, with every line read and no train left halfway" (
  berths: List<(Train, Signal)>,
  orders: List<Order>,
  faults: List<DrawnFault>,
) {
  plan = Plan(orders, faults: faults_from(faults))
  frames = run(Railway(berths.map(((train, signal)) => (train, signal.berth))), plan)
  end = frames[frames.size - 1]
  expect end.lines_read == orders.size and end.faults_done == faults.size
  expect Train.all.all(train => end.railway.place(train).route() is none)
}

test "two trains that are let go together take turns" {
  plan = Plan([:request(:s5_harbour), :request(:s2_pf3), :move(:csmt_fast), :move(:panvel_local)])
  frames = run(Railway([(:panvel_local, :pf2), (:csmt_fast, :um)]), plan)
  movers = frames[step_of(frames, :cleared(:s2_pf3))..].filter_map(frame => {
    if frame.event is :advanced(train, _) { train } else { none }
  })

  expect movers[..3] == [:csmt_fast, :panvel_local, :csmt_fast]
}

fn free_play(orders: [Order], faults: List<Fault> = []) -> List<Frame> {
  run(start(:free_play), Plan(orders, faults: faults))
}

fn time_steps(frames: [Frame]) -> List<Int> {
  List.filled_by(frames.size, step => Int(step)).filter(step => frames[step].event == :time)
}

fn unlockings(frames: [Frame]) -> List<(Section, Int)> {
  frames.filter_map(frame => {
    :released(_, section) = frame.event else return none
    (section, step_of(frames, frame.event))
  })
}

fn countdown(frames: [Frame], route: Route) -> List<u8> {
  frames.map(frame => frame.railway.interlocking.steps_left(route))
}

test "a route that's cancelled with no train near unlocks before the next line is read" {
  frames = free_play([:request(:s6_city), :cancel(:s6_city), :cancel(:s6_city)])
  expect frames[4..6].map(now => aspect(now.railway.interlocking, :s6)) == [:green, :red]
  expect events(frames)[4..] == [
    :read(:cancel(:s6_city)),
    :released(:s6_city, :t6),
    :released(:s6_city, :ux),
    :read(:cancel(:s6_city)),
  ]
}

test "a route that's cancelled in front of a train keeps its locks for 8 steps of any kind" {
  frames =
    free_play([:request(:s5_main), :cancel(:s5_main), :request(:s5_harbour), :move(:panvel_local)])
  expect countdown(frames, :s5_main)[4..14] == [0, 8, 7, 6, 5, 4, 3, 2, 1, 0]
  expect time_steps(frames) == [9, 10, 11, 12, 13]
  expect unlockings(frames)[..3] == [(:t2, 14), (:t3, 15), (:dm, 16)]
  expect frames[18].event == :switch_moved(:s5_harbour, :w103, :reverse)
  expect frames[21].event == :advanced(:panvel_local, :standing(:pf2))
  expect frames.size - 1 == 30 and steps_held(frames, :panvel_local) == 14
}

test "a train at a home signal that's clear into the platform is in the starter's approach" {
  frames = run(start(:put_back), Plan([:request(:s5_main), :request(:s1_pf2), :cancel(:s5_main)]))
  shown = frames[8..10].map(
    now => (aspect(now.railway.interlocking, :s1), aspect(now.railway.interlocking, :s5))
  )
  expect shown == [(:green, :green), (:yellow, :red)]
  expect time_steps(frames) == [10, 11, 12, 13, 14, 15, 16, 17]
  expect unlockings(frames)[0] == (:t2, 18) and frames.size - 1 == 20

  alone = run(start(:put_back), Plan([:request(:s5_main), :cancel(:s5_main)]))
  expect events(alone)[4..6] == [:read(:cancel(:s5_main)), :released(:s5_main, :t2)]
}

test "cancelling the home signal first takes its train out of the starter's approach" {
  frames = run(
    start(:put_back),
    Plan([:request(:s5_main), :request(:s1_pf2), :cancel(:s1_pf2), :cancel(:s5_main)]),
  )
  expect countdown(frames, :s1_pf2)[9] == 8 and countdown(frames, :s5_main)[10] == 0
  expect unlockings(frames) == [(:t2, 11), (:t3, 12), (:dm, 13), (:t1, 18), (:pf2, 19)]
}

test "a failure that puts the home signal back takes its train out of that approach too" {
  orders: List<Order> = [:request(:s5_main), :request(:s1_pf2), :cancel(:s5_main)]
  frames = run(start(:put_back), Plan(orders, faults: [failure(9, :t1)]))
  expect unlockings(frames) == [(:t2, 11), (:t3, 12), (:dm, 13)] and time_steps(frames) == []
}

test "a Cancel of a route that isn't locked drops its oldest request" {
  frames = free_play([:request(:s2_pf4), :request(:s2_pf3), :request(:s2_pf4), :cancel(:s2_pf4)])
  expect frames[5].requests.map(request => request.route) == [:s2_pf3, :s2_pf4]
  expect events(frames)[7..] == [:cleared(:s2_pf3), :check_failed(:s2_pf4)]
  expect aspect(frames[8].railway.interlocking, :s2) == :yellow
  expect steps_held(frames, :csmt_fast) == 4
}

test "a Cancel takes a locked route before its waiting request, and the next takes the request" {
  frames = free_play([:request(:s5_main), :request(:s5_main), :cancel(:s5_main), :cancel(:s5_main)])
  expect frames[7..9].map(now => now.requests.size) == [1, 0]
  expect countdown(frames, :s5_main)[7..9] == [8, 7]
}

test "a Cancel leaves a route that a train has entered alone, and isn't kept for later" {
  frames = free_play([:request(:s4_pf3), :move(:csmt_slow), :cancel(:s4_pf3)])
  expect events(frames)[14..] == [:read(:cancel(:s4_pf3))]
  expect frames[15].railway == frames[14].railway
  expect frames[15].railway.interlocking.holder(:pf3) == Route.s4_pf3
  expect free_play([:cancel(:s6_city), :request(:s6_city)]).last()?.event == Event.cleared(:s6_city)
}

test "a cancelled route stops unlocking at a failed detector, and never clears on that lock" {
  orders: List<Order> = [:request(:s5_main), :cancel(:s5_main), :request(:s5_main)]
  stuck = free_play(orders, faults: [failure(5, :t3)])
  expect stuck[6].event == :read(:cancel(:s5_main)) and time_steps(stuck) == [9, 10, 11, 12, 13, 14]
  expect unlockings(stuck) == [(:t2, 15)] and stuck.size - 1 == 15

  // A repair that's set past the end comes after the Time steps too.
  expect events(free_play(orders, faults: [failure(5, :t3), repair(each(16, 99), :t3)]))
    == events(stuck) + [
      :detector(:t3, false),
      :released(:s5_main, :t3),
      :released(:s5_main, :dm),
      :check_passed(:s5_main),
      :locked(:s5_main),
      :cleared(:s5_main),
    ]
}

test "a fault that's due takes its step while a route is timing, and counts as one of the 8" {
  frames =
    free_play([:request(:s5_main), :cancel(:s5_main)], faults: [failure(7, :t2), repair(8, :t2)])
  expect time_steps(frames) == [6, 9, 10, 11, 12, 13] and unlockings(frames)[0] == (:t2, 14)
}

test "cancelling the route that no train can reach frees the gridlock" {
  given = given_plan(:gridlock).lines.map(line => line.order)
  frames = run(start(:gridlock), Plan(given + [:cancel(:s3_harbour), :request(:s5_harbour)]))
  expect frames[30].event == :read(:cancel(:s3_harbour))
  expect unlockings(frames[..35]) == [(:t2, 31), (:t3, 32), (:xt, 33), (:dh, 34)]
  expect frames.size - 1 == 122 and Drill.gridlock.is_solved_by(frames)
}

fn lies(frames: [Frame], switch: Switch) -> List<Lie> {
  frames.map(frame => frame.railway.interlocking.lie(switch))
}

test "a switch line moves its switch in the step that reads it" {
  frames = free_play([:switch(:w103, :reverse), :switch(:w103, :reverse), :switch(:w103, :normal)])
  expect lies(frames, :w103) == [:normal, :reverse, :reverse, :normal]
  expect frames[3].railway == frames[0].railway
}

test "a later route sets only the switch that was left lying the wrong way for it" {
  frames = free_play([:switch(:w104, :reverse), :switch(:w105, :reverse), :request(:s4_pf3)])
  expect events(frames)[3..] == [
    :check_passed(:s4_pf3),
    :switch_moved(:s4_pf3, :w105, :normal),
    :locked(:s4_pf3),
    :cleared(:s4_pf3),
  ]
  expect aspect(frames[7].railway.interlocking, :s4) == :yellow
}

test "a switch line's step counts towards a time release" {
  frames = free_play([:request(:s5_main), :cancel(:s5_main), :switch(:w104, :reverse)])
  expect lies(frames, :w104)[5..7] == [:normal, :reverse] and countdown(frames, :s5_main)[6] == 7
  expect time_steps(frames) == [7, 8, 9, 10, 11, 12, 13] and frames.size - 1 == 16
}

test "a switch that's locked stays, and the line isn't kept for when it unlocks" {
  by_hand = Order.switch(:w103, :reverse)
  orders = each(
    [:request(:s5_main), by_hand, :move(:panvel_local)],
    [:request(:s5_main), :cancel(:s5_main), by_hand],
  )
  frames = free_play(orders)
  expect lies(frames, :w103).all(lie => lie == :normal)
  expect frames[frames.size - 1].railway.interlocking.is_available(:t3)
}

test "a switch whose detector has failed stays, and the line isn't kept for the repair" {
  frames = free_play([:switch(:w103, :reverse)], faults: [failure(1, :t3), repair(3, :t3)])
  expect lies(frames, :w103) == [:normal, :normal, :normal, :normal]
}

test "having 105 lie ready saves the CSMT fast one step, and doesn't solve the diamond" {
  var plan = given_plan(:diamond)
  expect steps_held(run(start(:diamond), plan), :csmt_fast) == 15
  plan.insert(0, :switch(:w105, :reverse))
  frames = run(start(:diamond), plan)
  expect events(frames)[18..20] == [:check_passed(:s2_pf4), :locked(:s2_pf4)]
  expect frames.size - 1 == 44 and steps_held(frames, :csmt_fast) == 14
  expect not Drill.diamond.is_solved_by(frames)
}
