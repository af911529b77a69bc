import ./helpers { DrawnFault, failure, faults_from }
import ./plan { Order, Plan }
import ./railway { Railway }
import ./run { run }
import ./trains { Train }

test "a route's obstacles are listed in the order that a train meets them" {
  var railway = Railway([(:csmt_slow, :pf4)])
  expect railway.apply(:move_switch(:w103, :reverse)) and railway.apply(:lock(:s5_harbour))
  expect railway.apply(:set_failed(:xt, true))
  expect obstacles(railway.interlocking, :s2_pf4) == [
    :failed(:xt),
    :locked(:xt, :s5_harbour),
    :wrong_lie(:w105, :reverse),
    :occupied(:pf4),
  ]
  expect obstacles(railway.interlocking, :s5_harbour) == [:failed(:xt)]
}

test "a signal says which phase comes next" {
  frames = run(Railway([]), Plan([:request(:s1_pf1)]))
  expect frames.map(now => status(now, :s1)) == [
    :unrequested,
    :waiting(:s1_pf1, :check),
    :waiting(:s1_pf1, :set),
    :waiting(:s1_pf1, :lock),
    :waiting(:s1_pf1, :clear),
    :clear(:s1_pf1),
  ]
}

test "a home signal is yellow until the starter beyond it clears" {
  frames = run(Railway([]), Plan([:request(:s1_pf2), :request(:s3_main), :request(:s5_main)]))
  expect aspect(frames[frames.size - 1].railway.interlocking, :s1) == :yellow
  through = run(Railway([]), Plan([:request(:s1_pf2), :request(:s5_main)]))
  expect aspect(through[through.size - 1].railway.interlocking, :s1) == :green
}

test "a green home signal drops to yellow at the step when the starter is put back" {
  plan = Plan([:request(:s5_main), :request(:s1_pf2)], faults: [failure(9, :dm)])
  shown = run(Railway([]), plan)
    .map(now => (aspect(now.railway.interlocking, :s1), aspect(now.railway.interlocking, :s5)))
  expect shown[7..] == [(:red, :green), (:green, :green), (:yellow, :red)]
}

test "once a run has settled, no requested signal is red without a reason" (
  berths: List<(Train, Signal)>,
  orders: List<Order>,
  faults: List<DrawnFault>,
) {
  plan = Plan(orders, faults: faults_from(faults))
  frames = run(Railway(berths.map(((train, signal)) => (train, signal.berth))), plan)
  end = frames[frames.size - 1]
  for signal in Signal.all {
    :waiting(route, _) = status(end, signal) else continue
    expect obstacles(end.railway.interlocking, route).any(it => it is not :wrong_lie(_, _))
  }
}
