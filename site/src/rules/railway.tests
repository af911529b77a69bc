import ./helpers { one_train }

fn open(edit railway: Railway, route: Route) {
  for switch in route.reversed { expect railway.apply(:move_switch(switch, :reverse)) }
  expect railway.apply(:lock(route)) and railway.apply(:clear_signal(route))
}

fn occupied(railway: Railway) -> List<Section> {
  Section.all.filter(section => railway.interlocking.has_train(section))
}

test "a train stays at a red signal" {
  var railway = one_train
  expect railway.apply(:lock(:s1_pf2))
  expect not railway.apply(:advance(:kalyan_slow))
  expect railway.place(:kalyan_slow) == :standing(:da)
}

test "a train covers each section of its route in turn, and then leaves" {
  var railway = Railway([(:panvel_local, :pf2)])
  open(edit railway, :s5_harbour)
  expected: List<List<Section>> = [[:pf2, :t2], [:t2, :t3], [:t3, :xt], [:xt, :dh], [:dh], []]
  for sections in expected {
    expect railway.apply(:advance(:panvel_local))
    expect occupied(railway) == sections
  }

  expect not railway.apply(:advance(:panvel_local))
}

test "a second train can't be put on a section that's taken" {
  railway = Railway([(:kalyan_slow, :da), (:kalyan_fast, :da), (:kalyan_slow, :pf1)])
  expect railway.train_on(:da) == Train.kalyan_slow and occupied(railway) == [:da]
}

test "a detector shows a train just where there is one" (
  standing: List<(Train, Section)>,
  actions: List<Action>,
) {
  var railway = Railway(standing)
  for action in actions {
    _ = railway.apply(action)
    expect occupied(railway) == Section.all.filter(section => railway.train_on(section) is not none)
  }
}
