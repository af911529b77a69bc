// Moves the route's switches and locks it.
fn locked_for(route: Route) -> Interlocking {
  var interlocking = Interlocking()
  for switch in route.reversed { expect interlocking.move_switch(switch, :reverse) }
  expect interlocking.lock(route)
  interlocking
}

test "every route can be set, locked and cleared" {
  route = each(Route.all)
  var interlocking = locked_for(route)
  expect interlocking.cleared_route(route.signal) is none
  expect interlocking.clear_signal(route)
  expect interlocking.cleared_route(route.signal) == route
}

test "a route isn't locked until its switches are set, or cleared until it's locked" {
  var interlocking = Interlocking()
  expect not interlocking.lock(:s1_pf1)
  expect not interlocking.clear_signal(:s1_pf2)
  expect not interlocking.admit_train(:s1_pf2)
  expect interlocking == Interlocking()
}

test "routes that share only the diamond exclude each other" {
  var interlocking = locked_for(:s5_harbour)
  expect not interlocking.lock(:s2_pf3)
  expect interlocking.move_switch(:w104, :reverse)
  expect interlocking.lock(:s4_pf3)
}

test "a switch that's locked, occupied or undetected stays where it is" {
  var interlocking = locked_for(:s1_pf2)
  interlocking.detect(:t2, true)
  interlocking.set_failed(:t3, true)
  switch = each(Switch.w101, Switch.w102, Switch.w103)
  expect not interlocking.move_switch(switch, :reverse)
  expect interlocking.lie(switch) == :normal
}

test "a failed detector puts the signal back to red, and the route stays locked" {
  var interlocking = locked_for(:s2_pf3)
  expect interlocking.clear_signal(:s2_pf3)
  interlocking.set_failed(:t5, true)
  expect interlocking.stage(:s2_pf3) == :locked
  expect not interlocking.clear_signal(:s2_pf3)
  interlocking.set_failed(:t5, false)
  expect interlocking.clear_signal(:s2_pf3)
}

test "sections unlock one at a time behind the train" {
  var interlocking = locked_for(:s1_pf2)
  expect interlocking.clear_signal(:s1_pf2) and interlocking.admit_train(:s1_pf2)
  expect interlocking.cleared_route(:s1) is none
  expect not interlocking.release(:s1_pf2)

  interlocking.detect(:pf2, true)
  interlocking.detect(:t1, false)
  expect interlocking.release(:s1_pf2)
  expect interlocking.holder(:t1) is none and interlocking.holder(:pf2) == Route.s1_pf2
  expect not interlocking.release(:s1_pf2)

  interlocking.detect(:pf2, false)
  expect interlocking.release(:s1_pf2)
  expect interlocking == Interlocking()
}

test "a cancelled route with nobody approaching unlocks at once, in order" {
  var interlocking = locked_for(:s1_pf2)
  expect interlocking.clear_signal(:s1_pf2) and interlocking.cancel(:s1_pf2)
  expect interlocking.cleared_route(:s1) is none and not interlocking.is_timing()
  expect not interlocking.clear_signal(:s1_pf2) and not interlocking.admit_train(:s1_pf2)
  expect interlocking.release(:s1_pf2)
  expect interlocking.holder(:t1) is none and interlocking.holder(:pf2) == Route.s1_pf2
  expect not interlocking.lock(:s1_pf2)
  expect interlocking.release(:s1_pf2)
  expect interlocking == Interlocking()
}

test "a train or a failure in the approach keeps the locks for 8 steps, whatever happens next" {
  route = each(Route.all)
  var interlocking = locked_for(route)
  berth = route.signal.berth
  if each(true, false) {
    interlocking.detect(berth, true)
  } else {
    interlocking.set_failed(berth, true)
  }

  expect interlocking.cancel(route)
  interlocking.detect(berth, false)
  interlocking.set_failed(berth, false)
  for left in reverse 1..=8 {
    expect not interlocking.release(route) and not interlocking.cancel(route)
    expect interlocking.steps_left(route) == left
    interlocking.count_step()
  }

  expect not interlocking.is_timing() and interlocking.release(route)
}

test "a starter's approach reaches back to the home signal only while that's clear into it" {
  (home, is_clear) = (each(Route.s1_pf1, Route.s1_pf2), each(true, false))
  var interlocking = locked_for(home)
  interlocking.detect(:da, true)
  if is_clear { expect interlocking.clear_signal(home) }
  expect interlocking.lock(:s5_main) and interlocking.cancel(:s5_main)
  expect interlocking.steps_left(:s5_main) == if is_clear and home == :s1_pf2 { 8 } else { 0 }
}

test "a route that's free, or that a train has entered, can't be cancelled" {
  var interlocking = locked_for(:s1_pf2)
  expect interlocking.clear_signal(:s1_pf2) and interlocking.admit_train(:s1_pf2)
  expect not interlocking.cancel(each(Route.s1_pf2, Route.s5_main))
}
