// Trains on the track, under the interlocking. A driver obeys signals and sees nothing else, so
// only the interlocking keeps the trains apart.
import ./interlocking {
  Interlocking, is_approach_occupied, keeps_stages_in_order, moves_only_free_switches,
  unlocks_in_order,
}
import ./layout { Lie, Route, Section, Signal, Switch }
import ./trains { Place, Train, behind }

// Everything but time that can change the railway once its trains are in place.
pub type Action =
  | move_switch(Switch, Lie)
  | lock(Route)
  | clear_signal(Route)
  | cancel(Route)
  | release(Route)
  | set_failed(Section, Bool)
  | advance(Train)

pub type Railway {
  pub readonly interlocking: Interlocking = Interlocking(),
  places: [Place; Train.all.size] = [Place.away; Train.all.size],
}
  // Two trains are never on the same section.
  claim every section: Section {
    every a: Train {
      every b: Train {
        a == b or not (@place(a).covers(section) and @place(b).covers(section))
      }
    }
  }
  // The interlocking knows of every section that has a train on it.
  claim every section: Section {
    every train: Train {
      not @place(train).covers(section) or @interlocking.has_train(section)
    }
  }
  // And it sees no train where there's none.
  claim every section: Section {
    not @interlocking.has_train(section) or any train: Train { @place(train).covers(section) }
  }
  // The track under a running train's head, and the rest of its route, stays locked for it.
  claim every section: Section {
    every train: Train {
      if @place(train) is :running(route, head) and is_ahead(section, route, head) {
        @interlocking.holds(route, section)
      }
    }
  }
  // No other train is on that track.
  claim every section: Section {
    every train: Train {
      if @place(train) is :running(route, head) and is_ahead(section, route, head) {
        every other: Train { other == train or not @place(other).covers(section) }
      }
    }
  }
  // No train is on track that's locked for a route which none has entered, or which is cancelled.
  claim every section: Section {
    every route: Route {
      if @interlocking.holds(route, section) and @interlocking.stage(route) is not :in_use(_) {
        not @interlocking.has_train(section)
      }
    }
  }
  // A running train has its route to itself, and the route unlocks only behind it.
  claim every train: Train {
    if @place(train) is :running(route, head) {
      head < route.sections.size
        and @interlocking.stage(route) is :in_use(released)
        and (released == 0 or released < head)
        and every other: Train { other == train or @place(other).route() != route }
    }
  }

spec fn is_ahead(section: Section, route: Route, head: u8) -> Bool {
  route.sections.find(section) is some(at) and at >= head
}

// The rules for any one change to the railway.
pub spec fn is_safe_change(was: Railway, now: Railway) -> Bool {
  moves_only_free_switches(was.interlocking, now.interlocking)
    and unlocks_in_order(was.interlocking, now.interlocking)
    and keeps_stages_in_order(was.interlocking, now.interlocking)
    and moves_trains_by_signals(was, now)
    and uses_routes_only_for_trains(was, now)
}

// A train passes only a clear signal, and then takes that route to its end, a section at a time.
spec fn moves_trains_by_signals(was: Railway, now: Railway) -> Bool {
  every train: Train {
    place = now.place(train)
    place == was.place(train) or match was.place(train) {
      :away => false
      :standing(berth) => if place is :running(route, 0) {
        route.signal.berth == berth and was.interlocking.stage(route) == :cleared
      } else {
        place == :away and every signal: Signal { signal.berth != berth }
      }
      :running(route, head) => if head + 1 < route.sections.size {
        place is :running(same, next) and same == route and next == head + 1
      } else {
        place == :standing(route.sections[route.sections.size - 1])
      }
    }
  }
}

// A route comes into use only as a train passes its signal.
spec fn uses_routes_only_for_trains(was: Railway, now: Railway) -> Bool {
  every route: Route {
    if was.interlocking.stage(route) is not :in_use(_)
        and now.interlocking.stage(route) is :in_use(_) {
      any train: Train {
        was.place(train) == :standing(route.signal.berth) and now.place(train) == :running(route, 0)
      }
    }
  }
}

// No lock goes from a section that the route's train is on, or has yet to reach.
pub proof fn unlocks_only_behind_trains(was: Railway, now: Railway, train: Train) {
  require is_safe_change(was, now)

  claim if was.place(train) is :running(route, head) {
    every at in 0..route.sections.size {
      if at >= head - 1 { now.interlocking.holds(route, route.sections[at]) }
    }
  }
}

// Leaves out a train that has already been placed, or whose section is taken.
pub fn Railway.new(standing: [(Train, Section)]) -> Railway {
  claim every route: Route { result.interlocking.stage(route) == :free }
  claim every train: Train {
    result.place(train) == :away
      or (result.place(train) is :standing(section) and standing.has((train, section)))
  }

  // A train is left out only if another is standing where it was to be.
  claim every (train, section) in standing {
    result.place(train) != :away or any other: Train { result.place(other) == :standing(section) }
  }

  var railway = Railway {}
  for at, (train, section) in standing {
    invariant every route: Route { railway.interlocking.stage(route) == :free }
    invariant every any_section: Section { not railway.interlocking.has_failed(any_section) }
    invariant every placed: Train {
      railway.place(placed) == :away
        or (railway.place(placed) is :standing(berth) and standing.has((placed, berth)))
    }

    invariant every (earlier, berth) in standing[..at] {
      railway.place(earlier) != :away
        or any other: Train { railway.place(other) == :standing(berth) }
    }

    railway.put(train, section)
  }

  railway
}

fn Railway.put(edit self, train: Train, section: Section) {
  if @place(train) != :away or not @interlocking.is_available(section) { return }
  @interlocking.detect(section, true)
  @places[Int(train)] = :standing(section)
}

pub fn Railway.place(self, train: Train) -> Place { @places[Int(train)] }

// The trains that are in the junction.
pub fn Railway.trains(self) -> List<Train> { Train.all.filter(train => @place(train) != :away) }

pub fn Railway.train_on(self, section: Section) -> Train? {
  Train.all.first_where(train => @place(train).covers(section))
}

pub fn Railway.train_standing_on(self, section: Section) -> Train? {
  Train.all.first_where(train => @place(train) == :standing(section))
}

pub spec fn Railway.allows(self, action: Action) -> Bool {
  match action {
    :move_switch(switch, _) => @interlocking.is_available(switch.section)
    :lock(route) => @interlocking.can_lock(route)
    :clear_signal(route) => @interlocking.can_clear(route)
    :cancel(route) => @interlocking.can_cancel(route)
    :release(route) => @interlocking.releasable(route) is not none
    :set_failed(_, _) => true
    :advance(train) => if @place(train).signal() is some(signal) {
      @interlocking.cleared_route(signal) is not none
    } else {
      @place(train) != :away
    }
  }
}

// Returns false if the interlocking refuses, or if the train can't move.
pub fn Railway.apply(edit self, action: Action) -> Bool {
  claim is_safe_change(old self, self)
  claim result == (old self).allows(action)
  claim result or self == old self
  claim never panics

  // Only its own action moves a train, locks a route, or fails or repairs a detector.
  claim every train: Train {
    (@place(train) != old @place(train)) == (result and action == :advance(train))
  }

  claim every route: Route {
    (old @interlocking.stage(route) == :free and @interlocking.stage(route) != :free)
      == (result and action == :lock(route))
  }

  claim every section: Section {
    @interlocking.has_failed(section)
      == if action is :set_failed(at, has_failed) and at == section {
        has_failed
      } else {
        old @interlocking.has_failed(section)
      }
  }

  // Or moves a switch.
  claim every switch: Switch {
    @interlocking.lie(switch)
      == if result and action is :move_switch(moved, lie) and moved == switch {
        lie
      } else {
        old @interlocking.lie(switch)
      }
  }

  // Only a failure puts a signal back. A train never strays onto a route that's clear for another.
  claim every route: Route {
    if old @interlocking.stage(route) == :cleared {
      (@interlocking.stage(route) == :locked)
        == (action is :set_failed(section, true) and route.uses(section))
    }
  }

  // Only its own Cancel cancels a route, or starts its time release.
  claim every route: Route {
    if result and action == :cancel(route) {
      @interlocking.stage(route) == :cancelled(0)
        and @interlocking.steps_left(route)
          == if is_approach_occupied(old @interlocking, route.signal) { 8 } else { 0 }
    } else {
      (@interlocking.stage(route) is not :cancelled(_)
          or old @interlocking.stage(route) is :cancelled(_))
        and @interlocking.steps_left(route) == old @interlocking.steps_left(route)
    }
  }

  // It then gives up a section only when that's asked for.
  claim every route: Route {
    if old @interlocking.stage(route) is :cancelled(_) and action != :release(route) {
      @interlocking.stage(route) == old @interlocking.stage(route)
    }
  }

  claim if action is :cancel(cancelled) {
    every route: Route {
      route == cancelled or @interlocking.stage(route) == old @interlocking.stage(route)
    }
  }

  claim if action is :move_switch(_, _) {
    every route: Route { @interlocking.stage(route) == old @interlocking.stage(route) }
  }

  match action {
    :move_switch(switch, lie) => @interlocking.move_switch(switch, lie)
    :lock(route) => @interlocking.lock(route)
    :clear_signal(route) => @interlocking.clear_signal(route)
    :cancel(route) => @interlocking.cancel(route)
    :release(route) => @interlocking.release(route)
    :set_failed(section, has_failed) => {
      @interlocking.set_failed(section, has_failed)
      true
    }
    :advance(train) => @advance(train)
  }
}

pub fn Railway.count_step(edit self) { @interlocking.count_step() }

fn Railway.advance(edit self, train: Train) -> Bool {
  match @place(train) {
    :away => return false
    :standing(berth) => return @depart(train, berth)
    :running(route, head) => @run_on(train, route, head)
  }

  true
}

// A section with no signal at its end leads out of the junction.
fn Railway.depart(edit self, train: Train, berth: Section) -> Bool {
  proved require @place(train) == :standing(berth)

  if berth.signal() is some(signal) {
    route = @interlocking.cleared_route(signal) else return false
    spec was = @interlocking
    if not @interlocking.admit_train(route) { return false }

    // The train enters only a section that's locked for its own route.
    prove was.holds(route, route.sections[0])
    prove every section: Section {
      section == route.sections[0] or @interlocking.has_train(section) == was.has_train(section)
    }

    prove every other: Route {
      other == route
        or (@interlocking.stage(other) == was.stage(other)
          and not was.holds(other, route.sections[0]))
    }

    @places[Int(train)] = :running(route, 0)
  } else {
    @interlocking.detect(berth, false)
    @places[Int(train)] = :away
  }

  true
}

fn Railway.run_on(edit self, train: Train, route: Route, head: u8) {
  proved require @place(train) == :running(route, head)
  claim every other: Route { @interlocking.stage(other) == old @interlocking.stage(other) }

  // The train moves only onto track that's ahead of it, where no other train can be.
  prove every at in head..route.sections.size { is_ahead(route.sections[at], route, head) }
  prove every at in head..route.sections.size {
    every other: Train {
      other == train or not @place(other).covers(route.sections[at])
    }
  }

  // Nor is that track ahead of another train, since it can't be locked for both.
  prove every other: Train {
    if other != train and @place(other) is :running(its_route, its_head) {
      every at in head..route.sections.size {
        not is_ahead(route.sections[at], its_route, its_head)
      }
    }
  }

  spec was = self

  if behind(route, head) is some(left) { @interlocking.detect(left, false) }
  if route.sections.get(head + 1) is some(next) {
    @interlocking.detect(next, true)
    @places[Int(train)] = :running(route, head + 1)
  } else {
    @places[Int(train)] = :standing(route.end())
  }

  prove every other: Train { other == train or @place(other) == was.place(other) }
}
