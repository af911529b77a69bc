// The interlocking, which keeps the junction's safety rules. It knows trains only by what its
// detectors read. It can be asked for anything in any order, and refuses whatever isn't safe.
import ./layout { Lie, Route, Section, Signal, Switch }

// Once a train has passed the signal, or it's cancelled, a route gives up its sections from the
// front.
pub type Stage = free | locked | cleared | in_use(released: u8) | cancelled(released: u8)

// The steps for which a cancelled route keeps its locks, if a driver may have seen its signal
// clear.
pub const release_time = 8

pub type Interlocking {
  stages: [Stage; Route.all.size] = [Stage.free; Route.all.size],
  timers: [u8; Route.all.size] = [0; Route.all.size],
  lies: [Lie; Switch.all.size] = [Lie.normal; Switch.all.size],
  detected: [Bool; Section.all.size] = [false; Section.all.size],
  failed: [Bool; Section.all.size] = [false; Section.all.size],
}
  // No section is ever locked for two routes at once.
  claim every section: Section {
    every a: Route {
      every b: Route { a == b or not (@holds(a, section) and @holds(b, section)) }
    }
  }
  // A locked switch lies the way that its route needs.
  claim every route: Route {
    every switch: Switch {
      not @holds(route, switch.section) or route.needs(switch) == @lie(switch)
    }
  }
  // A signal is clear only while its whole route is set.
  claim every route: Route {
    every switch: Switch {
      if @stage(route) == :cleared and route.uses(switch.section) {
        route.needs(switch) == @lie(switch)
      }
    }
  }
  // And only while its whole route is locked and empty, with no failed detector.
  claim every route: Route {
    every section: Section {
      if @stage(route) == :cleared and route.uses(section) {
        @holds(route, section) and not @has_train(section) and not @has_failed(section)
      }
    }
  }
  // A route that has given up its last section is free.
  claim every route: Route {
    if @stage(route) is :in_use(released) | :cancelled(released) { released < route.sections.size }
  }
  // A route that's timing is cancelled, and has all of its locks.
  claim every route: Route { @steps_left(route) == 0 or @stage(route) == :cancelled(0) }
  // A switch never moves while it's locked or occupied, or while its detector has failed.
  claim every method { moves_only_free_switches(old self, self) }
  // A route's locks go only once a train has passed its signal, or it's cancelled and has no steps
  // left. They go in order, and never from a section that has a train or a failed detector.
  claim every method { unlocks_in_order(old self, self) }
  // A route is in use only after its signal was clear, and one that's put back to red stays locked.
  // One that's in use is never cancelled, and one that's cancelled can only unlock.
  claim every method { keeps_stages_in_order(old self, self) }

pub spec fn moves_only_free_switches(was: Interlocking, now: Interlocking) -> Bool {
  every switch: Switch {
    if now.lie(switch) != was.lie(switch) {
      not was.has_train(switch.section)
        and not was.has_failed(switch.section)
        and every route: Route { not was.holds(route, switch.section) }
    }
  }
}

pub spec fn unlocks_in_order(was: Interlocking, now: Interlocking) -> Bool {
  every route: Route {
    every at in 0..route.sections.size {
      section = route.sections[at]
      if was.holds(route, section) and not now.holds(route, section) {
        was.stage(route) is :in_use(_) | :cancelled(_)
          and was.steps_left(route) == 0
          and not was.has_train(section)
          and not was.has_failed(section)
          and every earlier in 0..at { not was.holds(route, route.sections[earlier]) }
      }
    }
  }
}

pub spec fn keeps_stages_in_order(was: Interlocking, now: Interlocking) -> Bool {
  every route: Route {
    stage = now.stage(route)
    match was.stage(route) {
      :free => stage is :free | :locked
      :locked => stage is :locked | :cleared | :cancelled(0)
      :cleared => stage is :cleared | :locked | :in_use(0) | :cancelled(0)
      :in_use(released) => if stage is :in_use(next) {
        released <= next <= released + 1
      } else {
        stage == :free and released == route.sections.size - 1
      }
      :cancelled(released) => if stage is :cancelled(next) {
        released <= next <= released + 1
      } else {
        stage == :free and released == route.sections.size - 1
      }
    }
  }
}

// A signal's approach is its berth, and that of any signal that's clear into it.
pub spec fn is_approach_occupied(interlocking: Interlocking, signal: Signal) -> Bool {
  any section: Section {
    (interlocking.has_train(section) or interlocking.has_failed(section))
      and (section == signal.berth or any route: Route {
        interlocking.stage(route) == :cleared
          and route.sections.has(signal.berth)
          and section == route.signal.berth
      })
  }
}

// An approach never reaches further back than that, since no route leads to the signal in rear.
claim every route: Route {
  every signal: Signal {
    if route.sections.has(signal.berth) {
      every other: Route { not other.sections.has(route.signal.berth) }
    }
  }
}

// The claims above ask `holds` what's locked, as the code does, so this says what it has to answer.
pub proof fn holds_what_is_not_released(interlocking: Interlocking, route: Route, at: Size) {
  require at < route.sections.size

  claim interlocking.holds(route, route.sections[at]) == match interlocking.stage(route) {
    :free => false
    :locked | :cleared => true
    :in_use(released) | :cancelled(released) => at >= released
  }

  claim every section: Section {
    if interlocking.holds(route, section) { route.sections.has(section) }
  }
}

// Without asking `holds`: no other route that's locked or clear crosses one that's clear, and nor
// does what's left of one that's in use or cancelled.
pub proof fn clear_routes_are_not_crossed(interlocking: Interlocking, clear: Route, other: Route) {
  require interlocking.stage(clear) == :cleared and other != clear

  claim every at in 0..other.sections.size {
    if clear.sections.has(other.sections[at]) {
      interlocking.stage(other) == :free
        or (interlocking.stage(other) is :in_use(released) | :cancelled(released) and at < released)
    }
  }
}

pub fn Interlocking.new() -> Interlocking { Interlocking {} }

pub fn Interlocking.stage(self, route: Route) -> Stage { @stages[Int(route)] }

// The steps that are left of a cancelled route's time release, or 0 if it isn't timing.
pub fn Interlocking.steps_left(self, route: Route) -> u8 { @timers[Int(route)] }

pub fn Interlocking.is_timing(self) -> Bool { Route.all.any(route => @steps_left(route) > 0) }

pub fn Interlocking.lie(self, switch: Switch) -> Lie { @lies[Int(switch)] }

pub fn Interlocking.has_train(self, section: Section) -> Bool { @detected[Int(section)] }

pub fn Interlocking.has_failed(self, section: Section) -> Bool { @failed[Int(section)] }

// A failed detector can't show that its section is empty, so it counts as occupied.
pub fn Interlocking.reads_occupied(self, section: Section) -> Bool {
  @has_train(section) or @has_failed(section)
}

// Whether the section is locked for this route.
pub fn Interlocking.holds(self, route: Route, section: Section) -> Bool {
  match @stage(route) {
    :free => false
    :locked | :cleared => route.uses(section)
    :in_use(released) | :cancelled(released) =>
      route.sections.find(section) is some(at) and at >= released
  }
}

pub fn Interlocking.holder(self, section: Section) -> Route? {
  Route.all.first_where(route => @holds(route, section))
}

// The route that the signal is clear for, or none if it's red.
pub fn Interlocking.cleared_route(self, signal: Signal) -> Route? {
  Route.all.first_where(route => route.signal == signal and @stage(route) == :cleared)
}

pub fn Interlocking.is_available(self, section: Section) -> Bool {
  not @reads_occupied(section) and Route.all.all(route => not @holds(route, section))
}

// Whether none of the route's sections has a train, a failed detector or a lock.
pub fn Interlocking.is_track_available(self, route: Route) -> Bool {
  route.sections.all(section => @is_available(section))
}

// Whether the route is locked, isn't cancelled, and has yet to be entered.
pub fn Interlocking.awaits_train(self, route: Route) -> Bool { @stage(route) is :locked | :cleared }

pub fn Interlocking.is_set(self, route: Route) -> Bool {
  Switch.all.all(switch => not route.uses(switch.section) or route.needs(switch) == @lie(switch))
}

pub fn Interlocking.can_lock(self, route: Route) -> Bool {
  @stage(route) == :free and @is_set(route) and @is_track_available(route)
}

pub fn Interlocking.can_clear(self, route: Route) -> Bool {
  @stage(route) == :locked and not route.sections.any(section => @reads_occupied(section))
}

pub fn Interlocking.can_cancel(self, route: Route) -> Bool { @awaits_train(route) }

// Whether there may be a driver at this signal, or at one that's clear as far as this one.
fn Interlocking.is_approached(self, signal: Signal) -> Bool {
  claim result == is_approach_occupied(self, signal)

  @reads_occupied(signal.berth)
    or Route.all.any(
      route => route.end() == signal.berth
        and @stage(route) == :cleared
        and @reads_occupied(route.signal.berth)
    )
}

// The section that the route can unlock now. A train covers the next section before it leaves the
// last, so once the first one that's still locked reads empty, the train has gone by.
pub fn Interlocking.releasable(self, route: Route) -> Section? {
  :in_use(released) | :cancelled(released) = @stage(route) else return none
  if @steps_left(route) > 0 { return none }
  section = try route.sections.get(released)
  if @reads_occupied(section) { none } else { section }
}

// Each of the commands below returns false, and changes nothing, if it's refused.

pub fn Interlocking.move_switch(edit self, switch: Switch, lie: Lie) -> Bool {
  if not @is_available(switch.section) { return false }
  @lies[Int(switch)] = lie
  true
}

pub fn Interlocking.lock(edit self, route: Route) -> Bool {
  if not @can_lock(route) { return false }
  @stages[Int(route)] = :locked
  true
}

pub fn Interlocking.clear_signal(edit self, route: Route) -> Bool {
  if not @can_clear(route) { return false }
  @stages[Int(route)] = :cleared
  true
}

// A train passes the route's signal, which goes back to red behind it.
pub fn Interlocking.admit_train(edit self, route: Route) -> Bool {
  if @stage(route) != :cleared { return false }
  @stages[Int(route)] = :in_use(0)
  @detected[Int(route.sections[0])] = true
  true
}

pub fn Interlocking.release(edit self, route: Route) -> Bool {
  section = @releasable(route) else return false
  @stages[Int(route)] = match @stage(route) {
    :in_use(released) if section != route.end() => :in_use(released + 1)
    :cancelled(released) if section != route.end() => :cancelled(released + 1)
    else => :free
  }

  true
}

pub fn Interlocking.cancel(edit self, route: Route) -> Bool {
  if not @can_cancel(route) { return false }
  wait: u8 = if @is_approached(route.signal) { release_time } else { 0 }
  @stages[Int(route)] = :cancelled(0)
  @timers[Int(route)] = wait
  true
}

// Time, and what a detector reports, can't be refused.

pub fn Interlocking.count_step(edit self) {
  claim self == Interlocking { ..old self, timers: @timers }
  claim every route: Route { @steps_left(route) == max(old @steps_left(route) - 1, 0) }
  claim (old self).is_timing() or self == old self

  for edit left in @timers {
    if left > 0 { left -= 1 }
  }
}

pub fn Interlocking.detect(edit self, section: Section, has_train: Bool) {
  claim every other: Section {
    @has_train(other) == if other == section { has_train } else { old @has_train(other) }
  }

  if has_train { @put_back_signal_over(section) }
  @detected[Int(section)] = has_train
}

pub fn Interlocking.set_failed(edit self, section: Section, has_failed: Bool) {
  claim every other: Section {
    @has_failed(other) == if other == section { has_failed } else { old @has_failed(other) }
  }

  // A failure puts back the signal that's clear over it, and changes no other route.
  claim every route: Route {
    is_put_back = has_failed and route.uses(section) and old @stage(route) == :cleared
    @stage(route) == if is_put_back { Stage.locked } else { old @stage(route) }
  }

  if has_failed { @put_back_signal_over(section) }
  @failed[Int(section)] = has_failed
}

// The route stays locked, since a driver may already have seen the signal clear.
fn Interlocking.put_back_signal_over(edit self, section: Section) {
  route = @holder(section) else return
  if @stage(route) == :cleared { @stages[Int(route)] = :locked }
}
