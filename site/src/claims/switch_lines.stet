// What a switch line never does, whatever the list and the faults. These are only claims.
import ../rules/frame { Frame }
import ../rules/layout { Lie, Route, Section, Signal, Switch }
import ../rules/trains { Train }
import ../rules/waits { aspect }
import ./steps { is_safe_step }

// A switch line changes nothing on the railway but its own switch, though its step is counted.
pub proof fn changes_only_its_switch(was: Frame, now: Frame, switch: Switch, lie: Lie) {
  require is_safe_step(was, now) and now.event == :read(:switch(switch, lie))

  spec before = was.railway.interlocking
  spec after = now.railway.interlocking
  claim every other: Switch { other == switch or after.lie(other) == before.lie(other) }
  claim every signal: Signal { aspect(after, signal) == aspect(before, signal) }
  claim every train: Train { now.railway.place(train) == was.railway.place(train) }
  claim every section: Section {
    after.has_train(section) == before.has_train(section)
      and after.has_failed(section) == before.has_failed(section)
      and every route: Route { after.holds(route, section) == before.holds(route, section) }
  }

  claim every route: Route {
    after.stage(route) == before.stage(route)
      and after.steps_left(route) == max(before.steps_left(route) - 1, 0)
  }
}

// It never moves a switch under a train, ahead of one that's running, or in front of a driver who
// may have seen the signal clear.
pub proof fn never_misleads_a_train(was: Frame, now: Frame, switch: Switch, lie: Lie) {
  require is_safe_step(was, now) and now.event == :read(:switch(switch, lie))

  spec before = was.railway.interlocking
  spec has_moved = now.railway.interlocking.lie(switch) != before.lie(switch)
  claim every train: Train {
    not (has_moved and was.railway.place(train).covers(switch.section))
  }

  claim every train: Train {
    if has_moved and was.railway.place(train) is :running(route, head) {
      every at in head..route.sections.size { route.sections[at] != switch.section }
    }
  }

  claim every route: Route {
    if has_moved and route.sections.has(switch.section) {
      before.stage(route) is not :locked | :cleared and before.steps_left(route) == 0
    }
  }
}

// The list's mark is chosen by `moves_by_hand`, so this says what it has to answer.
pub proof fn moves_just_when_said_to(was: Frame, now: Frame, switch: Switch, lie: Lie) {
  require is_safe_step(was, now) and now.event == :read(:switch(switch, lie))
  claim was.moves_by_hand(switch, lie)
    == (now.railway.interlocking.lie(switch) != was.railway.interlocking.lie(switch))
}
