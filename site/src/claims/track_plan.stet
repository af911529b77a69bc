// How the rails join up, written from the plan of the junction and not from the route table. Only
// claims use it, so a slip in the table, or in the functions that read it, can't change it too.
import ../rules/layout { Lie, Route, Section, Signal, Switch }
import ../rules/railway { Railway }
import ../rules/trains { Train }

// Where the rails take a train that runs from one section over the next, if any switch there lies
// this way. It's none if the train would come off them.
pub table way_on(from: Section, over: Section, lie: Lie) -> Section? {
  :da  | :t1 | :normal  => :pf2
  :da  | :t1 | :reverse => :pf1
  :pf2 | :t2 | :normal  => :t3
  :pf1 | :t2 | :reverse => :t3
  :t2  | :t3 | :normal  => :dm
  :t2  | :t3 | :reverse => :xt
  :t3  | :xt | _        => :dh
  :um  | :xt | _        => :t4
  :uh  | :t7 | _        => :t4
  :xt  | :t4 | :normal  => :t5
  :t7  | :t4 | :reverse => :t5
  :t4  | :t5 | :normal  => :pf3
  :t4  | :t5 | :reverse => :pf4
  :pf3 | :t6 | :normal  => :ux
  :pf4 | :t6 | :reverse => :ux
  _    | _   | _        => none
}

// Whether the rails lead over the route's section at this position, and on to its next one.
pub spec fn leads_on(route: Route, at: Int, lie: Lie) -> Bool {
  0 <= at < route.sections.size - 1
    and way_on(
      if at == 0 { route.signal.berth } else { route.sections[at - 1] },
      route.sections[at],
      lie,
    ) == route.sections[at + 1]
}

// A route needs a switch to lie just the way that takes a train along it.
claim every route: Route {
  every switch: Switch {
    every lie: Lie {
      (route.needs(switch) == lie) == any at in 0..route.sections.size {
        route.sections[at] == switch.section and leads_on(route, at, lie)
      }
    }
  }
}

// Where a route has no switch, the rails lead along it all the same.
claim every route: Route {
  every at in 0..route.sections.size - 1 {
    (any switch: Switch { switch.section == route.sections[at] })
      or every lie: Lie { leads_on(route, at, lie) }
  }
}

// A route ends at a signal or at a way out of the junction, and passes no signal before that.
claim every route: Route {
  every at in 0..route.sections.size {
    section = route.sections[at]
    (at == route.sections.size - 1)
      == (section is :dm | :dh | :ux or any signal: Signal { signal.berth == section })
  }
}

// The functions that read the tables find all that's there, and nothing else.
claim every route: Route {
  every section: Section {
    route.uses(section) == any at in 0..route.sections.size { route.sections[at] == section }
  }
}

claim every section: Section {
  every signal: Signal { (section.signal() == signal) == (signal.berth == section) }
}

claim every section: Section {
  every switch: Switch { (section.switch() == switch) == (switch.section == section) }
}

// No train is derailed or sent off its route: each switch under it or ahead of it leads it on.
pub proof fn trains_stay_on_the_rails(railway: Railway, train: Train, switch: Switch) {
  claim if railway.place(train) is :running(route, head) {
    every at in 0..route.sections.size {
      if at >= head - 1 and route.sections[at] == switch.section {
        leads_on(route, at, railway.interlocking.lie(switch))
      }
    }
  }
}
