// What has to hold over a whole run. Only claims use this file.
import ./frame { Event, Frame }
import ./layout { Route, Section, Signal, Switch }
import ./plan { Line, Plan }
import ./trains { Place, Train }

// A step's event says all that changed on the railway, so a run can be read from its events.
pub spec fn is_true_to_event(was: Frame, now: Frame) -> Bool {
  (before, after) = (was.railway, now.railway)
  (every train: Train {
    every from: Place {
      (now.event == :advanced(train, from))
        == (before.place(train) == from and after.place(train) != from)
    }
  })
    and (every route: Route {
      (now.event == :locked(route))
        == (before.interlocking.stage(route) == :free and after.interlocking.stage(route) != :free)
    })
    and every section: Section {
      after.interlocking.has_failed(section)
        == if now.event is :detector(at, has_failed) and at == section {
          has_failed
        } else {
          before.interlocking.has_failed(section)
        }
    }
}

pub spec fn is_passing_signal(event: Event, train: Train) -> Bool {
  event is :advanced(mover, :standing(berth))
    and mover == train
    and any signal: Signal { signal.berth == berth }
}

// Each movement that has been read has taken its train past one signal, or else is still waiting.
pub spec fn accounts_for_movements(seen: [Frame], lines: [Line], train: Train) -> Bool {
  seen.last() is some(now)
    and now.lines_read <= lines.size
    and seen.count(frame => is_passing_signal(frame.event, train)) + now.movements.count_of(train)
      == lines[..now.lines_read].count(line => line.order == :move(train))
}
