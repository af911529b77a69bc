// How far a run has got with its list, and where two runs part.
import ./frame { Frame }
import ./layout { Route }
import ./plan { Order, Plan }

// A line is waiting from when it's read until its route is locked, or its train passes the signal.
// A movement that's still unused when its train has left has nothing to wait for.
pub type LineState = unread | waiting | done | train_left | withdrawn | no_effect

// How the line stands at the last of the steps that have been seen.
pub fn line_state(seen: [Frame], plan: Plan, index: Size) -> LineState {
  require seen.size > 0

  // No line waits for a train that has gone.
  claim if result == :waiting and plan.lines.get(index)?.order is some(:move(train)) {
    seen[seen.size - 1].railway.place(train) != :away
  }

  now = seen[seen.size - 1]
  if index >= now.lines_read { return :unread }
  match plan.lines[index].order {
    :move(train) if is_pending(now, plan, index) => if now.railway.place(train) == :away {
      :train_left
    } else {
      :waiting
    }
    :request(_) if is_pending(now, plan, index) => :waiting
    :request(route) if is_withdrawn(seen, plan, index, route) => :withdrawn
    :cancel(route) if seen[step_reading(seen, index) - 1].effect_of_cancel(route) == :nothing =>
      :no_effect
    :switch(switch, lie) if not seen[step_reading(seen, index) - 1].moves_by_hand(switch, lie) =>
      :no_effect
    else => :done
  }
}

// Equal orders are served or withdrawn in turn, so those that are still waiting were read last.
fn is_pending(now: Frame, plan: Plan, index: Size) -> Bool {
  if index >= now.lines_read { return true }
  order = plan.lines[index].order
  read_since = plan.lines[index + 1..now.lines_read].count(line => line.order == order)
  read_since < count_waiting(now, order)
}

// Whether it was a Cancel that ended this request's wait.
fn is_withdrawn(seen: [Frame], plan: Plan, index: Size, route: Route) -> Bool {
  if not plan.lines[index..].any(line => line.order == :cancel(route)) { return false }
  seen[seen.partition_point(frame => is_pending(frame, plan, index))].event == :read(:cancel(route))
}

fn count_waiting(now: Frame, order: Order) -> Int {
  match order {
    :request(route) => now.requests.count(request => request.route == route)
    :move(train) => now.movements.count(other => other == train)
    :cancel(_) | :switch(_, _) => 0
  }
}

// The step at which this line of the list is read.
pub fn step_reading(frames: [Frame], index: Size) -> Size {
  frames.partition_point(frame => frame.lines_read <= index)
}

// The first step after this one at which such an order is read.
pub fn step_of_next(frames: [Frame], step: Size, order: Order) -> Int? {
  claim if result is some(found) {
    step < found < frames.size and frames[found].event == :read(order)
  }

  claim every between in step + 1..(result else frames.size) {
    frames[between].event != :read(order)
  }

  step + 1 + (try frames[step + 1..].find_where(frame => frame.event == :read(order)))
}

// The step at which this fault happens, which may be sooner or later than it was set for.
pub fn step_of_fault(frames: [Frame], index: Size) -> Size {
  frames.partition_point(frame => frame.faults_done <= index)
}

// The latest step, up to `step`, by which two runs from the same start have had the same events.
pub fn last_shared_step(a: [Frame], b: [Frame], step: Size) -> Size {
  require a.size > 0 and b.size > 0
  claim result <= step and result < a.size and result < b.size
  claim every earlier in 1..=result { a[earlier].event == b[earlier].event }
  claim result == min(step, min(a.size, b.size) - 1) or a[result + 1].event != b[result + 1].event

  last = min(step, min(a.size, b.size) - 1)
  for next in 1..=last {
    if a[next].event != b[next].event { return next - 1 }
  }

  last
}
