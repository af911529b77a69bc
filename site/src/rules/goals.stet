// What a drill asks of the trainee, and whether a run does it.
import ./frame { Frame }
import ./layout { Route, Section, Signal }
import ./story { destination, listed, signal_put_back }
import ./trains { Train }
import ./waits { signal_holding }

pub type Goal =
  | all_home
  | never_held(Train)
  | first_over_diamond(Train, from: Signal)
  | stays_failed(Section)
  | signal_put_back

pub type Verdict = open | met | missed(why: Text)

pub fn Goal.label(self) -> Text {
  match self {
    :all_home => "Every train leaves by its booked line"
    :never_held(train) => "{train.label} is never held at a red signal"
    :first_over_diamond(train, _) => "{train.label} is first over the diamond"
    :stays_failed(section) => "{section.label} stays failed throughout"
    :signal_put_back => "A failure puts a clear signal back to red"
  }
}

// The verdict on a run as far as this step.
pub fn Goal.judge(self, frames: [Frame], step: Size) -> Verdict {
  claim if self is :first_over_diamond(train, signal) and frames.size > 1 {
    (result == :met) == is_first_over_diamond(frames[..step + 1], train, signal)
  }

  claim if frames.size == 1 { result == :open }

  // With an empty plan, there's nothing to judge yet.
  if frames.size == 1 { return :open }
  seen = frames[..step + 1]
  is_over = seen.size == frames.size
  match self {
    :all_home => judge_all_home(seen, is_over)
    :never_held(train) => judge_never_held(seen, is_over, train)
    :first_over_diamond(train, signal) => judge_first_over_diamond(seen, is_over, train, signal)
    :stays_failed(section) => {
      works = seen[1..].any(frame => not frame.railway.interlocking.has_failed(section))
      if works { :missed("Its detector is working.") } else if is_over { :met } else { :open }
    }
    :signal_put_back => {
      for at in 1..seen.size {
        if signal_put_back(seen[at - 1], seen[at]) is not none { return :met }
      }

      if is_over { :missed("None was put back.") } else { :open }
    }
  }
}

fn judge_all_home(seen: [Frame], is_over: Bool) -> Verdict {
  for train in Train.all {
    if exit_taken(seen, train) is some(exit) and exit != train.exit {
      return :missed("{train.label} has gone to {destination(exit)}.")
    }
  }

  remaining = seen[seen.size - 1].railway.trains().map(train => "{train.label}")
  if remaining.is_empty() { return :met }
  if not is_over { return :open }
  :missed("{listed(remaining)} {if remaining.size == 1 { "is" } else { "are" }} still here.")
}

fn judge_never_held(seen: [Frame], is_over: Bool, train: Train) -> Verdict {
  for step, frame in seen {
    if signal_holding(frame, train) is some(signal) {
      return :missed("{signal.label} holds it at step {step}.")
    }
  }

  if exit_taken(seen, train) is not none { return :met }
  if is_over { :missed("It never gets through.") } else { :open }
}

// The diamond lies just beyond the signal, so the train is on it from the step at which it passes.
fn judge_first_over_diamond(seen: [Frame], is_over: Bool, train: Train, signal: Signal) -> Verdict {
  claim (result == :met) == is_first_over_diamond(seen, train, signal)

  for step, frame in seen {
    invariant every earlier in 0..step {
      not seen[earlier].railway.place(train).covers(:xt) and is_diamond_kept(seen[earlier], signal)
    }

    if frame.railway.place(train).covers(:xt) { return :met }
    if frame.railway.interlocking.holder(:xt) is some(route) and route.signal != signal {
      return :missed("XT is locked for {route.label()} at step {step}.")
    }
  }

  if is_over { :missed("It never passes {signal.label}.") } else { :open }
}

spec fn is_first_over_diamond(seen: [Frame], train: Train, signal: Signal) -> Bool {
  any step in 0..seen.size {
    seen[step].railway.place(train).covers(:xt)
      and every earlier in 0..step { is_diamond_kept(seen[earlier], signal) }
  }
}

// The diamond isn't locked for any other signal's route.
spec fn is_diamond_kept(now: Frame, signal: Signal) -> Bool {
  every route: Route {
    route.signal == signal or not now.railway.interlocking.holds(route, :xt)
  }
}

// The section by which the train has left the junction, if it has.
pub fn exit_taken(frames: [Frame], train: Train) -> Section? {
  for frame in frames {
    :advanced(moved, :standing(exit)) = frame.event else continue
    if moved == train and exit.signal() is none { return exit }
  }

  none
}
