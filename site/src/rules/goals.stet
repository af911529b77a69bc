// What a drill asks of the trainee, and whether a run does it.
import ./frame { Frame }
import ./layout { Section }
import ./story { destination, listed, signal_put_back }
import ./trains { Train }
import ./waits { signal_holding }

pub type Goal = all_home | never_held(Train) | stays_failed(Section) | signal_put_back

pub type Verdict = open | met | missed(why: Text)

pub fn Goal.label(self) -> Text {
  match self {
    :all_home => "Every train leaves by its booked line"
    :never_held(train) => "{train.label} is never held at a red signal"
    :stays_failed(section) => "{section.label} stays failed throughout"
    :signal_put_back => "A failure puts a clear signal back to red"
  }
}

// The verdict on a run as far as this step.
pub fn Goal.judge(self, frames: [Frame], step: Size) -> Verdict {
  // With an empty plan, there's nothing to judge yet.
  if frames.size == 1 { return :open }
  seen = frames[..step + 1]
  is_over = seen.size == frames.size
  match self {
    :all_home => judge_all_home(seen, is_over)
    :never_held(train) => judge_never_held(seen, is_over, train)
    :stays_failed(section) => {
      works = seen[1..].any(frame => not frame.railway.interlocking.has_failed(section))
      if works { :missed("Its detector is working.") } else if is_over { :met } else { :open }
    }
    :signal_put_back => {
      for at in 1..seen.size {
        if signal_put_back(seen[at - 1], seen[at]) is not none { return :met }
      }

      if is_over { :missed("None was put back.") } else { :open }
    }
  }
}

fn judge_all_home(seen: [Frame], is_over: Bool) -> Verdict {
  for train in Train.all {
    if exit_taken(seen, train) is some(exit) and exit != train.exit {
      return :missed("{train.label} has gone to {destination(exit)}.")
    }
  }

  remaining = seen[seen.size - 1].railway.trains().map(train => "{train.label}")
  if remaining.is_empty() { return :met }
  if not is_over { return :open }
  :missed("{listed(remaining)} {if remaining.size == 1 { "is" } else { "are" }} still here.")
}

fn judge_never_held(seen: [Frame], is_over: Bool, train: Train) -> Verdict {
  for step, frame in seen {
    if signal_holding(frame, train) is some(signal) {
      return :missed("{signal.label} holds it at step {step}.")
    }
  }

  if exit_taken(seen, train) is not none { return :met }
  if is_over { :missed("It never gets through.") } else { :open }
}

// The section by which the train has left the junction, if it has.
pub fn exit_taken(frames: [Frame], train: Train) -> Section? {
  for frame in frames {
    :advanced(moved, :standing(exit)) = frame.event else continue
    if moved == train and exit.signal() is none { return exit }
  }

  none
}
