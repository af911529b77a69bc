// What each train does over a whole run.
import ./frame { Frame }
import ./layout { Signal }
import ./trains { Train }
import ./waits { is_held_at, signal_holding }

pub type Activity = standing | held | running | gone

// The steps from `from` up to, but not including, `to`.
pub data Span { activity: Activity, from: Int, to: Int }

pub fn activity(now: Frame, train: Train) -> Activity {
  claim (result == :held) == any signal: Signal { is_held_at(now, train, signal) }

  place = now.railway.place(train)
  if place == :away { return :gone }
  if place.signal() is none { return :running }
  if signal_holding(now, train) is none { :standing } else { :held }
}

pub fn spans(frames: [Frame], train: Train) -> List<Span> {
  var found = List<Span>()
  for step, frame in frames {
    doing = activity(frame, train)
    if edit found.last() is some(span) and span.activity == doing {
      span.to = step + 1
    } else {
      found.push(Span { activity: doing, from: step, to: step + 1 })
    }
  }

  found
}

pub fn steps_held(frames: [Frame], train: Train) -> Int {
  claim result == frames.count(frame => any signal: Signal { is_held_at(frame, train, signal) })

  frames.count(frame => activity(frame, train) == :held)
}
