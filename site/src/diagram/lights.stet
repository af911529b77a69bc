// How a section is lit on the diagram.
import ../rules/frame { Frame }
import ../rules/layout { Lie, Section, Signal }
import ../rules/waits { status }
import ./geometry { lie_along }

pub table Light | label: Str {
  free          | "Free"
  checked       | "Checked"
  locked        | "Locked"
  cleared       | "Signal clear"
  occupied      | "Occupied"
  failed        | "Detector failed"
}

// The light on one way through a section, or none if a switch leads the other way.
pub fn light(now: Frame, section: Section, lie: Lie) -> Light? {
  // Track is lit as checked only for a route that its signal's explanation shows as checked.
  claim if result == :checked {
    any signal: Signal {
      status(now, signal) is :waiting(route, :set | :lock) and route.uses(section)
    }
  }

  interlocking = now.railway.interlocking
  if way_through(now, section) is some(way) and way != lie { return none }
  if interlocking.has_failed(section) { return :failed }
  if interlocking.has_train(section) { return :occupied }
  if interlocking.holder(section) is some(route) {
    return if interlocking.stage(route) == :cleared { :cleared } else { :locked }
  }

  is_checked = Signal.all.any(
    signal => status(now, signal) is :waiting(route, :set | :lock)
      and route.uses(section)
      and (section != :xt or lie_along(route, section) == lie)
  )
  if is_checked { :checked } else { :free }
}

// The diamond has no switch, so both ways over it are open until a route takes one.
fn way_through(now: Frame, section: Section) -> Lie? {
  interlocking = now.railway.interlocking
  if section.switch() is some(switch) { return interlocking.lie(switch) }
  interlocking.holder(section).map(route => lie_along(route, section))
}
