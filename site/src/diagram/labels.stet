// Where the diagram's signals and names go.
import ../rules/layout { Section, Signal, Switch }
import ./geometry { Point, is_down, stretch }

// A name between the two main lines could be either one's, so those of 1T, 2T, 5T and 6T are in
// their own forks.
pub table section_label(section: Section) -> (Int, Int) {
  :da  => (62, 106)
  :t1  => (272, 107)
  :pf1 => (390, 36)
  :pf2 => (390, 106)
  :t2  => (545, 107)
  :t3  => (685, 106)
  :dm  => (960, 106)
  :xt  => (797, 222)
  :dh  => (960, 261)
  :um  => (1020, 224)
  :uh  => (1020, 374)
  :t7  => (742, 318)
  :t4  => (716, 178)
  :t5  => (545, 223)
  :pf3 => (430, 224)
  :pf4 => (430, 294)
  :t6  => (272, 223)
  :ux  => (110, 224)
}

pub table switch_label(switch: Switch) -> (Int, Int) {
  :w101 => (200, 156)
  :w102 => (604, 156)
  :w103 => (750, 110)
  :w104 => (654, 227)
  :w105 => (604, 183)
  :w106 => (200, 183)
}

// A signal stands at the end of its berth, on the driver's left.
pub fn signal_point(signal: Signal) -> Point {
  end = stretch(signal.berth)[1]
  side = if is_down(signal.berth) { -1.0 } else { 1.0 }
  Point { x: end.x + 32.0 * side, y: end.y + 24.0 * side }
}

// A time release counts down beside its signal, at the end that's away from the lamp.
pub fn timer_point(signal: Signal) -> Point {
  head = signal_point(signal)
  Point { ..head, x: head.x + if is_down(signal.berth) { -42.0 } else { 42.0 } }
}
