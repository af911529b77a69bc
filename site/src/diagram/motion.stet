// Where a train's cars are drawn, at a step or on the way to one.
import ../rules/layout { Route }
import ../rules/trains { Place }
import ./geometry { Point, joined, length, point_along, stretch, stretches }

pub const car_length = 38.0

// A train's middle stops this far from the end of its section.
const stopping_distance = 70.0

pub data Car { center: Point, degrees: F64 }

// The rear, middle and front cars of a train that has come this fraction, from 0 to 1, of the way
// between two places. There are none once it has left.
pub fn cars(from: Place, to: Place, fraction: F64) -> List<Car> {
  if to == :away and fraction >= 1.0 { return [] }
  parts = track_between(from, to)
  if parts.is_empty() { return [] }

  (start, end) = (distance_to(from, parts), distance_to(to, parts))
  middle = start + (end - start) * fraction
  line = joined(parts)
  [car_at(line, middle - car_length), car_at(line, middle), car_at(line, middle + car_length)]
}

fn track_between(from: Place, to: Place) -> List<List<Point>> {
  match (from, to) {
    (:running(route, _), _) | (_, :running(route, _)) => stretches(route)
    (:standing(section), _) => [stretch(section)]
    else => []
  }
}

// How far along the track the train's middle is. A running train is centered on a joint.
fn distance_to(place: Place, parts: [List<Point>]) -> F64 {
  match place {
    :running(_, head) => length(joined(parts[..Int(head) + 1]))
    :standing(section) if stretch(section) == parts[0] => length(parts[0]) - stopping_distance
    :standing(_) => length(joined(parts)) - stopping_distance
    :away => length(joined(parts)) + stopping_distance
  }
}

// A car rests on two bogies, so it swings through a bend and doesn't snap round it.
fn car_at(line: [Point], distance: F64) -> Car {
  (rear, front) = (point_along(line, distance - 14.0), point_along(line, distance + 14.0))
  Car {
    center: Point { x: (rear.x + front.x) / 2.0, y: (rear.y + front.y) / 2.0 },
    degrees: (front.y - rear.y).atan2(front.x - rear.x).to_degrees(),
  }
}
