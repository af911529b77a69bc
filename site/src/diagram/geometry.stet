// Where the track is in the diagram.
import ../rules/layout { Lie, Route, Section, Switch }

pub const width = 1140.0
pub const height = 400.0

pub data Point { x: F64, y: F64 }

// Each leg runs from left to right, which is the Down direction. A section with a switch has a
// second leg for when that lies reverse, and the diamond has one for the harbour line.
table legs(section: Section) -> [[(Int, Int)]] {
  :da  => [[(0, 130), (170, 130)]]
  :t1  => [[(170, 130), (290, 130)], [(170, 130), (200, 130), (270, 60), (290, 60)]]
  :pf1 => [[(290, 60), (510, 60)]]
  :pf2 => [[(290, 130), (510, 130)]]
  :t2  => [[(510, 130), (630, 130)], [(510, 60), (530, 60), (600, 130), (630, 130)]]
  :t3  => [[(630, 130), (810, 130)], [(630, 130), (740, 130), (775, 165)]]
  :dm  => [[(810, 130), (1140, 130)]]
  :xt  => [[(750, 200), (890, 200)], [(775, 165), (855, 245)]]
  :dh  => [[(855, 245), (895, 285), (1140, 285)]]
  :um  => [[(890, 200), (1140, 200)]]
  :uh  => [[(890, 350), (1140, 350)]]
  :t7  => [[(725, 260), (815, 350), (890, 350)]]
  :t4  => [[(630, 200), (750, 200)], [(630, 200), (665, 200), (725, 260)]]
  :t5  => [[(510, 200), (630, 200)], [(510, 270), (530, 270), (600, 200), (630, 200)]]
  :pf3 => [[(290, 200), (510, 200)]]
  :pf4 => [[(290, 270), (510, 270)]]
  :t6  => [[(170, 200), (290, 200)], [(170, 200), (200, 200), (270, 270), (290, 270)]]
  :ux  => [[(0, 200), (170, 200)]]
}

pub fn leg(section: Section, lie: Lie) -> List<Point> {
  legs(section)[Int(lie)].map(((x, y)) => Point { x: F64(x), y: F64(y) })
}

// The ways through a section. The diamond's two are named as if it were a switch.
pub fn lies(section: Section) -> List<Lie> { Lie.all[..legs(section).size].map(lie => lie) }

// The way that a route takes through one of its sections.
pub fn lie_along(route: Route, section: Section) -> Lie {
  if section == :xt and is_down(route.signal.berth) { return :reverse }
  switch = section.switch() else return :normal
  route.needs(switch) else :normal
}

// Whether trains on this berth or exit run from left to right.
pub fn is_down(section: Section) -> Bool { section is :da | :pf1 | :pf2 | :dm | :dh }

// A berth or an exit, in the direction that trains run on it.
pub fn stretch(section: Section) -> List<Point> {
  directed(leg(section, :normal), is_down(section))
}

// The route's berth, and then each of its sections, in the direction that trains run.
pub fn stretches(route: Route) -> List<List<Point>> {
  berth = route.signal.berth
  [stretch(berth)] + route.sections.map(
    section => directed(leg(section, lie_along(route, section)), is_down(berth))
  )
}

pub fn joined(parts: [List<Point>]) -> List<Point> {
  var line: List<Point> = [parts[0][0]]
  for part in parts { line.extend(part[1..]) }
  line
}

fn directed(points: List<Point>, is_down: Bool) -> List<Point> {
  if is_down { points } else { points.reversed() }
}

// A switch's blade turns about its toe, and points at these angles, in degrees.
pub data Blade { toe: Point, normal: Int, reverse: Int }

pub table blade(switch: Switch) -> Blade {
  :w101 => Blade { toe: Point { x: 200.0, y: 130.0 }, normal: 0, reverse: -45 }
  :w102 => Blade { toe: Point { x: 600.0, y: 130.0 }, normal: 180, reverse: 225 }
  :w103 => Blade { toe: Point { x: 740.0, y: 130.0 }, normal: 0, reverse: 45 }
  :w104 => Blade { toe: Point { x: 665.0, y: 200.0 }, normal: 0, reverse: 45 }
  :w105 => Blade { toe: Point { x: 600.0, y: 200.0 }, normal: 180, reverse: 135 }
  :w106 => Blade { toe: Point { x: 200.0, y: 200.0 }, normal: 0, reverse: 45 }
}

fn gap(a: Point, b: Point) -> F64 { (b.x - a.x).hypot(b.y - a.y) }

pub fn length(line: [Point]) -> F64 {
  var total = 0.0
  for i in 1..line.size { total += gap(line[i - 1], line[i]) }
  total
}

// The point this far along the line, which is taken to go straight on past both of its ends.
pub fn point_along(line: [Point], distance: F64) -> Point {
  var left = distance, i = 1
  while i < line.size - 1 and left > gap(line[i - 1], line[i]) {
    left -= gap(line[i - 1], line[i])
    i += 1
  }

  (from, to) = (line[i - 1], line[i])
  share = left / gap(from, to)
  Point { x: from.x + (to.x - from.x) * share, y: from.y + (to.y - from.y) * share }
}

// The line as an SVG path, a little short at each end so that the joints between sections show.
pub fn path(line: [Point]) -> Text {
  points =
    [point_along(line, 2.0)] + line[1..line.size - 1] + [point_along(line, length(line) - 2.0)]
  "M " + points.map(point => "{point.x.to_fixed(1)} {point.y.to_fixed(1)}").join(" L ")
}
