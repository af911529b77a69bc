// The route table and the drawing were written separately, so this checks each against the other.
test "every route is one unbroken line, which never turns back" {
  route = each(Route.all)
  parts = stretches(route)
  for i in 1..parts.size { expect parts[i - 1].last() == parts[i].first() }
  for part in parts {
    expect (part[0].x < part[1].x) == is_down(route.signal.berth)
  }
}

test "a blade lies along the leg that its switch leads to" {
  switch = each(Switch.all)
  lie = each(Lie.all)
  Blade { toe, normal, reverse } = blade(switch)
  angle = F64(if lie == :normal { normal } else { reverse }).to_radians()
  tip = Point { x: toe.x + 20.0 * angle.cos(), y: toe.y + 20.0 * angle.sin() }
  line = leg(switch.section, lie)
  expect any i in 1..line.size {
    gap(line[i - 1], tip) + gap(tip, line[i]) < gap(line[i - 1], line[i]) + 0.001
  }
}

test "a point is found round a bend, and past the end" {
  line = [Point { x: 0.0, y: 0.0 }, Point { x: 10.0, y: 0.0 }, Point { x: 10.0, y: 20.0 }]
  expect point_along(line, 15.0) == Point { x: 10.0, y: 5.0 }
  expect point_along(line, 40.0) == Point { x: 10.0, y: 30.0 }
  expect path(line) == "M 2.0 0.0 L 10.0 0.0 L 10.0 18.0"
}
