import ./geometry { leg, length, lies, point_along }

// How far the first section's name is from the nearest of the second's rails.
fn distance(named: Section, track: Section) -> F64 {
  (x, y) = section_label(named)
  var nearest = 1000.0
  for lie in lies(track) {
    line = leg(track, lie)
    for share in 0..=100 {
      point = point_along(line, length(line) * F64(share) / 100.0)
      nearest = min(nearest, (point.x - F64(x)).hypot(point.y - F64(y)))
    }
  }

  nearest
}

test "each name is nearer its own track than any other" {
  (named, other) = (each(Section.all), each(Section.all))
  expect named == other or distance(named, named) < distance(named, other)
}

test "no two names are stacked between the main lines" {
  for section in [Section.t1, Section.t2, Section.t5, Section.t6] {
    expect not 130 < section_label(section).1 < 200
  }
}

test "XT's name is beside the point where the lines cross" {
  (x, y) = section_label(:xt)
  expect F64(x - 810).hypot(F64(y - 200)) < 30.0
}
