fn middle(from: Place, to: Place, fraction: F64) -> Text {
  car = cars(from, to, fraction)[1]
  "{car.center.x.round()} {car.center.y.round()} {car.degrees.abs().round()}"
}

test "a train stands short of its signal, facing it" {
  expect middle(:standing(:da), :standing(:da), 1.0) == "100 130 0"
  expect middle(:standing(:um), :standing(:um), 1.0) == "960 200 180"
}

test "a train glides from its berth to the joint at the signal" {
  expect middle(:standing(:da), :running(:s1_pf1, 0), 0.5) == "135 130 0"
  expect middle(:standing(:da), :running(:s1_pf1, 0), 1.0) == "170 130 0"
}

test "a train doesn't jump between one step and the next" {
  route = each(Route.all)
  var places: List<Place> = [:standing(route.signal.berth)]
  for head in 0..route.sections.size { places.push(:running(route, u8(head))) }
  places.push(:standing(route.end()))
  for i in 1..places.size {
    expect middle(places[i - 1], places[i], 0.0) == middle(places[i - 1], places[i - 1], 1.0)
    expect middle(places[i - 1], places[i], 1.0) == middle(places[i], places[i], 1.0)
  }
}

test "a train that has left isn't drawn" {
  expect middle(:standing(:dm), :away, 0.5) == "1140 130 0"
  expect cars(:standing(:dm), :away, 1.0).is_empty() and cars(:away, :away, 0.0).is_empty()
}
