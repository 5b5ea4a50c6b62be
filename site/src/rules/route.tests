const northward = Route.through([:ashwick, :crewdon, :ravenby, :tarn])

fn towns_from(route: Route, call: Int) -> List<Town> {
  route.drops_from(call).map(drop => drop.town)
}

test "a train runs out and back" {
  calls = List.filled_by(8, call => northward.stop_at(call - 1).town)
  expect calls == [:crewdon, :ashwick, :crewdon, :ravenby, :tarn, :ravenby, :crewdon, :ashwick]
}

test "the drops ahead are in the order of their first passing" {
  expect towns_from(northward, 2) == [:ravenby, :tarn, :crewdon, :ashwick]
  expect towns_from(northward, 5) == [:crewdon, :ashwick, :ravenby, :tarn]

  // Crewdon comes after the run up to Tarn and back.
  expect northward.drops_from(2).map(drop => drop.ticks)[..3] == [336, 644, 1288]
}

test "a stop without a net isn't a drop" {
  var route = northward
  route.stops[3].has_net = false
  expect towns_from(route, 2) == [:ravenby, :crewdon, :ashwick]
}

test "a route with fewer than two stops has no drops" {
  expect Route {}.drops_from(0).is_empty()
  expect Route.through([:tarn]).drops_from(0).is_empty()
}

expect northward.time_between(3, 1) == 308 + 336
