import ./route { Stop }

// A network in which the first few expresses have these routes, and the rest have none.
pub fn network_of(routes: [Route]) -> Network {
  Network.of(List.filled_by(express_count, i => routes.get(i) else Route {}))
    else panic("these routes can't be built")
}

const northward = Route.through([:ashwick, :crewdon, :ravenby, :tarn])
const eastward = Route.through([:crewdon, :millbeck, :thornby])

test "a journey changes trains at a junction" {
  network = network_of([northward, eastward])
  expect network.journey(:tarn, :thornby)?.rides == 2
  expect network.journey(:tarn, :ashwick) == Journey { ticks: 2 * (296 + 336 + 308), rides: 1 }
  expect network.journey(:tarn, :skerrow) is none
  expect network.journey(:skerrow, :skerrow)?.ticks == 0
}

test "a junction needs a net on the way in and a hook on the way out" {
  var hookless = eastward
  hookless.stops[0].has_hook = false
  network = network_of([northward, hookless])
  expect network.journey(:tarn, :thornby) is none
  expect network.journey(:thornby, :tarn)?.rides == 2
}

test "once a junction has gone by, its mail is sent by the next one" {
  across = Route.through([:crewdon, :millbeck, :ravenby])
  network = network_of([northward, across])
  expect network.exits(:highlander, 1)[Int(Town.millbeck)]?.town == :crewdon
  expect network.exits(:highlander, 2)[Int(Town.millbeck)]?.town == :ravenby
  expect network.exits(:highlander, 2)[Int(Town.skerrow)] is none
}

test "routes can't repeat a town, run too long or use more apparatus than there is" {
  long = Route.through(Town.all[..10])
  empty = Route {}
  expect Network.of([long, long, long, long, Route.through([:tarn, :holme]), empty]) is not none
  expect Network.of([long, long, long, long, eastward, empty]) is none
  expect Network.of([Route.through(Town.all[..11]), empty, empty, empty, empty, empty]) is none
  expect Network.of([Route.through([:tarn, :holme, :tarn]), empty, empty, empty, empty, empty])
    is none
}
