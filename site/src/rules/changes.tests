import ./network { network_of }

const northward = Route.through([:ashwick, :crewdon, :ravenby])

fn after(change: Change, route: Route = northward) -> List<Town> {
  apply(change, :highlander, network_of([route])).route(:highlander).stops.map(stop => stop.town)
}

test "a route is drawn on from either end, and rubbed out by going back" {
  expect after(:lay(:tarn, :holme), route: Route {}) == [:tarn, :holme]
  expect after(:lay(:ravenby, :tarn)) == [:ashwick, :crewdon, :ravenby, :tarn]
  expect after(:lay(:ashwick, :lydport)) == [:lydport, :ashwick, :crewdon, :ravenby]
  expect after(:lay(:ravenby, :crewdon)) == [:ashwick, :crewdon]
  expect after(:lay(:ashwick, :crewdon)) == [:crewdon, :ravenby]
  expect after(:lay(:crewdon, :tarn)) fails Refusal.not_an_end
  expect after(:lay(:ravenby, :ashwick)) fails Refusal.already_there
  expect after(
    :lay(:skerrow, :tarn),
    route: Route.through(Town.all[..10]),
  ) fails Refusal.already_there
  expect after(:lay(:skerrow, :yarrow), route: Route.through(Town.all[..10])) fails Refusal.too_long
}

test "a town is added where it makes the shortest detour" {
  expect after(:add(:tarn)) == [:ashwick, :crewdon, :ravenby, :tarn]
  expect after(:add(:crewdon), route: Route.through([:ashwick, :ravenby, :tarn]))
    == [:ashwick, :crewdon, :ravenby, :tarn]
  expect after(:remove(:crewdon)) == [:ashwick, :ravenby]
  expect after(:remove(:tarn)) fails Refusal.not_there
}

test "when the stock runs out, a new stop is bare until apparatus is taken down elsewhere" {
  long = Route.through(Town.all[..10])
  var network = network_of([long, long, long, long, Route.through([:tarn])])
  network = apply(:lay(:holme, :yarrow), :moonraker, network)
  expect network.route(:moonraker).stops
    == [Stop { town: :holme }, Stop { town: :yarrow, has_hook: false, has_net: false }]
  expect apply(:switch_hook(:yarrow), :moonraker, network) fails Refusal.out_of_hooks
  expect apply(:switch_net(:yarrow), :moonraker, network) fails Refusal.out_of_nets

  network = apply(:switch_net(:tarn), :night_owl, network)
  expect apply(:switch_net(:yarrow), :moonraker, network).route(:moonraker).has_net(:yarrow)
}
