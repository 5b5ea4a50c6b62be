import random
import ./testing/samples { drawn_routes }

const northward = Route.through([:ashwick, :crewdon, :ravenby])

// A plan in which the first few expresses have these routes, and the rest have none.
pub fn plan_of(routes: [Route]) -> Plan {
  Plan { ..Plan(), routes: List.filled_by(Express.all.size, i => routes.get(i) else Route {}) }
}

fn after(change: Change, route: Route = northward) -> List<Town> {
  var plan = plan_of([route])
  plan.change(:highlander, change)
  plan.route(:highlander).stops.map(stop => stop.town)
}

test "a route is drawn on from either end, and rubbed out by going back" {
  expect after(:lay(:tarn, :holme), route: Route {}) == [:tarn, :holme]
  expect after(:lay(:ravenby, :tarn)) == [:ashwick, :crewdon, :ravenby, :tarn]
  expect after(:lay(:ashwick, :lydport)) == [:lydport, :ashwick, :crewdon, :ravenby]
  expect after(:lay(:ravenby, :crewdon)) == [:ashwick, :crewdon]
  expect after(:lay(:ashwick, :crewdon)) == [:crewdon, :ravenby]
  expect after(:lay(:crewdon, :tarn)) fails Refusal.not_an_end
  expect after(:lay(:ravenby, :ashwick)) fails Refusal.already_there
  expect after(
    :lay(:skerrow, :tarn),
    route: Route.through(Town.all[..10]),
  ) fails Refusal.already_there
  expect after(:lay(:skerrow, :yarrow), route: Route.through(Town.all[..10])) fails Refusal.too_long
}

test "a town is added where it makes the shortest detour" {
  expect after(:add(:tarn)) == [:ashwick, :crewdon, :ravenby, :tarn]
  expect after(:add(:crewdon), route: Route.through([:ashwick, :ravenby, :tarn]))
    == [:ashwick, :crewdon, :ravenby, :tarn]
  expect after(:remove(:crewdon)) == [:ashwick, :ravenby]
  expect after(:remove(:tarn)) fails Refusal.not_there
}

test "when the stock runs out, a new stop is bare until apparatus is taken down elsewhere" {
  long = Route.through(Town.all[..10])
  var plan = plan_of([long, long, long, long, Route.through([:tarn])])
  plan.change(:moonraker, :lay(:holme, :yarrow))
  expect plan.route(:moonraker).stops
    == [Stop { town: :holme }, Stop { town: :yarrow, has_hook: false, has_net: false }]
  expect plan.change(:moonraker, :switch_hook(:yarrow)) fails Refusal.out_of_hooks
  expect plan.change(:moonraker, :switch_net(:yarrow)) fails Refusal.out_of_nets

  plan.change(:night_owl, :switch_net(:tarn))
  plan.change(:moonraker, :switch_net(:yarrow))
  expect plan.route(:moonraker).has_net(:yarrow)
}

test "hooks and nets run out separately" {
  long = Route.through(Town.all[..10])
  var plan = plan_of([long, long, long, long, Route.through([:tarn, :holme])])
  plan.change(:night_owl, :switch_hook(:tarn))
  expect (plan.spare_hooks(), plan.spare_nets()) == (1, 0)

  plan.change(:night_owl, :add(:yarrow))
  expect plan.route(:night_owl).stops.last() == Stop { town: :yarrow, has_net: false }
}

test "the post reaches a town only by a net on a route that runs" {
  var plan = plan_of([northward, Route.through([:tarn])])
  plan.change(:highlander, :switch_net(:crewdon))
  plan.change(:highlander, :switch_hook(:ravenby))
  expect Town.all.filter(town => plan.can_deliver_to(town)) == [:ravenby, :ashwick]
}

test "there are only so many clerks" {
  var plan = Plan()
  plan.staff(:night_owl, 4)
  expect plan.staff(:moonraker, 2) fails Refusal.out_of_clerks
  plan.staff(:highlander, 2)
  plan.staff(:moonraker, 2)
  expect plan.spare_clerks() == 0
  expect Express.all.map(express => plan.clerks_on(express)) == [2, 2, 2, 2, 4, 2]
}

test "a stroke carries on a route that ends at its town, or starts one for a spare train" {
  plan = Plan()
  expect plan.express_to_draw(:glenorrin, :highlander) == :highlander
  expect plan.express_to_draw(:penhallow, :highlander) == :westerner
  expect plan.express_to_draw(:penhallow, :moonraker) == :moonraker
  expect plan.express_to_draw(:millbeck, :highlander) == :night_owl
  expect plan_of(List.filled(6, northward)).express_to_draw(:crewdon, :highlander) is none
}

test "a stroke from any other town treats a train with one stop as it does one with none" (
  seed: Int,
) {
  var rng = random.new(seed), towns: List<Town> = Town.all[..12]
  rng.shuffle(edit towns)
  (spare, chosen) = (Express.all[rng.below(6)], Express.all[rng.below(6)])
  (lone, from, to) = (towns[0], towns[1], towns[each(0, 2)])
  var routes = drawn_routes(seed)
  routes[Int(spare)] = Route {}
  var without = plan_of(routes)
  routes[Int(spare)].stops.push(Stop { town: lone, has_hook: each(true, false) })
  var with_one = plan_of(routes)

  expect with_one.express_to_draw(from, chosen) == without.express_to_draw(from, chosen)
  without.change(spare, :lay(from, to))
  with_one.change(spare, :lay(from, to))
  expect with_one == without
}
