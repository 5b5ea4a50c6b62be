// Routes and plans for the tests. `plan_of` and `census_of` set private fields, so they're in
// plan.tests and census.tests.
import random
import ../country { Town }
import ../network { Network }
import ../plan { Change, Plan, plan_of }
import ../route { Express, Route, Stop, express_count }

pub const long_line =
  Route.through([:tarn, :ravenby, :crewdon, :ashwick, :lydport, :kingsmere, :ryemouth, :dovering])

// A network in which the first few expresses have these routes, and the rest have none.
pub fn network_of(routes: [Route]) -> Network {
  Network.of(List.filled_by(express_count, i => routes.get(i) else Route {}))
    else panic("these routes can't be built")
}

// The first twelve towns are few enough that routes among them often cross.
const near_towns: List<Town> = Town.all[..12]

// Six routes of up to seven stops, of which some lack a hook or a net.
pub fn drawn_routes(seed: Int, among: [Town] = near_towns) -> List<Route> {
  var rng = random.new(seed), routes = List<Route>()
  for _ in Express.all {
    var towns: List<Town> = among, route = Route {}
    rng.shuffle(edit towns)
    for town in towns[..rng.below(8)] {
      route.stops.push(Stop { town, has_hook: rng.below(4) > 0, has_net: rng.below(4) > 0 })
    }

    routes.push(route)
  }

  routes
}

// These towns include the largest, so bags are full and the clerks fall behind.
pub fn busy_plan(seed: Int, trains: Int = express_count) -> Plan {
  plan_of(drawn_routes(seed, among: Town.all[11..23])[..trains])
}

pub fn with_lone_clerks(take plan: Plan) -> Plan {
  for express in Express.all { plan.staff(express, 1) }
  plan
}

// The first routes after twenty changes, which leave them as busy as ever.
pub fn tinkered_plan(seed: Int) -> Plan {
  var plan = Plan(), rng = random.new(seed)
  for _ in 0..20 { tinker(edit plan, edit rng) }
  plan
}

// Adds a stop to a route, skips one, or switches a hook or a net, unless that's refused.
pub fn tinker(edit plan: Plan, edit rng: random.Rng) {
  express = Express.all[rng.below(express_count)]
  stops = copy plan.route(express).stops
  var changes = List.filled(3, Change.add(Town.all[rng.below(Town.all.size)]))
  if not stops.is_empty() {
    town = stops[rng.below(stops.size)].town
    changes.extend([Change.remove(town), :switch_hook(town), :switch_net(town)])
  }

  _ = plan.change(express, changes[rng.below(changes.size)]) catch _ {}
}
