// All of the routes, with the connections that they make.
import ./country { Town, town_count }
import ./journeys { Journey, are_right, can_reach, has_journey }
import ./route { Drop, Express, Route, express_count, most_stops }

// The Post Office owns this many hooks, and as many nets.
pub const apparatus_stock = 42

pub fn hooks_used(routes: [Route]) -> Int {
  routes.sum(route => route.stops.count(stop => stop.has_hook))
}

pub fn nets_used(routes: [Route]) -> Int {
  routes.sum(route => route.stops.count(stop => stop.has_net))
}

// A route isn't too long, and names no town twice.
pub fn is_drawable(route: Route) -> Bool {
  route.stops.size <= most_stops and every a, stop in route.stops {
    every b, other in route.stops { a == b or stop.town != other.town }
  }
}

pub fn can_build(routes: [Route]) -> Bool {
  routes.size == express_count
    and routes.all(is_drawable)
    and hooks_used(routes) <= apparatus_stock
    and nets_used(routes) <= apparatus_stock
}

// `by_address` is worked out afresh for each new set of routes, so it can't go stale.
pub type Network { pub readonly routes: List<Route>, by_address: List<List<Journey?>> }
  claim can_build(@routes)
  claim @by_address.size == town_count
  claim every address: Town { are_right(@by_address[Int(address)], @routes, address) }

// There's a route for each express, in order.
pub fn Network.of(take routes: List<Route>) -> Network? {
  claim (result is not none) == can_build(old routes)
  claim if result is some(network) { network.routes == old routes }

  if not can_build(routes) { return none }
  Network { routes, by_address: Town.all.map(address => journeys.to(address, routes)) }
}

pub fn Network.route(self, express: Express) -> read Route { @routes[Int(express)] }

// The town is the address itself, or a chain of rides leads from it all the way there.
pub spec fn Network.leads(self, from: Town, address: Town) -> Bool {
  any rides: Int { can_reach(@routes, from, address, rides) }
}

// The town is the address itself, or has an onward connection for mail from this train: a chain of
// rides on the other trains. Waiting for the same train to come round again is no connection.
pub spec fn Network.connects(self, express: Express, town: Town, address: Town) -> Bool {
  others = @routes.with_item_at(Int(express), Route {})
  any rides: Int { can_reach(others, town, address, rides) }
}

pub fn Network.journey(self, from: Town, address: Town) -> Journey? {
  claim (result is not none) == @leads(from, address)

  known = @by_address[Int(address)]
  prove every rides: Int {
    if can_reach(@routes, from, address, rides) { has_journey(known, from) }
  } by {
    journeys.none_missed(known, @routes, address, rides)
  }

  known[Int(from)]
}

// Where a train should drop the mail for an address, and how long that mail will take in all.
pub data Exit { town: Town, ticks: Int }

// Each address has an exit if any of the train's nets leads there, by whatever trains. The exit is
// a net at the address, or at an onward connection to it.
pub spec fn Network.are_exits(self, express: Express, exits: [Exit?]) -> Bool {
  exits.size == town_count and every address: Town {
    if exits[Int(address)] is some(exit) {
      @route(express).serves(exit.town) and @connects(express, exit.town, address)
    } else {
      every town: Town { not (@route(express).serves(town) and @leads(town, address)) }
    }
  }
}

// For each address, the best of the drops that a train has ahead of it, from this call on.
pub fn Network.exits(self, express: Express, call: Int) -> List<Exit?> {
  claim @are_exits(express, result)

  drops = @route(express).drops_from(call)
  prove every town: Town {
    if @route(express).serves(town) {
      any drop in drops { drop.town == town }
    }
  } by {
    prove drops.map(drop => drop.town).has(town)
  }

  Town.all.map(address => @best_exit(drops, address))
}

fn Network.best_exit(self, drops: [Drop], address: Town) -> Exit? {
  claim if result is some(exit) {
    @leads(exit.town, address) and any drop in drops { drop.town == exit.town }
  } else {
    every drop in drops { not @leads(drop.town, address) }
  }

  choices = drops.filter_map(drop => {
    onward = try @journey(drop.town, address)
    Exit { town: drop.town, ticks: drop.ticks + onward.ticks }
  })

  choices.min_by(exit => exit.ticks)
}
