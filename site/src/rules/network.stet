// All of the routes, with the connections that they make.
import ./country { Town, town_count }
import ./journeys { Journey, Timetable, can_reach }
import ./route { Drop, Express, Route, express_count, most_stops }

// The Post Office owns this many hooks, and as many nets.
pub const apparatus_stock = 42

pub fn hooks_used(routes: [Route]) -> Int {
  routes.sum(route => route.stops.count(stop => stop.has_hook))
}

pub fn nets_used(routes: [Route]) -> Int {
  routes.sum(route => route.stops.count(stop => stop.has_net))
}

// A route isn't too long, and names no town twice.
pub fn is_drawable(route: Route) -> Bool {
  route.stops.size <= most_stops and every a, stop in route.stops {
    every b, other in route.stops { a == b or stop.town != other.town }
  }
}

pub fn can_build(routes: [Route]) -> Bool {
  routes.size == express_count
    and routes.all(is_drawable)
    and hooks_used(routes) <= apparatus_stock
    and nets_used(routes) <= apparatus_stock
}

// The timetables are worked out afresh for each new set of routes, so they can't go stale. `onward`
// has one for each express, which leaves that train out.
pub type Network { pub readonly routes: List<Route>, timetable: Timetable, onward: List<Timetable> }
  claim can_build(@routes) and @timetable.routes == @routes
  claim @onward.size == express_count
  claim every express: Express { @onward[Int(express)].routes == without(express, @routes) }

spec fn without(express: Express, routes: [Route]) -> [Route] {
  routes.with_item_at(Int(express), Route {})
}

// There's a route for each express, in order.
pub fn Network.of(take routes: List<Route>) -> Network? {
  claim (result is not none) == can_build(old routes)
  claim if result is some(network) { network.routes == old routes }

  if not can_build(routes) { return none }
  onward = Express.all.map(express => {
    var others = copy routes
    others[Int(express)] = Route {}
    Timetable.of(others)
  })

  Network { routes, timetable: Timetable.of(routes), onward }
}

pub fn Network.route(self, express: Express) -> read Route { @routes[Int(express)] }

pub proof fn Network.legs_join_two_towns(self, express: Express, call: Int) {
  spec route = @route(express)
  claim if route.passed_at(call) is some(stop) { route.passed_at(call + 1)?.town != stop.town }

  prove is_drawable(route)
}

// The town is the address itself, or a chain of rides leads from it all the way there.
pub spec fn Network.leads(self, from: Town, address: Town) -> Bool {
  journeys.leads(@routes, from, address)
}

// The town is the address itself, or has an onward connection for mail from this train: a chain of
// rides on the other trains. Waiting for the same train to come round again is no connection.
pub spec fn Network.connects(self, express: Express, town: Town, address: Town) -> Bool {
  journeys.leads(without(express, @routes), town, address)
}

pub proof fn Network.home_connects(self, express: Express, town: Town) {
  claim @connects(express, town, town)
}

pub fn Network.journey(self, from: Town, address: Town) -> Journey? {
  claim (result is not none) == @leads(from, address)

  @timetable.journey(from, address)
}

// The rest of the way for a letter that this train drops in the town.
pub fn Network.connection(self, express: Express, town: Town, address: Town) -> Journey? {
  claim (result is not none) == @connects(express, town, address)

  @onward[Int(express)].journey(town, address)
}

// Staying aboard loses nothing. If a chain of rides uses this train, then the net where the chain
// leaves it for the last time has a connection.
proof fn last_net_connects(network: Network, express: Express, address: Town, rides: Int) {
  require every net: Town {
    not (network.route(express).serves(net) and network.connects(express, net, address))
  }

  claim every from: Town {
    if can_reach(network.routes, from, address, rides) {
      can_reach(without(express, network.routes), from, address, rides)
    }
  }

  if rides > 0 { last_net_connects(network, express, address, rides - 1) }
}

proof fn some_net_connects(network: Network, express: Express, town: Town, address: Town) {
  claim if network.route(express).serves(town) and network.leads(town, address) {
    any net: Town {
      network.route(express).serves(net) and network.connects(express, net, address)
    }
  }

  if not any net: Town {
    network.route(express).serves(net) and network.connects(express, net, address)
  } {
    prove every rides: Int {
      if can_reach(network.routes, town, address, rides) {
        network.connects(express, town, address)
      }
    } by {
      last_net_connects(network, express, address, rides)
    }
  }
}

// Where a train should drop the mail for an address, and how long that mail will take in all.
pub data Exit { town: Town, ticks: Int }

// Each address has an exit if any of the train's nets leads there, by whatever trains. The exit is
// a net at the address, or at an onward connection to it.
pub spec fn Network.are_exits(self, express: Express, exits: [Exit?]) -> Bool {
  exits.size == town_count and every address: Town {
    if exits[Int(address)] is some(exit) {
      @route(express).serves(exit.town) and @connects(express, exit.town, address)
    } else {
      every town: Town { not (@route(express).serves(town) and @leads(town, address)) }
    }
  }
}

// For each address, the best of the drops that a train has ahead of it, from this call on.
pub fn Network.exits(self, express: Express, call: Int) -> List<Exit?> {
  claim @are_exits(express, result)

  drops = @route(express).drops_from(call)
  prove every town: Town {
    if @route(express).serves(town) {
      any drop in drops { drop.town == town }
    }
  } by {
    prove drops.map(drop => drop.town).has(town)
  }

  prove every address: Town {
    every town: Town {
      if @route(express).serves(town) and @leads(town, address) {
        any net: Town {
          @route(express).serves(net) and @connects(express, net, address)
        }
      }
    }
  } by {
    some_net_connects(self, express, town, address)
  }

  Town.all.map(address => @best_exit(express, drops, address))
}

fn Network.best_exit(self, express: Express, drops: [Drop], address: Town) -> Exit? {
  claim if result is some(exit) {
    @connects(express, exit.town, address) and any drop in drops { drop.town == exit.town }
  } else {
    every drop in drops { not @connects(express, drop.town, address) }
  }

  choices = drops.filter_map(drop => {
    onward = try @connection(express, drop.town, address)
    Exit { town: drop.town, ticks: drop.ticks + onward.ticks }
  })

  choices.min_by(exit => exit.ticks)
}
