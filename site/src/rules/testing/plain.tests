// Slow, plain versions of what the rules work out. They must never call the code that they check.
import ../country { Town }
import ../mail { Letter }
import ../railway { Railway }
import ../route { Route, Stop }

// Finds the towns that mail can reach by spreading out from one, without the network's own table.
pub fn reachable_from(start: Town, routes: [Route]) -> Set<Town> {
  var reached = Set.of([start])
  for _ in 0..routes.size {
    for route in routes {
      if route.stops.any(stop => stop.has_hook and reached.has(stop.town)) {
        for stop in route.stops {
          if stop.has_net { reached.add(stop.town) }
        }
      }
    }
  }

  reached
}

// The stops of a round trip, from this call on, written out without the route's own arithmetic.
pub fn trip_from(call: Int, route: Route) -> List<Stop> {
  if route.stops.size < 2 { return [] }
  trip = route.stops + route.stops[1..route.stops.size - 1].reversed()
  trip[call.floor_mod(trip.size)..] + trip[..call.floor_mod(trip.size)]
}

// The letters that aren't home, and could get there.
pub fn letters_with_a_way(railway: Railway) -> List<Letter> {
  routes = railway.network.routes
  reachable = Town.all.map(town => reachable_from(town, routes))
  var letters = List<Letter>()
  for letter, envelope in railway.mail.envelopes {
    starts: List<Town> = match railway.mail.place_of(letter) {
      :doormat(_) => []
      :office(town) | :hook(town, _) => [town]
      :aboard(express, _) => nets_on(routes[Int(express)])
    }

    if starts.any(town => reachable[Int(town)].has(envelope.address)) { letters.push(letter) }
  }

  letters
}

pub fn nets_on(route: Route) -> List<Town> {
  route.stops.filter(stop => stop.has_net and route.is_running()).map(stop => stop.town)
}
