// The quickest way to send a letter from each town to each address.
import ./country { Town, town_count }
import ./route { Route }

// How many ticks a journey is likely to take, counting the waits, and how many trains it uses.
pub data Journey { ticks: Size, rides: Size }

// One train can pick a letter up at `from` and drop it at `to`.
pub spec fn can_ride(routes: [Route], from: Town, to: Town) -> Bool {
  from != to and any route in routes {
    (any stop in route.stops { stop.town == from and stop.has_hook })
      and (any stop in route.stops { stop.town == to and stop.has_net })
  }
}

// A chain of exactly this many rides leads from the town to the address.
pub spec fn can_reach(routes: [Route], from: Town, address: Town, rides: Int) -> Bool {
  if rides <= 0 { return from == address }
  any next: Town {
    can_ride(routes, from, next) and can_reach(routes, next, address, rides - 1)
  }
}

// Every journey that some routes allow.
pub type Timetable { pub readonly routes: List<Route>, by_address: List<List<Journey?>> }
  claim @by_address.size == town_count
  claim every address: Town { are_right(@by_address[Int(address)], @routes, address) }

pub fn Timetable.of(take routes: List<Route>) -> Timetable {
  claim result.routes == old routes

  direct = DirectRides { routes, times: Town.all.map(from => ride_times(routes, from)) }
  Timetable { routes, by_address: Town.all.map(address => to(address, direct)) }
}

// The town is the address itself, or a chain of rides leads from it all the way there.
pub spec fn leads(routes: [Route], from: Town, address: Town) -> Bool {
  any rides: Int { can_reach(routes, from, address, rides) }
}

pub fn Timetable.journey(self, from: Town, address: Town) -> Journey? {
  claim (result is not none) == leads(@routes, from, address)

  known = @by_address[Int(address)]
  prove every rides: Int {
    if can_reach(@routes, from, address, rides) { has_journey(known, from) }
  } by {
    none_missed(known, @routes, address, rides)
  }

  known[Int(from)]
}

// `journeys` has an entry for each town, and it's none just where no chain of rides can be found.
spec fn are_right(journeys: [Journey?], routes: [Route], address: Town) -> Bool {
  are_possible(journeys, routes, address) and every from: Town { is_linked(journeys, routes, from) }
}

spec fn are_possible(journeys: [Journey?], routes: [Route], address: Town) -> Bool {
  journeys.size == town_count and has_journey(journeys, address) and every from: Town {
    if journeys[Int(from)] is some(journey) { can_reach(routes, from, address, journey.rides) }
  }
}

// The town has a journey, unless no ride leads from it to another town that has one.
spec fn is_linked(journeys: [Journey?], routes: [Route], from: Town) -> Bool {
  has_journey(journeys, from) or every next: Town {
    not (can_ride(routes, from, next) and has_journey(journeys, next))
  }
}

spec fn has_journey(journeys: [Journey?], from: Town) -> Bool {
  Int(from) < journeys.size and journeys[Int(from)] is not none
}

// If each town is linked to its neighbors, then no chain of rides has been missed, however long.
proof fn none_missed(journeys: [Journey?], routes: [Route], address: Town, rides: Int) {
  require are_right(journeys, routes, address)
  claim every from: Town {
    if can_reach(routes, from, address, rides) { has_journey(journeys, from) }
  }

  if rides > 0 { none_missed(journeys, routes, address, rides - 1) }
}

// The time of the best single ride. On average a letter first waits for half of a round trip.
fn ride_time(routes: [Route], from: Town, to: Town) -> Int? {
  claim (result is not none) == can_ride(routes, from, to)

  if from == to { return none }
  var best: Int? = none
  for route in routes {
    if not (route.has_hook(from) and route.has_net(to)) { continue }
    (start, end) = (route.find(from), route.find(to))
    ticks = route.time_between(0, route.stops.size - 1) + route.time_between(
      start else panic("a hook has a stop"),
      end else panic("a net has a stop"),
    )
    best = min(ticks, best else ticks)
  }

  best
}

// The best single ride from each town to each other one, which every search shares.
type DirectRides { routes: List<Route>, times: List<List<Int?>> }
  claim @times.size == town_count
    and every from: Town { are_rides(@times[Int(from)], @routes, from) }

// There's a time for just those towns that are one ride away.
spec fn are_rides(times: [Int?], routes: [Route], from: Town) -> Bool {
  times.size == town_count and every next: Town {
    (times[Int(next)] is not none) == can_ride(routes, from, next)
  }
}

fn ride_times(routes: [Route], from: Town) -> List<Int?> {
  claim are_rides(result, routes, from)

  Town.all.map(next => ride_time(routes, from, next))
}

// Works outward from the address, until no town's journey can be made any quicker.
fn to(address: Town, direct: DirectRides) -> List<Journey?> {
  claim are_right(result, direct.routes, address)

  var journeys: List<Journey?> = List.filled(town_count, none)
  journeys[Int(address)] = Journey { ticks: 0, rides: 0 }
  loop {
    spec before = journeys
    var has_improved = false
    for index, from in Town.all {
      // A round that changes nothing has found every town linked, which is when the search ends.
      invariant has_improved or journeys == before
      invariant has_improved
        or every done in Town.all[..index] { is_linked(before, direct.routes, done) }

      better = best_from(from, journeys, direct, address) else continue
      if journeys[index] is some(known) and known.ticks <= better.ticks { continue }
      journeys[index] = better
      has_improved = true
    }

    if not has_improved { return journeys }
  }
}

// The quickest journey that takes one ride, and goes on by a journey that's already known.
fn best_from(from: Town, journeys: [Journey?], direct: DirectRides, address: Town) -> Journey? {
  proved require are_possible(journeys, direct.routes, address)
  claim if result is some(journey) {
    can_reach(direct.routes, from, address, journey.rides)
  } else {
    is_linked(journeys, direct.routes, from)
  }

  var best: Journey? = none
  for next in Town.all {
    onward = journeys[Int(next)] else continue
    ticks = onward.ticks + (direct.times[Int(from)][Int(next)] else continue)
    if best is some(known) and known.ticks <= ticks { continue }
    best = Journey { ticks, rides: onward.rides + 1 }
  }

  best
}
