// A mail route. Its train runs out to the last stop, swings round a loop and runs back, all night.
import json { Json }
import ./country { Town, running_time }

pub const most_stops = 10

// The six trains. Each has a route of its own, which may be empty.
pub table Express | title: Str {
  highlander      | "Highlander"
  westerner       | "Westerner"
  fenman          | "Fenman"
  midlander       | "Midlander"
  night_owl       | "Night Owl"
  moonraker       | "Moonraker"
}

pub const express_count = Express.all.size

// The train snatches a bag from the hook, and drops one into the net.
pub data Stop { town: Town, has_hook: Bool = true, has_net: Bool = true }
pub Stop is Json

// A town where the train can drop mail, and how many ticks away it is.
pub data Drop { town: Town, ticks: Int }

pub data Route { stops: List<Stop> = [] }
pub Route is Json

pub fn Route.through(towns: [Town]) -> Route { Route { stops: towns.map(town => Stop { town }) } }

pub fn Route.is_running(self) -> Bool { @stops.size >= 2 }

pub fn Route.find(self, town: Town) -> Int? { @stops.find_where(stop => stop.town == town) }

pub fn Route.ends_at(self, town: Town) -> Bool {
  @stops.first()?.town == town or @stops.last()?.town == town
}

pub fn Route.has_hook(self, town: Town) -> Bool {
  @stops.any(stop => stop.town == town and stop.has_hook)
}

pub fn Route.has_net(self, town: Town) -> Bool {
  @stops.any(stop => stop.town == town and stop.has_net)
}

// A call is one passing of a stop. A round trip passes each end once, and the other stops twice.
pub fn Route.call_count(self) -> Int { max(0, 2 * (@stops.size - 1)) }

// Calls are numbered from the first stop, and the numbers wrap round in both directions.
pub fn Route.stop_at(self, call: Int) -> Stop {
  require @is_running()
  claim result == @passed_at(call)

  wrapped = call.floor_mod(@call_count())
  @stops[if wrapped < @stops.size { wrapped } else { @call_count() - wrapped }]
}

// How long the train takes to reach this call from the one before it.
pub fn Route.leg_time(self, call: Int) -> Int {
  running_time(@stop_at(call - 1).town, @stop_at(call).town)
}

// The call that's reached by running from one town straight to another, if the route does that.
pub fn Route.call_between(self, from: Town, to: Town) -> Int? {
  claim if result is some(call) {
    0 <= call < @call_count() and @leg_to(call) == (from, to)
  } else {
    every call in 0..@call_count() { @leg_to(call) != (from, to) }
  }

  for call in 0..@call_count() {
    if @stop_at(call - 1).town == from and @stop_at(call).town == to { return call }
  }

  none
}

// The call that's reached by the leg most like a run from one town to another.
pub fn Route.most_similar_call(self, from: Town, to: Town) -> Int {
  require @is_running()
  claim @is_most_similar(result, (from, to))

  gaps = List.filled_by(@call_count(), leg => {
    running_time(@stop_at(leg).town, from) + running_time(@stop_at(leg + 1).town, to)
  })

  prove every call in 1..=@call_count() { gaps[call - 1] == @gap_to(call, (from, to)) }
  var best = 0
  for leg, gap in gaps {
    if gap < gaps[best] { best = leg }
  }

  best + 1
}

// How long it takes between the stops at two positions in the list.
pub fn Route.time_between(self, a: Int, b: Int) -> Int {
  var ticks = 0
  for at in min(a, b)..max(a, b) { ticks += running_time(@stops[at].town, @stops[at + 1].town) }
  ticks
}

// The stop that a train passes at a call. It's `stop_at`, for proofs, whose numbers have no limit.
pub spec fn Route.passed_at(self, call: Int) -> Stop? {
  last = @stops.size - 1
  if last < 1 { return none }
  @stops[last - (call.floor_mod(2 * last) - last).abs()]
}

// The towns at the two ends of the leg that leads to a call.
pub spec fn Route.leg_to(self, call: Int) -> (Town, Town)? {
  (try @passed_at(call - 1)?.town, try @passed_at(call)?.town)
}

// The running time between the starts of two legs, plus that between their ends. One is the leg
// that leads to `call`.
spec fn Route.gap_to(self, call: Int, other: (Town, Town)) -> Int {
  (start, end) = @leg_to(call) else return 0
  running_time(start, other.0) + running_time(end, other.1)
}

// No leg is more like the lost one than the leg that leads to `call`, and of equals it's the first.
// A round trip from the first stop begins with call 1.
pub spec fn Route.is_most_similar(self, call: Int, lost: (Town, Town)) -> Bool {
  1 <= call <= @call_count()
    and (every sooner in 1..call { @gap_to(call, lost) < @gap_to(sooner, lost) })
    and every later in call..=@call_count() { @gap_to(call, lost) <= @gap_to(later, lost) }
}

// The train passes a net in the town at this call.
pub spec fn Route.has_net_at(self, call: Int, town: Town) -> Bool {
  @passed_at(call) is some(stop) and stop.has_net and stop.town == town
}

// The train runs, and has a net in the town.
pub spec fn Route.serves(self, town: Town) -> Bool {
  @stops.size >= 2 and any stop in @stops { stop.has_net and stop.town == town }
}

// The train runs, and has a net somewhere.
pub spec fn Route.serves_any(self) -> Bool {
  any town: Town { @serves(town) }
}

// The first call, from this one on, at which the train passes a net in the town.
pub spec fn Route.next_net(self, call: Int, town: Town) -> Int {
  claim result >= call and every sooner in call..result { not @has_net_at(sooner, town) }
  claim if @serves(town) { result < call + @call_count() and @has_net_at(result, town) } by {
    passes_every_net(self, call, town)
  }

  @find_net(call, call + @call_count(), town)
}

spec fn Route.find_net(self, call: Int, end: Int, town: Town) -> Int {
  decreases end - call
  claim result >= call and every sooner in call..result { not @has_net_at(sooner, town) }
  claim result >= end or @has_net_at(result, town)

  if call >= end or @has_net_at(call, town) { call } else { @find_net(call + 1, end, town) }
}

// The list has just the towns that have nets, in the order that the train will come to them.
pub spec fn Route.is_line_ahead(self, call: Int, towns: [Town]) -> Bool {
  (every town: Town { towns.has(town) == @serves(town) }) and every later, town in towns {
    every sooner in 0..later { @next_net(call, towns[sooner]) < @next_net(call, town) }
  }
}

// A round trip passes every net, whichever call it begins with.
proof fn passes_every_net(route: Route, call: Int, town: Town) {
  claim if route.serves(town) {
    any at in call..call + route.call_count() { route.has_net_at(at, town) }
  }

  if route.is_running()
      and route.stops.find_where(stop => stop.has_net and stop.town == town) is some(position) {
    count = route.call_count()
    at = call + (position - call).floor_mod(count)
    prove at.floor_mod(count) == position
  }
}

// The towns with nets, in the order that the train will reach them, beginning with this call.
pub fn Route.drops_from(self, call: Int) -> List<Drop> {
  claim @is_line_ahead(call, result.map(drop => drop.town))

  var drops = List<Drop>(), ticks = 0
  for later in call..call + @call_count() {
    invariant every drop in drops { @serves(drop.town) and @next_net(call, drop.town) < later }
    invariant every town: Town {
      if @serves(town) and @next_net(call, town) < later {
        any drop in drops { drop.town == town }
      }
    }

    // The drops so far are those that have been passed, and they're in order.
    invariant every b, drop in drops {
      every a in 0..b { @next_net(call, drops[a].town) < @next_net(call, drop.town) }
    }

    stop = @stop_at(later)
    ticks += @leg_time(later)
    if stop.has_net and not drops.any(drop => drop.town == stop.town) {
      drops.push(Drop { town: stop.town, ticks })
    }
  }

  drops
}
