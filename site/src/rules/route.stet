// A mail route. Its train runs out to the last stop, swings round a loop and runs back, all night.
import ./country { Town, running_time }

pub const most_stops = 10

// The six trains. Each has a route of its own, which may be empty.
pub table Express | title: Str {
  highlander      | "Highlander"
  westerner       | "Westerner"
  fenman          | "Fenman"
  midlander       | "Midlander"
  night_owl       | "Night Owl"
  moonraker       | "Moonraker"
}

pub const express_count = Express.all.size

// The train snatches a bag from the hook, and drops one into the net.
pub data Stop { town: Town, has_hook: Bool = true, has_net: Bool = true }

// A town where the train can drop mail, and how many ticks away it is.
pub data Drop { town: Town, ticks: Int }

pub data Route { stops: List<Stop> = [] }

pub fn Route.through(towns: [Town]) -> Route { Route { stops: towns.map(town => Stop { town }) } }

pub fn Route.is_running(self) -> Bool { @stops.size >= 2 }

pub fn Route.find(self, town: Town) -> Int? { @stops.find_where(stop => stop.town == town) }

pub fn Route.ends_at(self, town: Town) -> Bool {
  @stops.first()?.town == town or @stops.last()?.town == town
}

pub fn Route.has_hook(self, town: Town) -> Bool {
  @stops.any(stop => stop.town == town and stop.has_hook)
}

pub fn Route.has_net(self, town: Town) -> Bool {
  @stops.any(stop => stop.town == town and stop.has_net)
}

// A call is one passing of a stop. A round trip passes each end once, and the other stops twice.
pub fn Route.call_count(self) -> Int { max(0, 2 * (@stops.size - 1)) }

// Calls are numbered from the first stop, and the numbers wrap round in both directions.
pub fn Route.stop_at(self, call: Int) -> Stop {
  require @is_running()

  wrapped = call.floor_mod(@call_count())
  @stops[if wrapped < @stops.size { wrapped } else { @call_count() - wrapped }]
}

// How long the train takes to reach this call from the one before it.
pub fn Route.leg_time(self, call: Int) -> Int {
  running_time(@stop_at(call - 1).town, @stop_at(call).town)
}

// The call that's reached by running from one town straight to another, if the route does that.
pub fn Route.call_between(self, from: Town, to: Town) -> Int? {
  for call in 0..@call_count() {
    if @stop_at(call - 1).town == from and @stop_at(call).town == to { return call }
  }

  none
}

// How long it takes between the stops at two positions in the list.
pub fn Route.time_between(self, a: Int, b: Int) -> Int {
  var ticks = 0
  for at in min(a, b)..max(a, b) { ticks += running_time(@stops[at].town, @stops[at + 1].town) }
  ticks
}

// The towns with nets, in the order that the train will reach them, beginning with this call.
pub fn Route.drops_from(self, call: Int) -> List<Drop> {
  var drops = List<Drop>(), ticks = 0
  for later in call..call + @call_count() {
    stop = @stop_at(later)
    ticks += @leg_time(later)
    if stop.has_net and not drops.any(drop => drop.town == stop.town) {
      drops.push(Drop { town: stop.town, ticks })
    }
  }

  drops
}
