// What a person decides: the routes, their hooks and nets, and how many clerks each train has.
import json { Json }
import ./country { Town, running_time }
import ./network { Network, apparatus_stock, can_build, hooks_used, is_drawable, nets_used }
import ./route { Express, Route, Stop, express_count, most_stops }
import ./train { Clerks }

// The Post Office has this many clerks to share among the trains.
const clerk_roster = 14

// The world opens with four routes. They leave some towns dark, and two trains in the shed.
pub const first_routes: List<Route> = [
  Route.through([:glenorrin, :inverloy, :ravenby, :millbeck, :elmstead, :kingsmere, :ryemouth]),
  Route.through([:penhallow, :trewin, :saltley, :ashwick, :lydport, :kingsmere]),
  Route.through([:whitsea, :holme, :yarrow, :fenwick, :dunwold, :kingsmere, :oakhurst, :crewdon]),
  Route.through([:kilbrack, :carrick, :crewdon, :millbeck, :thornby, :fenwick]),
  Route {},
  Route {},
]

pub type Plan { pub readonly routes: List<Route>, clerks: List<Clerks> }
  claim can_build(@routes)
  claim @clerks.size == express_count and @clerks.sum() <= clerk_roster

// A saved plan that breaks those claims can't be read.
pub Plan is Json

// The limits as the README gives them, without the helpers and constants that the code uses.
pub proof fn keeps_to_its_limits(plan: Plan) {
  claim plan.clerks.sum() <= 14
  claim plan.routes.sum(route => route.stops.count(stop => stop.has_hook)) <= 42
  claim plan.routes.sum(route => route.stops.count(stop => stop.has_net)) <= 42
  claim every route in plan.routes { route.stops.size <= 10 }
}

pub fn Plan.new() -> Plan { Plan { routes: first_routes, clerks: [3, 2, 2, 2, 1, 1] } }

pub fn Plan.route(self, express: Express) -> read Route { @routes[Int(express)] }

pub fn Plan.clerks_on(self, express: Express) -> Clerks { @clerks[Int(express)] }

pub fn Plan.spare_clerks(self) -> Int { clerk_roster - @clerks.sum() }

pub fn Plan.spare_hooks(self) -> Int { apparatus_stock - hooks_used(@routes) }

pub fn Plan.spare_nets(self) -> Int { apparatus_stock - nets_used(@routes) }

pub fn Plan.can_deliver_to(self, town: Town) -> Bool {
  @routes.any(route => route.is_running() and route.has_net(town))
}

pub fn Plan.network(self) -> Network {
  claim result.routes == @routes

  Network.of(@routes) else panic("a plan's routes can always be built")
}

// `lay` draws the route onward from one of its ends, or rubs out that end if it goes back the way
// that it came. From any other town, it replaces a lone stop. `add` fits a town in wherever that
// makes the shortest detour.
pub type Change =
  | lay(from: Town, to: Town)
  | add(Town)
  | remove(Town)
  | switch_hook(Town)
  | switch_net(Town)
  | clear

pub table Refusal | reason: Str {
  too_long        | "A route can't have more than ten stops."
  already_there   | "This route already passes that town."
  not_there       | "This route doesn't pass that town."
  not_an_end      | "A route can only be drawn on from one of its ends."
  out_of_hooks    | "There are no hooks left. Take one down somewhere else."
  out_of_nets     | "There are no nets left. Take one down somewhere else."
  out_of_clerks   | "Every clerk is at work. Take one off another train."
}

// Whose route a stroke from this town should draw. It carries on a route that ends there, or else
// starts one for a train that's in the shed. The train that's been chosen has the first claim.
pub fn Plan.express_to_draw(self, town: Town, chosen: Express) -> Express? {
  claim if not @route(chosen).is_running() { result == chosen }
  claim if result is some(express) {
    @route(express).ends_at(town) or not @route(express).is_running()
  } else {
    every route in @routes { route.is_running() and not route.ends_at(town) }
  }

  if @route(chosen).ends_at(town) or not @route(chosen).is_running() { return chosen }
  if Express.all.first_where(other => @route(other).ends_at(town)) is some(other) { return other }
  Express.all.first_where(other => not @route(other).is_running())
}

pub fn Plan.staff(edit self, express: Express, clerks: Clerks) {
  spec wanted = (old @clerks).with_item_at(Int(express), clerks)
  claim succeeds == (wanted.sum() <= clerk_roster)
  claim @clerks == if succeeds { wanted } else { old @clerks }
  claim @routes == old @routes

  if clerks - @clerks_on(express) > @spare_clerks() { fail Refusal.out_of_clerks }
  @clerks[Int(express)] = clerks
}

pub fn Plan.change(edit self, express: Express, change: Change) {
  claim if fails { identical(self, old self) }
  claim every other: Express { other == express or @route(other) == (old self).route(other) }
  claim @clerks == old @clerks
  claim never panics

  var route = copy @route(express)

  // The route may have all that the others leave.
  allowance = Apparatus {
    hooks: @spare_hooks() + apparatus_on(route).hooks,
    nets: @spare_nets() + apparatus_on(route).nets,
  }

  match change {
    :lay(from, to) => lay(edit route, from, to, allowance)
    :add(town) => insert(edit route, shortest_detour(route, town), town, allowance)
    :remove(town) => _ = route.stops.remove(position(route, town))
    :switch_hook(town) => toggle(edit route.stops[position(route, town)].has_hook)
    :switch_net(town) => toggle(edit route.stops[position(route, town)].has_net)
    :clear => route.stops.clear()
  }

  var routes = @routes
  routes[Int(express)] = route
  check_stock(routes)
  @routes = routes
}

// The network as it would be if the train were sent to the town, or none if that would be refused.
pub fn Plan.network_with_stop(self, express: Express, town: Town) -> Network? {
  var plan = copy self
  _ = plan.change(express, :add(town)) catch _ { return none }
  plan.network()
}

fn check_stock(routes: [Route]) {
  proved require routes.size == express_count and routes.all(is_drawable)
  claim succeeds == can_build(routes)
  claim never panics

  if hooks_used(routes) > apparatus_stock { fail Refusal.out_of_hooks }
  if nets_used(routes) > apparatus_stock { fail Refusal.out_of_nets }
}

data Apparatus { hooks: Int, nets: Int }

fn apparatus_on(route: Route) -> Apparatus {
  Apparatus {
    hooks: route.stops.count(stop => stop.has_hook),
    nets: route.stops.count(stop => stop.has_net),
  }
}

fn toggle(edit is_on: Bool) { is_on = not is_on }

fn position(route: Route, town: Town) -> Int { route.find(town) else fail Refusal.not_there }

fn lay(edit route: Route, from: Town, to: Town, allowance: Apparatus) {
  claim if is_drawable(old route) { is_drawable(route) }

  // A spare train's route starts afresh, unless it's drawn on from a lone stop.
  if not route.is_running() and not route.ends_at(from) {
    route.stops.clear()
    insert(edit route, 0, from, allowance)
  }

  if not route.ends_at(from) { fail Refusal.not_an_end }

  end = position(route, from)
  if route.find(to) is some(back) and (back - end).abs() == 1 {
    _ = route.stops.remove(end)
  } else {
    insert(edit route, if end == route.stops.size - 1 { end + 1 } else { 0 }, to, allowance)
  }
}

// A new stop gets a hook and a net, for as long as the stock lasts.
fn insert(edit route: Route, at: Int, town: Town, allowance: Apparatus) {
  claim if is_drawable(old route) { is_drawable(route) }

  if route.find(town) is not none { fail Refusal.already_there }
  if route.stops.size == most_stops { fail Refusal.too_long }
  used = apparatus_on(route)
  route.stops.insert(at, Stop {
    town,
    has_hook: used.hooks < allowance.hooks,
    has_net: used.nets < allowance.nets,
  })
}

fn shortest_detour(route: Route, town: Town) -> Int {
  var best = 0
  for at in 1..=route.stops.size {
    if detour(route, at, town) < detour(route, best, town) { best = at }
  }

  best
}

// How much longer the route would be with the town at this position.
fn detour(route: Route, at: Int, town: Town) -> Int {
  match (route.stops.get(at - 1), route.stops.get(at)) {
    (some(a), some(b)) =>
      running_time(a.town, town) + running_time(town, b.town) - running_time(a.town, b.town)
    (some(end), none) | (none, some(end)) => running_time(end.town, town)
    (none, none) => 0
  }
}
