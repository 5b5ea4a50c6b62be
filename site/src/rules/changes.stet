// The changes that a person can make to a route.
import ./country { Town, running_time }
import ./network { Network, apparatus_stock, hooks_used, nets_used }
import ./route { Express, Route, Stop, most_stops }

// `lay` draws the route onward from one of its ends, or rubs out that end if it goes back the way
// that it came. `add` fits a town in wherever that makes the shortest detour.
pub type Change =
  | lay(from: Town, to: Town)
  | add(Town)
  | remove(Town)
  | switch_hook(Town)
  | switch_net(Town)
  | clear

pub table Refusal | reason: Str {
  too_long        | "A route can't have more than ten stops."
  already_there   | "This route already passes that town."
  not_there       | "This route doesn't pass that town."
  not_an_end      | "A route can only be drawn on from one of its ends."
  out_of_hooks    | "There are no hooks left. Take one down somewhere else."
  out_of_nets     | "There are no nets left. Take one down somewhere else."
  out_of_clerks   | "Every clerk is at work. Take one off another train."
}

// The network as it would be after the change.
pub fn apply(change: Change, express: Express, network: Network) -> Network {
  var routes = network.routes
  edit route = routes[Int(express)]
  match change {
    :lay(from, to) => lay(edit route, from, to)
    :add(town) => insert(edit route, shortest_detour(route, town), town)
    :remove(town) => _ = route.stops.remove(position(route, town))
    :switch_hook(town) => toggle(edit route.stops[position(route, town)].has_hook)
    :switch_net(town) => toggle(edit route.stops[position(route, town)].has_net)
    :clear => route.stops.clear()
  }

  equip_new_stops(edit routes, express, network.route(express))
  if hooks_used(routes) > apparatus_stock { fail Refusal.out_of_hooks }
  if nets_used(routes) > apparatus_stock { fail Refusal.out_of_nets }
  Network.of(routes) else panic("each way that a change can go wrong has been refused")
}

// A new stop gets a hook and a net, for as long as the stock lasts.
fn equip_new_stops(edit routes: List<Route>, express: Express, before: Route) {
  var hooks = hooks_used(routes), nets = nets_used(routes)
  for edit stop in routes[Int(express)].stops {
    if before.find(stop.town) is not none { continue }
    (stop.has_hook, stop.has_net) = (hooks < apparatus_stock, nets < apparatus_stock)
    (hooks, nets) = (hooks + 1, nets + 1)
  }
}

fn toggle(edit is_on: Bool) { is_on = not is_on }

fn position(route: Route, town: Town) -> Int { route.find(town) else fail Refusal.not_there }

fn lay(edit route: Route, from: Town, to: Town) {
  if route.stops.is_empty() { insert(edit route, 0, from) }
  if not route.ends_at(from) { fail Refusal.not_an_end }

  end = position(route, from)
  if route.find(to) is some(back) and (back - end).abs() == 1 {
    _ = route.stops.remove(end)
  } else {
    insert(edit route, if end == route.stops.size - 1 { end + 1 } else { 0 }, to)
  }
}

fn insert(edit route: Route, at: Int, town: Town) {
  if route.find(town) is not none { fail Refusal.already_there }
  if route.stops.size == most_stops { fail Refusal.too_long }
  route.stops.insert(at, Stop { town, has_hook: false, has_net: false })
}

fn shortest_detour(route: Route, town: Town) -> Int {
  var best = 0
  for at in 1..=route.stops.size {
    if detour(route, at, town) < detour(route, best, town) { best = at }
  }

  best
}

// How much longer the route would be with the town at this position.
fn detour(route: Route, at: Int, town: Town) -> Int {
  match (route.stops.get(at - 1), route.stops.get(at)) {
    (some(a), some(b)) =>
      running_time(a.town, town) + running_time(town, b.town) - running_time(a.town, b.town)
    (some(end), none) | (none, some(end)) => running_time(end.town, town)
    (none, none) => 0
  }
}
