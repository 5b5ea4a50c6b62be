import ./country { running_time }
import ./testing/samples { drawn_routes, network_of }

const northward = Route.through([:ashwick, :crewdon, :ravenby, :tarn])
const eastward = Route.through([:crewdon, :millbeck, :thornby])

test "a journey changes trains at a junction" {
  network = network_of([northward, eastward])
  expect network.journey(:tarn, :thornby)?.rides == 2
  expect network.journey(:tarn, :ashwick) == Journey { ticks: 2 * (296 + 336 + 308), rides: 1 }
  expect network.journey(:tarn, :skerrow) is none
  expect network.journey(:skerrow, :skerrow)?.ticks == 0
}

test "a junction needs a net on the way in and a hook on the way out" {
  var hookless = eastward
  hookless.stops[0].has_hook = false
  network = network_of([northward, hookless])
  expect network.journey(:tarn, :thornby) is none
  expect network.journey(:thornby, :tarn)?.rides == 2
}

test "once a junction has gone by, its mail is sent by the next one" {
  across = Route.through([:crewdon, :millbeck, :ravenby])
  network = network_of([northward, across])
  expect network.exits(:highlander, 1)[Int(Town.millbeck)]?.town == :crewdon
  expect network.exits(:highlander, 2)[Int(Town.millbeck)]?.town == :ravenby
  expect network.exits(:highlander, 2)[Int(Town.skerrow)] is none
}

test "routes can't repeat a town, run too long or use more apparatus than there is" {
  long = Route.through(Town.all[..10])
  empty = Route {}
  expect Network.of([long, long, long, long, Route.through([:tarn, :holme]), empty]) is not none
  expect Network.of([long, long, long, long, eastward, empty]) is none
  expect Network.of([Route.through(Town.all[..11]), empty, empty, empty, empty, empty]) is none
  expect Network.of([Route.through([:tarn, :holme, :tarn]), empty, empty, empty, empty, empty])
    is none
}

test "of two trains between the same towns, the quicker counts, whichever is listed first" {
  direct = Route.through([:tarn, :ravenby])
  expect network_of([northward, direct]).journey(:tarn, :ravenby)?.ticks == 308 + 308
  expect network_of([direct, northward]).journey(:tarn, :ravenby)?.ticks == 308 + 308
}

// The least time from each town to each other one, found by trying every town as a junction. A
// ride costs its own time, and a wait as long as one run of the whole route.
fn plain_times(routes: [Route]) -> Map<(Town, Town), Int> {
  var times = Map.of(Town.all, town => ((town, town), 0))
  for Route { stops } in routes {
    var mileposts: List<Int> = [0]
    for at in 1..stops.size {
      mileposts.push(mileposts[at - 1] + running_time(stops[at - 1].town, stops[at].town))
    }

    for a, from in stops {
      for b, to in stops {
        ticks = mileposts[stops.size - 1] + (mileposts[a] - mileposts[b]).abs()
        if from.has_hook and to.has_net { keep_least(edit times, from.town, to.town, ticks) }
      }
    }
  }

  for junction in Town.all {
    for from in Town.all {
      for to in Town.all {
        first = times.get((from, junction)) else continue
        second = times.get((junction, to)) else continue
        keep_least(edit times, from, to, first + second)
      }
    }
  }

  times
}

fn keep_least(edit times: Map<(Town, Town), Int>, from: Town, to: Town, ticks: Int) {
  times[(from, to)] = min(ticks, times.get((from, to)) else ticks)
}

test "every journey is as quick as a plain search makes it" (seed: Int) {
  routes = drawn_routes(seed)
  (network, times) = (network_of(routes), plain_times(routes))
  for from in Town.all {
    for to in Town.all {
      expect network.journey(from, to)?.ticks == times.get((from, to))
    }
  }
}

test "mail leaves a train where the other trains get it home soonest, or at the first of equals" (
  seed: Int,
  call: u8,
) {
  routes = drawn_routes(seed)
  (route, times) = (routes[0], plain_times(routes[1..]))
  exits = network_of(routes).exits(:highlander, call)
  for address in Town.all {
    var best: Exit? = none, ticks = 0
    for later in Int(call)..Int(call) + 2 * (route.stops.size - 1) {
      stop = route.stop_at(later)
      ticks += running_time(route.stop_at(later - 1).town, stop.town)
      onward = times.get((stop.town, address)) else continue
      if stop.has_net and ticks + onward < (best?.ticks else Int.max_value()) {
        best = Exit { town: stop.town, ticks: ticks + onward }
      }
    }

    expect exits[Int(address)] == best
  }
}
