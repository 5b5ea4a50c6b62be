import random
import ../plan { Change, Plan, first_routes, plan_of }
import ../railway { Railway, day_ticks, night_ticks, run_trains }
import ../route { express_count }
import ../testing/checks { check_holes, check_home_or_no_way, check_hooks, tick_and_check_drops }
import ../testing/game { Game, running_between }
import ../testing/plain { nets_on, reachable_from, trip_from }
import ../testing/probes { letters_aboard }
import ../testing/samples { drawn_routes }

fn orders(railway: Railway) -> List<Bool> { railway.trains.map(train => train.has_order) }

test "each train has its own order, but one in the shed can't be given any" {
  var game = Game(letters: 10)
  for express in [Express.westerner, :fenman, :moonraker] { game.railway.set_order(express, true) }
  game.railway.set_order(:westerner, false)
  expect orders(game.railway) == [false, false, true, false, false, false]
}

test "an order outlasts dusk" {
  var game = Game(letters: 1000)
  game.run_for(night_ticks + day_ticks - 1)
  game.railway.set_order(:highlander, true)
  game.railway.tick()
  expect game.railway.time == 0 and game.railway.train(:highlander).has_order
  while game.railway.train(:highlander).elapsed > 0 { game.railway.tick() }
  expect game.railway.train(:highlander).last_exchange?.has_unloaded == true
}

test "an order goes to whichever net is next, and is lost with the last one or in the shed" {
  var game = running_between(:ryemouth, :kingsmere)
  game.railway.set_order(:highlander, true)
  game.change(:highlander, :remove(:kingsmere))
  expect game.railway.train(:highlander).next_net() == :elmstead and orders(game.railway)[0]

  // The only net that's left is behind the train.
  for stop in first_routes[0].stops[..5] { game.change(:highlander, :switch_net(stop.town)) }
  expect game.railway.train(:highlander).next_net() == :ryemouth and orders(game.railway)[0]
  game.change(:highlander, each(Change.switch_net(:ryemouth), Change.clear))
  expect game.railway.train(:highlander).next_net() is none and not orders(game.railway)[0]
  game.adopt(Plan())
  expect not orders(game.railway)[0]
}

test "until a train unloads, the mail moves just as it would with no order" {
  express = each(Express.all[..4])
  var plain = Game()
  plain.run_for(2000)

  // This makes the train pass a stop or two with its order standing.
  for _ in 0..2 {
    town = plain.railway.train(express).next_net() else panic("it has nets")
    plain.change(express, :switch_net(town))
  }

  var ordered = copy plain
  ordered.railway.set_order(express, true)
  while ordered.railway.train(express).has_order {
    expect ordered.railway.mail == plain.railway.mail
    ordered.railway.tick()
    plain.railway.tick()
  }

  expect ordered.railway.mail != plain.railway.mail
}

// The model of the orders is written from the rule's own words, and several trains have them at
// once.
test "on tangled routes, each order unloads its train once, and strands no letter" (seed: Int) {
  set_time_limit(120s)
  var game = Game(seed: seed, letters: 1000), routes = drawn_routes(seed), rng = random.new(seed)
  var standing_orders = List.filled(express_count, false)
  for _ in 0..12 {
    redrawn = rng.below(express_count)
    routes[redrawn] = drawn_routes(rng.below(1_000_000))[redrawn]
    game.adopt(plan_of(routes))
    for at, express in Express.all {
      if rng.below(2) == 0 {
        standing_orders[at] = rng.below(4) > 0
        game.railway.set_order(express, standing_orders[at])
      }

      if nets_on(routes[at]).is_empty() { standing_orders[at] = false }
    }

    for _ in 0..rng.below(500) {
      tick_and_check_orders(edit game.railway, edit standing_orders)
    }

    check_holes(game.railway)
    check_hooks(game.railway)
  }

  run_trains(edit game.railway, 6 * night_ticks)
  check_home_or_no_way(game.railway)
}

fn tick_and_check_orders(edit railway: Railway, edit standing_orders: List<Bool>) {
  calls = railway.trains.map(train => train.call)
  tick_and_check_drops(edit railway)
  for at, train in railway.trains {
    if train.call == calls[at] { continue }
    stop = trip_from(calls[at], railway.network.routes[at])[0]
    is_due = standing_orders[at] and stop.has_net
    expect train.last_exchange?.has_unloaded == is_due
    if not is_due { continue }

    standing_orders[at] = false
    var others = copy railway.network.routes
    others[at] = Route {}
    onward = reachable_from(stop.town, others)
    kept = letters_aboard(railway.mail, train.express)
    expect train.last_exchange?.kept == kept.size
    expect not kept.any(letter => onward.has(railway.mail.address_of(letter)))
  }

  expect orders(railway) == standing_orders
}
