// These redraw the routes under loaded trains, and check every exchange of mail that follows.
import random
import ./plan { Change, plan_of }
import ./railway { night_ticks, run_trains }
import ./route { Express }
import ./testing/checks { check_holes, check_home_or_no_way, check_hooks, tick_and_check_drops }
import ./testing/game { Game }
import ./testing/probes { count_everywhere }
import ./testing/samples { drawn_routes }

test "whatever is redrawn, the nearest stops have the holes and no letter is stranded" (
  steps: List<(Express, Change, u8)>,
) {
  set_time_limit(120s)
  var game = Game(seed: 3, letters: 400)
  game.run_for(700)
  for (express, change, pause) in steps {
    _ = game.change(express, change) catch _ {}
    check_holes(game.railway)
    for _ in 0..Int(pause) * 2 { tick_and_check_drops(edit game.railway) }
    check_holes(game.railway)
  }

  expect count_everywhere(game.railway.mail) == 400
}

// Most of the single changes above are refused, or leave the first routes much as they were. Here
// the routes cross often, lack hooks and nets, and are replaced while their trains are loaded.
test "on tangled routes, mail is exchanged only in passing, and all that can get home does" (
  seed: Int,
) {
  set_time_limit(120s)
  var game = Game(seed: seed, letters: 1000), routes = drawn_routes(seed), rng = random.new(seed)
  for _ in 0..4 {
    game.adopt(plan_of(routes))
    expect game.railway.network.routes == routes
    for _ in 0..4 {
      check_holes(game.railway)
      check_hooks(game.railway)
      for _ in 0..rng.below(400) { tick_and_check_drops(edit game.railway) }
    }

    for at, route in drawn_routes(rng.below(1_000_000)) {
      if rng.below(3) == 0 { routes[at] = route }
    }
  }

  run_trains(edit game.railway, 6 * night_ticks)
  check_home_or_no_way(game.railway)
}

test "letters that were sorted for a connection stay aboard if it's taken away" {
  var game = Game(letters: 5000)
  game.run_for(1500)
  for express in [Express.westerner, :fenman, :midlander] { game.change(express, :clear) }
  for _ in 0..4000 { tick_and_check_drops(edit game.railway) }
  expect game.railway.mail.at(:aboard(:highlander, :bundle(:later))).size > 50
}
