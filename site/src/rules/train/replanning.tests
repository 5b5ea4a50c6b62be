import ../plan { Plan, first_routes, plan_of }
import ../testing/game { Game, running_between, whereabouts }
import ../testing/probes { letters_aboard }

fn load_of(game: Game) -> Set<Letter> { Set.of(letters_aboard(game.railway.mail, :highlander)) }

test "a train that loses its route keeps its mail, and delivers it when it has another" {
  var game = Game(letters: 5000)
  game.run_for(1500)
  aboard = load_of(game).size
  game.change(:highlander, :clear)
  game.run_for(1500)
  expect load_of(game).size == aboard > 100

  for stop in first_routes[0].stops { game.change(:highlander, :add(stop.town)) }
  for stop in first_routes[0].stops { game.change(:highlander, :switch_hook(stop.town)) }
  game.run_for(6000)
  expect load_of(game).size < aboard / 2
}

test "drawing a route onward doesn't move its train" {
  var game = Game(letters: 10)
  game.run_for(100)
  game.change(:highlander, :lay(:glenorrin, :skerrow))
  train = game.railway.train(:highlander)
  expect train.elapsed == 100
  expect game.railway.network.route(:highlander).stop_at(train.call).town == :kingsmere
}

test "a train stays near if the stop ahead is skipped or put back, and its bag is taken in" {
  var game = running_between(:ryemouth, :kingsmere)
  aboard = load_of(game)
  expect aboard.size == 2910 and not game.railway.mail.at(:hook(:kingsmere, :highlander)).is_empty()

  game.change(:highlander, :remove(:kingsmere))
  expect whereabouts(game) == (:ryemouth, :elmstead, 0) and load_of(game) == aboard
  expect game.railway.train(:highlander).last_exchange is none
  expect game.railway.mail.at(:hook(:kingsmere, :highlander)).is_empty()

  game.adopt(Plan())
  expect whereabouts(game) == (:ryemouth, :kingsmere, 0) and load_of(game) == aboard
}

test "a train exchanges no mail at the stop that it's moved to" {
  var game = running_between(:ryemouth, :kingsmere)
  aboard = load_of(game)
  game.change(:highlander, :remove(:ryemouth))
  expect whereabouts(game) == (:elmstead, :kingsmere, 0)

  game.run_for(100)
  expect whereabouts(game) == (:elmstead, :kingsmere, 100) and load_of(game) == aboard
}

test "a train makes for a town that's fitted into its leg" {
  var game = running_between(:elmstead, :millbeck)
  game.change(:highlander, :add(:oakhurst))
  expect whereabouts(game) == (:elmstead, :oakhurst, 0)
}

test "a train stays just where it is when a stop elsewhere is skipped" {
  var game = running_between(:ryemouth, :kingsmere)
  game.change(:highlander, :remove(:glenorrin))
  expect whereabouts(game) == (:ryemouth, :kingsmere, 100)
}

test "a train that leaves the shed starts from its first stop" {
  var game = running_between(:ryemouth, :kingsmere)
  game.change(:highlander, :clear)
  game.adopt(Plan())
  expect whereabouts(game) == (:glenorrin, :inverloy, 0)
}

// Thornby is 308 ticks from both Whitsea and Elmstead, so the two legs out of Fenwick are equals.
test "of two equally similar legs, a train takes the first of its round trip, even a bare one" {
  (first, last) = each((Town.whitsea, Town.elmstead), (Town.elmstead, Town.whitsea))
  var game = Game(letters: 10), route = Route.through([first, :fenwick, last])
  route.stops[2] = Stop { town: last, has_hook: false, has_net: false }
  game.adopt(plan_of([]))
  game.adopt(plan_of([Route.through([:fenwick, :thornby])]))
  game.adopt(plan_of([route]))
  expect whereabouts(game) == (:fenwick, last, 0)
}

// The harm that the rule is there to prevent is a small change that makes a great leap.
test "wherever a train is, skipping a stop moves it no further than two of its legs would" {
  express = each(Express.all[..4])
  route = first_routes[Int(express)]
  longest = List.filled_by(route.call_count(), call => route.leg_time(call)).max() else 0
  var game = Game(letters: 10)
  for _ in 0..route.call_count() {
    (from, _, _) = whereabouts(game, express: express)
    for stop in route.stops {
      var changed = copy game
      changed.change(express, :remove(stop.town))
      expect running_time(from, whereabouts(changed, express: express).0) <= 2 * longest
    }

    game.run_for(route.leg_time(game.railway.train(express).call))
  }
}
