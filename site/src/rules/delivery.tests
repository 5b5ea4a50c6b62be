// These check that every letter with a way gets home in the end.
import random
import ./mail { Envelope, Letter }
import ./place { Place }
import ./plan { Change, Plan, plan_of }
import ./railway { Railway, day_ticks, night_ticks, run_trains }
import ./route { Express, Route }
import ./testing/checks { check_home_or_no_way }
import ./testing/game { Game, opening_time }
import ./testing/plain { letters_with_a_way }
import ./testing/probes { about_to_pass, letters_aboard }
import ./testing/samples { busy_plan, tinkered_plan, with_lone_clerks }
import ./train { Train }

test "with little to carry, every letter that has a connection arrives" {
  var game = Game(seed: 2, letters: 3000)
  run_trains(edit game.railway, 2 * night_ticks)

  for letter, Envelope { sender, address, .. } in game.railway.mail.envelopes {
    has_connection = game.railway.network.journey(sender, address) is not none
    expect game.railway.mail.place_of(letter)
      == if has_connection { Place.doormat(address) } else { :office(sender) }
  }
}

// The harm that the rules are there to prevent is a letter that could get home, and never does.
test "after any redrawing, each letter is delivered or has no way to be" (
  steps: List<(Express, Change)>,
) {
  set_time_limit(120s)
  var game = Game(seed: 4, letters: 300)
  for (express, change) in steps {
    game.run_for(150)
    _ = game.change(express, change) catch _ {}
  }

  run_trains(edit game.railway, 3 * night_ticks)
  expect game.railway.network.routes == game.plan.routes
  check_home_or_no_way(game.railway)
}

// Runs whole nights, with their replies. Returns how many of the first hundred thousand letters
// have a way home, and still haven't come.
fn count_first_undelivered(plan: Plan, nights: Int) -> Int {
  var game = Game()
  game.adopt(plan)
  count_undelivered(edit game, nights * (night_ticks + day_ticks))
}

// Leaves the plan alone for up to this long. Returns how many of the letters that now have a way
// home still haven't come.
fn count_undelivered(edit game: Game, ticks: Int) -> Int {
  var waiting = letters_with_a_way(game.railway)
  written = copy game.railway.mail.envelopes
  for done in 0..ticks by night_ticks {
    if waiting.is_empty() { break }
    game.run_for(min(night_ticks, ticks - done))
    waiting.retain(letter => {
      game.railway.mail.envelopes[letter] == written[letter]
        and game.railway.mail.place_of(letter) is not :doormat(_)
    })
  }

  waiting.size
}

test "a letter that a full bag leaves behind isn't buried under the replies" {
  set_time_limit(120s)
  expect count_first_undelivered(Plan(), 3) == 0
}

test "a letter in a bundle gets its turn, though the clerks never catch up" {
  set_time_limit(120s)
  expect count_first_undelivered(with_lone_clerks(Plan()), 8) == 0
}

test "on busy routes, however they're staffed, newer mail never keeps a letter from home" {
  set_time_limit(5m)
  seed = each(0..40)
  var plan = busy_plan(seed, trains: 2 + seed % 5), rng = random.new(seed)
  for express in Express.all { plan.staff(express, 1 + rng.below(2)) }
  expect count_first_undelivered(plan, 8) == 0
}

test "letters that miss their drop, and are put off where they boarded, get home" {
  set_time_limit(120s)
  var game = Game.opened()
  for (express, change) in [
    (Express.highlander, Change.switch_net(:kingsmere)),
    (:fenman, :remove(:dunwold)),
    (:fenman, :add(:millbeck)),
    (:midlander, :remove(:millbeck)),
    (:midlander, :add(:whitsea)),
    (:night_owl, :add(:whitsea)),
    (:night_owl, :add(:millbeck)),
  ] {
    game.change(express, change)
  }

  eighth_morning = 7 * (night_ticks + day_ticks) + night_ticks
  expect count_undelivered(edit game, eighth_morning - opening_time) == 0
}

// The first routes with a clerk to each train, this long after the page opens. The trains are
// heavily laden, so other routes leave them with much mail that has no way.
fn overworked_for(ticks: Int) -> Game {
  var game = Game.opened()
  game.adopt(with_lone_clerks(Plan()))
  game.run_for(ticks)
  game
}

test "letters get home though they share a bundle with older mail that has no way" {
  set_time_limit(120s)
  var routes = [
    Route.through([:kingsmere, :elmstead, :millbeck, :crewdon, :inverloy, :dovering, :fenwick]),
    Route.through([:kingsmere, :elmstead, :inverloy]),
  ]
  for at in [2, 4, 5] { routes[0].stops[at].has_hook = false }
  routes[1].stops[0].has_net = false

  var game = overworked_for(2334)
  game.adopt(with_lone_clerks(plan_of(routes)))
  game.run_for(night_ticks + day_ticks)
  expect count_undelivered(edit game, 8 * (night_ticks + day_ticks)) == 0
}

// The oldest letter aboard that has a way, and of equals the one with the lowest number.
fn eldest_aboard(railway: Railway, train: Train) -> Letter? {
  mail = railway.mail
  letters_aboard(mail, train.express)
    .filter(letter => train.waybill.exit_for(mail.address_of(letter)) is not none)
    .min_by(letter => (mail.postmark_of(letter), letter))
}

// If this tick brings the train to its eldest letter's stop, and that was written before the night
// in which the leg began, it's that letter.
fn eldest_due(railway: Railway, train: Train) -> Letter? {
  stop = try about_to_pass(train, railway.network)
  if not railway.is_night() or train.elapsed > railway.time { return none }
  letter = try eldest_aboard(railway, train)
  exit = train.waybill.exit_for(railway.mail.address_of(letter))
  is_old = railway.mail.postmark_of(letter) < railway.mornings.size
  if is_old and exit == stop.town { letter } else { none }
}

// No test can wait for ever, and a loop that never ends is rare. But a letter can go round one only
// by missing drops, so none can if each in its turn is sure to make them.
test "whatever else a train carries, its eldest letter makes its drop, and all get home" {
  set_time_limit(5m)
  var drops = 0
  for seed in 0..12 {
    var game = overworked_for(2000 + seed * 1000)
    game.adopt(with_lone_clerks(tinkered_plan(seed)))

    // The clerks have first to get through whatever the change has left on their hands.
    game.run_for(2 * (night_ticks + day_ticks) - game.railway.time)
    for _ in 0..night_ticks {
      due = game.railway.trains.filter_map(train => eldest_due(game.railway, train))
      game.railway.tick()
      expect not due.any(letter => game.railway.mail.place_of(letter) is :aboard(_, _))
      drops += due.size
    }

    expect count_undelivered(edit game, 8 * (night_ticks + day_ticks)) == 0
  }

  expect drops > 100
}
