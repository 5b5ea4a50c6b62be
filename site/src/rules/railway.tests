import ./plan { Change, first_routes, plan_of }
import ./route { Route, Stop }
import ./testing/checks { check_holes, check_home_or_no_way, check_hooks, tick_and_check_drops }
import ./testing/game { Game, opening_time }
import ./testing/plain { letters_with_a_way, nets_on, reachable_from, trip_from }
import ./testing/probes { about_to_pass, count_everywhere, letters_aboard }
import ./testing/samples { busy_plan, drawn_routes, tinkered_plan, with_lone_clerks }

// Runs the trains with the clock stopped, so that no letter is answered.
fn run_trains(edit railway: Railway, ticks: Int) {
  for _ in 0..ticks { railway.run_trains() }
}

test "the first routes deliver most of a hundred thousand letters by morning" {
  var game = Game()
  expect game.railway.mail.envelopes.all(envelope => envelope.sender != envelope.address)
  game.run_for(night_ticks - 1)
  expect game.railway.is_night() and game.railway.mornings.is_empty()

  game.railway.tick()
  expect not game.railway.is_night()
  expect game.railway.mornings.map(totals => totals.of(:delivered)) == [64_513]
  expect count_everywhere(game.railway.mail) == 100_000

  // No route goes to Skerrow.
  expect game.railway.arrived(:skerrow) == 0 and game.railway.expected_at(:skerrow) > 500
}

test "the morning's count stands all day, and at dusk the letters are answered" {
  var game = Game()
  game.run_for(night_ticks + day_ticks - 1)
  expect Town.all.sum(town => game.railway.arrived(town)) == game.railway.mornings[0].of(:delivered)
  expect Town.all.sum(town => game.railway.mail.at(:doormat(town)).size)
    > game.railway.mornings[0].of(:delivered)

  letter = game.railway.mail.at(:doormat(:yarrow))[0]
  sender = game.railway.mail.envelopes[letter].sender
  game.railway.tick()
  expect game.railway.is_night() and Town.all.all(town => game.railway.arrived(town) == 0)
  expect game.railway.mail.envelopes[letter]
    == Envelope { sender: :yarrow, address: sender, postmark: 1 }
  expect game.railway.expected_at(sender)
    == game.railway.mail.envelopes.count(e => e.address == sender)
}

test "with little to carry, every letter that has a connection arrives" {
  var game = Game(seed: 2, letters: 3000)
  run_trains(edit game.railway, 2 * night_ticks)

  for letter, Envelope { sender, address, .. } in game.railway.mail.envelopes {
    has_connection = game.railway.network.journey(sender, address) is not none
    expect game.railway.mail.place_of(letter)
      == if has_connection { Place.doormat(address) } else { :office(sender) }
  }
}

test "a train that loses its route keeps its mail, and delivers it when it has another" {
  var game = Game(letters: 5000)
  game.run_for(1500)
  aboard = load_of(game).size
  game.change(:highlander, :clear)
  game.run_for(1500)
  expect load_of(game).size == aboard > 100

  for stop in first_routes[0].stops { game.change(:highlander, :add(stop.town)) }

  for stop in first_routes[0].stops { game.change(:highlander, :switch_hook(stop.town)) }

  game.run_for(6000)
  expect load_of(game).size < aboard / 2
}

test "drawing a route onward doesn't move its train" {
  var game = Game(letters: 10)
  game.run_for(100)
  game.change(:highlander, :lay(:glenorrin, :skerrow))
  train = game.railway.train(:highlander)
  expect train.elapsed == 100
  expect game.railway.network.route(:highlander).stop_at(train.call).town == :kingsmere
}

// The towns at the ends of a train's leg, and how many ticks along it the train is.
fn whereabouts(game: Game, express: Express = :highlander) -> (Town, Town, Int) {
  train = game.railway.train(express)
  trip = trip_from(train.call - 1, game.railway.network.route(express))
  (trip[0].town, trip[1].town, train.elapsed)
}

// The first night on the first routes, when the Highlander is a hundred ticks along this leg.
fn running_between(from: Town, to: Town) -> Game {
  var game = Game()
  while whereabouts(game) != (from, to, 100) { game.railway.tick() }
  game
}

fn load_of(game: Game) -> Set<Letter> { Set.of(letters_aboard(game.railway.mail, :highlander)) }

test "a train stays near if the stop ahead is skipped or put back, and its bag is taken in" {
  var game = running_between(:ryemouth, :kingsmere)
  aboard = load_of(game)
  expect aboard.size == 2910 and not game.railway.mail.at(:hook(:kingsmere, :highlander)).is_empty()

  game.change(:highlander, :remove(:kingsmere))
  expect whereabouts(game) == (:ryemouth, :elmstead, 0) and load_of(game) == aboard
  expect game.railway.train(:highlander).last_exchange is none
  expect game.railway.mail.at(:hook(:kingsmere, :highlander)).is_empty()

  game.adopt(Plan())
  expect whereabouts(game) == (:ryemouth, :kingsmere, 0) and load_of(game) == aboard
}

test "a train exchanges no mail at the stop that it's moved to" {
  var game = running_between(:ryemouth, :kingsmere)
  aboard = load_of(game)
  game.change(:highlander, :remove(:ryemouth))
  expect whereabouts(game) == (:elmstead, :kingsmere, 0)

  game.run_for(100)
  expect whereabouts(game) == (:elmstead, :kingsmere, 100) and load_of(game) == aboard
}

test "a train makes for a town that's fitted into its leg" {
  var game = running_between(:elmstead, :millbeck)
  game.change(:highlander, :add(:oakhurst))
  expect whereabouts(game) == (:elmstead, :oakhurst, 0)
}

test "a train stays just where it is when a stop elsewhere is skipped" {
  var game = running_between(:ryemouth, :kingsmere)
  game.change(:highlander, :remove(:glenorrin))
  expect whereabouts(game) == (:ryemouth, :kingsmere, 100)
}

test "a train that leaves the shed starts from its first stop" {
  var game = running_between(:ryemouth, :kingsmere)
  game.change(:highlander, :clear)
  game.adopt(Plan())
  expect whereabouts(game) == (:glenorrin, :inverloy, 0)
}

// Thornby is 308 ticks from both Whitsea and Elmstead, so the two legs out of Fenwick are equals.
test "of two equally similar legs, a train takes the first of its round trip, even a bare one" {
  (first, last) = each((Town.whitsea, Town.elmstead), (Town.elmstead, Town.whitsea))
  var game = Game(letters: 10), route = Route.through([first, :fenwick, last])
  route.stops[2] = Stop { town: last, has_hook: false, has_net: false }
  game.adopt(plan_of([]))
  game.adopt(plan_of([Route.through([:fenwick, :thornby])]))
  game.adopt(plan_of([route]))
  expect whereabouts(game) == (:fenwick, last, 0)
}

// The harm that the rule is there to prevent is a small change that makes a great leap.
test "wherever a train is, skipping a stop moves it no further than two of its legs would" {
  express = each(Express.all[..4])
  route = first_routes[Int(express)]
  longest = List.filled_by(route.call_count(), call => route.leg_time(call)).max() else 0
  var game = Game(letters: 10)
  for _ in 0..route.call_count() {
    (from, _, _) = whereabouts(game, express: express)
    for stop in route.stops {
      var changed = copy game
      changed.change(express, :remove(stop.town))
      expect country.running_time(from, whereabouts(changed, express: express).0) <= 2 * longest
    }

    game.run_for(route.leg_time(game.railway.train(express).call))
  }
}

test "a train works with as many clerks as the plan gives it" {
  var game = Game(letters: 10)
  game.staff(:fenman, 4)
  expect game.railway.trains.map(train => train.clerks) == [3, 2, 4, 2, 1, 1]
}

test "whatever is redrawn, the nearest stops have the holes and no letter is stranded" (
  steps: List<(Express, Change, u8)>,
) {
  set_time_limit(120s)
  var game = Game(seed: 3, letters: 400)
  game.run_for(700)
  for (express, change, pause) in steps {
    _ = game.change(express, change) catch _ {}
    check_holes(game.railway)
    for _ in 0..Int(pause) * 2 { tick_and_check_drops(edit game.railway) }
    check_holes(game.railway)
  }

  expect count_everywhere(game.railway.mail) == 400
}

// Most of the single changes above are refused, or leave the first routes much as they were. Here
// the routes cross often, lack hooks and nets, and are replaced while their trains are loaded.
test "on tangled routes, mail is exchanged only in passing, and all that can get home does" (
  seed: Int,
) {
  set_time_limit(120s)
  var game = Game(seed: seed, letters: 1000), routes = drawn_routes(seed), rng = random.new(seed)
  for _ in 0..4 {
    game.adopt(plan_of(routes))
    expect game.railway.network.routes == routes
    for _ in 0..4 {
      check_holes(game.railway)
      check_hooks(game.railway)
      for _ in 0..rng.below(400) { tick_and_check_drops(edit game.railway) }
    }

    for at, route in drawn_routes(rng.below(1_000_000)) {
      if rng.below(3) == 0 { routes[at] = route }
    }
  }

  run_trains(edit game.railway, 6 * night_ticks)
  check_home_or_no_way(game.railway)
}

test "letters that were sorted for a connection stay aboard if it's taken away" {
  var game = Game(letters: 5000)
  game.run_for(1500)
  for express in [Express.westerner, :fenman, :midlander] { game.change(express, :clear) }

  for _ in 0..4000 { tick_and_check_drops(edit game.railway) }
  expect game.railway.mail.at(:aboard(:highlander, :bundle(:later))).size > 50
}

// The harm that the rules are there to prevent is a letter that could get home, and never does.
test "after any redrawing, each letter is delivered or has no way to be" (
  steps: List<(Express, Change)>,
) {
  set_time_limit(120s)
  var game = Game(seed: 4, letters: 300)
  for (express, change) in steps {
    game.run_for(150)
    _ = game.change(express, change) catch _ {}
  }

  run_trains(edit game.railway, 3 * night_ticks)
  expect game.railway.network.routes == game.plan.routes
  check_home_or_no_way(game.railway)
}

test "the spare trains and clerks are enough to light most of every town" {
  var game = Game(), plan = Plan()
  for town in [Town.skerrow, :inverloy, :tarn, :coldfell, :millbeck, :crewdon, :wexcombe] {
    plan.change(:night_owl, :add(town))
  }

  for town in [Town.eastness, :dovering, :kingsmere, :millbeck] {
    plan.change(:moonraker, :add(town))
  }

  plan.staff(:night_owl, 2)
  plan.staff(:moonraker, 2)
  plan.staff(:fenman, 3)
  game.adopt(plan)
  game.run_for(night_ticks)
  expect game.railway.mornings[0].of(:delivered) > 85_000
  expect Town.all.all(town => game.railway.arrived(town) * 2 > game.railway.expected_at(town))
}

// Runs whole nights, with their replies. Returns how many of the first hundred thousand letters
// have a way home, and still haven't come.
fn count_first_undelivered(plan: Plan, nights: Int) -> Int {
  var game = Game()
  game.adopt(plan)
  count_undelivered(edit game, nights * (night_ticks + day_ticks))
}

// Leaves the plan alone for up to this long. Returns how many of the letters that now have a way
// home still haven't come.
fn count_undelivered(edit game: Game, ticks: Int) -> Int {
  var waiting = letters_with_a_way(game.railway)
  written = copy game.railway.mail.envelopes
  for done in 0..ticks by night_ticks {
    if waiting.is_empty() { break }
    game.run_for(min(night_ticks, ticks - done))
    waiting.retain(letter => {
      game.railway.mail.envelopes[letter] == written[letter]
        and game.railway.mail.place_of(letter) is not :doormat(_)
    })
  }

  waiting.size
}

test "a letter that a full bag leaves behind isn't buried under the replies" {
  set_time_limit(120s)
  expect count_first_undelivered(Plan(), 3) == 0
}

test "a letter in a bundle gets its turn, though the clerks never catch up" {
  set_time_limit(120s)
  expect count_first_undelivered(with_lone_clerks(Plan()), 8) == 0
}

test "on busy routes, however they're staffed, newer mail never keeps a letter from home" {
  set_time_limit(5m)
  seed = each(0..40)
  var plan = busy_plan(seed, trains: 2 + seed % 5), rng = random.new(seed)
  for express in Express.all { plan.staff(express, 1 + rng.below(2)) }
  expect count_first_undelivered(plan, 8) == 0
}

test "letters that miss their drop, and are put off where they boarded, get home" {
  set_time_limit(120s)
  var game = Game.opened()
  for (express, change) in [
    (Express.highlander, Change.switch_net(:kingsmere)),
    (:fenman, :remove(:dunwold)),
    (:fenman, :add(:millbeck)),
    (:midlander, :remove(:millbeck)),
    (:midlander, :add(:whitsea)),
    (:night_owl, :add(:whitsea)),
    (:night_owl, :add(:millbeck)),
  ] {
    game.change(express, change)
  }

  eighth_morning = 7 * (night_ticks + day_ticks) + night_ticks
  expect count_undelivered(edit game, eighth_morning - opening_time) == 0
}

// The first routes with a clerk to each train, this long after the page opens. The trains are
// heavily laden, so other routes leave them with much mail that has no way.
fn overworked_for(ticks: Int) -> Game {
  var game = Game.opened()
  game.adopt(with_lone_clerks(Plan()))
  game.run_for(ticks)
  game
}

test "letters get home though they share a bundle with older mail that has no way" {
  set_time_limit(120s)
  var routes = [
    Route.through([:kingsmere, :elmstead, :millbeck, :crewdon, :inverloy, :dovering, :fenwick]),
    Route.through([:kingsmere, :elmstead, :inverloy]),
  ]
  for at in [2, 4, 5] { routes[0].stops[at].has_hook = false }
  routes[1].stops[0].has_net = false

  var game = overworked_for(2334)
  game.adopt(with_lone_clerks(plan_of(routes)))
  game.run_for(night_ticks + day_ticks)
  expect count_undelivered(edit game, 8 * (night_ticks + day_ticks)) == 0
}

// The oldest letter aboard that has a way, and of equals the one with the lowest number.
fn eldest_aboard(railway: Railway, train: Train) -> Letter? {
  mail = railway.mail
  letters_aboard(mail, train.express)
    .filter(letter => train.waybill.exit_for(mail.address_of(letter)) is not none)
    .min_by(letter => (mail.postmark_of(letter), letter))
}

// If this tick brings the train to its eldest letter's stop, and that was written before the night
// in which the leg began, it's that letter.
fn eldest_due(railway: Railway, train: Train) -> Letter? {
  stop = try about_to_pass(train, railway.network)
  if not railway.is_night() or train.elapsed > railway.time { return none }
  letter = try eldest_aboard(railway, train)
  exit = train.waybill.exit_for(railway.mail.address_of(letter))
  is_old = railway.mail.postmark_of(letter) < railway.mornings.size
  if is_old and exit == stop.town { letter } else { none }
}

// No test can wait for ever, and a loop that never ends is rare. But a letter can go round one only
// by missing drops, so none can if each in its turn is sure to make them.
test "whatever else a train carries, its eldest letter makes its drop, and all get home" {
  set_time_limit(5m)
  var drops = 0
  for seed in 0..12 {
    var game = overworked_for(2000 + seed * 1000)
    game.adopt(with_lone_clerks(tinkered_plan(seed)))

    // The clerks have first to get through whatever the change has left on their hands.
    game.run_for(2 * (night_ticks + day_ticks) - game.railway.time)
    for _ in 0..night_ticks {
      due = game.railway.trains.filter_map(train => eldest_due(game.railway, train))
      game.railway.tick()
      expect not due.any(letter => game.railway.mail.place_of(letter) is :aboard(_, _))
      drops += due.size
    }

    expect count_undelivered(edit game, 8 * (night_ticks + day_ticks)) == 0
  }

  expect drops > 100
}

fn orders(railway: Railway) -> List<Bool> { railway.trains.map(train => train.has_order) }

test "each train has its own order, but one in the shed can't be given any" {
  var game = Game(letters: 10)
  for express in [Express.westerner, :fenman, :moonraker] { game.railway.set_order(express, true) }
  game.railway.set_order(:westerner, false)
  expect orders(game.railway) == [false, false, true, false, false, false]
}

test "an order outlasts dusk" {
  var game = Game(letters: 1000)
  game.run_for(night_ticks + day_ticks - 1)
  game.railway.set_order(:highlander, true)
  game.railway.tick()
  expect game.railway.time == 0 and game.railway.train(:highlander).has_order
  while game.railway.train(:highlander).elapsed > 0 { game.railway.tick() }
  expect game.railway.train(:highlander).last_exchange?.has_unloaded == true
}

test "an order goes to whichever net is next, and is lost with the last one or in the shed" {
  var game = running_between(:ryemouth, :kingsmere)
  game.railway.set_order(:highlander, true)
  game.change(:highlander, :remove(:kingsmere))
  expect game.railway.train(:highlander).next_net() == :elmstead and orders(game.railway)[0]

  // The only net that's left is behind the train.
  for stop in first_routes[0].stops[..5] { game.change(:highlander, :switch_net(stop.town)) }

  expect game.railway.train(:highlander).next_net() == :ryemouth and orders(game.railway)[0]
  game.change(:highlander, each(Change.switch_net(:ryemouth), Change.clear))
  expect game.railway.train(:highlander).next_net() is none and not orders(game.railway)[0]
  game.adopt(Plan())
  expect not orders(game.railway)[0]
}

test "until a train unloads, the mail moves just as it would with no order" {
  express = each(Express.all[..4])
  var plain = Game()
  plain.run_for(2000)

  // This makes the train pass a stop or two with its order standing.
  for _ in 0..2 {
    town = plain.railway.train(express).next_net() else panic("it has nets")
    plain.change(express, :switch_net(town))
  }

  var ordered = copy plain
  ordered.railway.set_order(express, true)
  while ordered.railway.train(express).has_order {
    expect ordered.railway.mail == plain.railway.mail
    ordered.railway.tick()
    plain.railway.tick()
  }

  expect ordered.railway.mail != plain.railway.mail
}

// The model of the orders is written from the rule's own words, and several trains have them at
// once.
test "on tangled routes, each order unloads its train once, and strands no letter" (seed: Int) {
  set_time_limit(120s)
  var game = Game(seed: seed, letters: 1000), routes = drawn_routes(seed), rng = random.new(seed)
  var standing_orders = List.filled(express_count, false)
  for _ in 0..12 {
    redrawn = rng.below(express_count)
    routes[redrawn] = drawn_routes(rng.below(1_000_000))[redrawn]
    game.adopt(plan_of(routes))
    for at, express in Express.all {
      if rng.below(2) == 0 {
        standing_orders[at] = rng.below(4) > 0
        game.railway.set_order(express, standing_orders[at])
      }

      if nets_on(routes[at]).is_empty() { standing_orders[at] = false }
    }

    for _ in 0..rng.below(500) {
      tick_and_check_orders(edit game.railway, edit standing_orders)
    }

    check_holes(game.railway)
    check_hooks(game.railway)
  }

  run_trains(edit game.railway, 6 * night_ticks)
  check_home_or_no_way(game.railway)
}

fn tick_and_check_orders(edit railway: Railway, edit standing_orders: List<Bool>) {
  calls = railway.trains.map(train => train.call)
  tick_and_check_drops(edit railway)
  for at, train in railway.trains {
    if train.call == calls[at] { continue }
    stop = trip_from(calls[at], railway.network.routes[at])[0]
    is_due = standing_orders[at] and stop.has_net
    expect train.last_exchange?.has_unloaded == is_due
    if not is_due { continue }

    standing_orders[at] = false
    var others = copy railway.network.routes
    others[at] = Route {}
    onward = reachable_from(stop.town, others)
    kept = letters_aboard(railway.mail, train.express)
    expect train.last_exchange?.kept == kept.size
    expect not kept.any(letter => onward.has(railway.mail.address_of(letter)))
  }

  expect orders(railway) == standing_orders
}

test "a bag's old letters are sorted before its replies" {
  set_time_limit(120s)
  (clerks, old_sorted, replies_sorted) = each((1, 690, 0), (2, 787, 593))
  var game = Game()
  game.run_for(night_ticks + day_ticks)
  expect game.railway.mornings[0].of(:delivered) == 64_513
  game.staff(:midlander, clerks)

  // It snatches a bag at Millbeck at 10:21, and passes Thornby at 10:33.
  game.run_for(637)
  bag = Set.of(game.railway.mail.at(:hook(:millbeck, :midlander)))
  expect game.railway.mail.at(:hook(:millbeck, :midlander))
      .count(letter => game.railway.mail.postmark_of(letter) == 0)
    == 787

  var by_postmark = [0, 0]
  while game.railway.train(:midlander).last_exchange?.stop.town != :thornby {
    game.railway.tick()
    for letter in game.railway.train(:midlander).just_sorted {
      if bag.has(letter) { by_postmark[game.railway.mail.postmark_of(letter)] += 1 }
    }
  }

  expect game.railway.time == 1013 and by_postmark == [old_sorted, replies_sorted]
}
