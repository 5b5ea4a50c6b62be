import ./plan { Change, first_routes, plan_of }
import ./route { Route, Stop }
import ./testing/checks { check_holes, check_home_or_no_way, check_hooks, tick_and_check_drops }
import ./testing/plain { letters_with_a_way, nets_on, reachable_from, trip_from }
import ./testing/probes { about_to_pass, count_everywhere, letters_aboard }
import ./testing/samples { busy_plan, drawn_routes, tinkered_plan, with_lone_clerks }

fn run_for(edit railway: Railway, ticks: Int) {
  for _ in 0..ticks { railway.tick() }
}

// Runs the trains with the clock stopped, so that no letter is answered.
fn run_trains(edit railway: Railway, ticks: Int) {
  for _ in 0..ticks { railway.run_trains() }
}

test "the first routes deliver most of a hundred thousand letters by morning" {
  var railway = Railway(1)
  expect railway.mail.envelopes.all(envelope => envelope.sender != envelope.address)
  run_for(edit railway, night_ticks - 1)
  expect railway.is_night() and railway.mornings.is_empty()

  railway.tick()
  expect not railway.is_night()
  expect railway.mornings.map(totals => totals.of(:delivered)) == [64_513]
  expect count_everywhere(railway.mail) == 100_000

  // No route goes to Skerrow.
  expect railway.arrived(:skerrow) == 0 and railway.expected_at(:skerrow) > 500
}

test "the morning's count stands all day, and at dusk the letters are answered" {
  var railway = Railway(1)
  run_for(edit railway, night_ticks + day_ticks - 1)
  expect Town.all.sum(town => railway.arrived(town)) == railway.mornings[0].of(:delivered)
  expect Town.all.sum(town => railway.mail.at(:doormat(town)).size)
    > railway.mornings[0].of(:delivered)

  letter = railway.mail.at(:doormat(:yarrow))[0]
  sender = railway.mail.envelopes[letter].sender
  railway.tick()
  expect railway.is_night() and Town.all.all(town => railway.arrived(town) == 0)
  expect railway.mail.envelopes[letter]
    == Envelope { sender: :yarrow, address: sender, postmark: 1 }
  expect railway.expected_at(sender) == railway.mail.envelopes.count(e => e.address == sender)
}

test "with little to carry, every letter that has a connection arrives" {
  var railway = Railway(2, letters: 3000)
  run_trains(edit railway, 2 * night_ticks)

  for letter, Envelope { sender, address, .. } in railway.mail.envelopes {
    has_connection = railway.network.journey(sender, address) is not none
    expect railway.mail.place_of(letter)
      == if has_connection { Place.doormat(address) } else { :office(sender) }
  }
}

fn redraw(edit railway: Railway, edit plan: Plan, express: Express, change: Change) {
  plan.change(express, change)
  railway.adopt(plan)
}

test "a train that loses its route keeps its mail, and delivers it when it has another" {
  var railway = Railway(1, letters: 5000), plan = Plan()
  run_for(edit railway, 1500)
  aboard = load_of(railway).size
  redraw(edit railway, edit plan, :highlander, :clear)
  run_for(edit railway, 1500)
  expect load_of(railway).size == aboard > 100

  for stop in first_routes[0].stops {
    redraw(edit railway, edit plan, :highlander, :add(stop.town))
  }

  for stop in first_routes[0].stops {
    redraw(edit railway, edit plan, :highlander, :switch_hook(stop.town))
  }

  run_for(edit railway, 6000)
  expect load_of(railway).size < aboard / 2
}

test "drawing a route onward doesn't move its train" {
  var railway = Railway(1, letters: 10), plan = Plan()
  run_for(edit railway, 100)
  redraw(edit railway, edit plan, :highlander, :lay(:glenorrin, :skerrow))
  train = railway.train(:highlander)
  expect train.elapsed == 100
  expect railway.network.route(:highlander).stop_at(train.call).town == :kingsmere
}

// The towns at the ends of a train's leg, and how many ticks along it the train is.
fn whereabouts(railway: Railway, express: Express = :highlander) -> (Town, Town, Int) {
  train = railway.train(express)
  trip = trip_from(train.call - 1, railway.network.route(express))
  (trip[0].town, trip[1].town, train.elapsed)
}

// The first night on the first routes, when the Highlander is a hundred ticks along this leg.
fn running_between(from: Town, to: Town) -> Railway {
  var railway = Railway(1)
  while whereabouts(railway) != (from, to, 100) { railway.tick() }
  railway
}

fn load_of(railway: Railway) -> Set<Letter> { Set.of(letters_aboard(railway.mail, :highlander)) }

test "a train stays near if the stop ahead is skipped or put back, and its bag is taken in" {
  var railway = running_between(:ryemouth, :kingsmere), plan = Plan()
  aboard = load_of(railway)
  expect aboard.size == 2910 and not railway.mail.at(:hook(:kingsmere, :highlander)).is_empty()

  redraw(edit railway, edit plan, :highlander, :remove(:kingsmere))
  expect whereabouts(railway) == (:ryemouth, :elmstead, 0) and load_of(railway) == aboard
  expect railway.train(:highlander).last_exchange is none
  expect railway.mail.at(:hook(:kingsmere, :highlander)).is_empty()

  railway.adopt(Plan())
  expect whereabouts(railway) == (:ryemouth, :kingsmere, 0) and load_of(railway) == aboard
}

test "a train exchanges no mail at the stop that it's moved to" {
  var railway = running_between(:ryemouth, :kingsmere), plan = Plan()
  aboard = load_of(railway)
  redraw(edit railway, edit plan, :highlander, :remove(:ryemouth))
  expect whereabouts(railway) == (:elmstead, :kingsmere, 0)

  run_for(edit railway, 100)
  expect whereabouts(railway) == (:elmstead, :kingsmere, 100) and load_of(railway) == aboard
}

test "a train makes for a town that's fitted into its leg" {
  var railway = running_between(:elmstead, :millbeck), plan = Plan()
  redraw(edit railway, edit plan, :highlander, :add(:oakhurst))
  expect whereabouts(railway) == (:elmstead, :oakhurst, 0)
}

test "a train stays just where it is when a stop elsewhere is skipped" {
  var railway = running_between(:ryemouth, :kingsmere), plan = Plan()
  redraw(edit railway, edit plan, :highlander, :remove(:glenorrin))
  expect whereabouts(railway) == (:ryemouth, :kingsmere, 100)
}

test "a train that leaves the shed starts from its first stop" {
  var railway = running_between(:ryemouth, :kingsmere), plan = Plan()
  redraw(edit railway, edit plan, :highlander, :clear)
  railway.adopt(Plan())
  expect whereabouts(railway) == (:glenorrin, :inverloy, 0)
}

// Thornby is 308 ticks from both Whitsea and Elmstead, so the two legs out of Fenwick are equals.
test "of two equally similar legs, a train takes the first of its round trip, even a bare one" {
  (first, last) = each((Town.whitsea, Town.elmstead), (Town.elmstead, Town.whitsea))
  var railway = Railway(1, letters: 10), route = Route.through([first, :fenwick, last])
  route.stops[2] = Stop { town: last, has_hook: false, has_net: false }
  railway.adopt(plan_of([]))
  railway.adopt(plan_of([Route.through([:fenwick, :thornby])]))
  railway.adopt(plan_of([route]))
  expect whereabouts(railway) == (:fenwick, last, 0)
}

// The harm that the rule is there to prevent is a small change that makes a great leap.
test "wherever a train is, skipping a stop moves it no further than two of its legs would" {
  express = each(Express.all[..4])
  route = first_routes[Int(express)]
  longest = List.filled_by(route.call_count(), call => route.leg_time(call)).max() else 0
  var railway = Railway(1, letters: 10)
  for _ in 0..route.call_count() {
    (from, _, _) = whereabouts(railway, express: express)
    for stop in route.stops {
      var changed = copy railway, plan = Plan()
      redraw(edit changed, edit plan, express, :remove(stop.town))
      expect country.running_time(from, whereabouts(changed, express: express).0) <= 2 * longest
    }

    run_for(edit railway, route.leg_time(railway.train(express).call))
  }
}

test "a train works with as many clerks as the plan gives it" {
  var railway = Railway(1, letters: 10), plan = Plan()
  plan.staff(:fenman, 4)
  railway.adopt(plan)
  expect railway.trains.map(train => train.clerks) == [3, 2, 4, 2, 1, 1]
}

test "whatever is redrawn, the nearest stops have the holes and no letter is stranded" (
  steps: List<(Express, Change, u8)>,
) {
  set_time_limit(120s)
  var railway = Railway(3, letters: 400), plan = Plan()
  run_for(edit railway, 700)
  for (express, change, pause) in steps {
    _ = redraw(edit railway, edit plan, express, change) catch _ {}
    check_holes(railway)
    for _ in 0..Int(pause) * 2 { tick_and_check_drops(edit railway) }
    check_holes(railway)
  }

  expect count_everywhere(railway.mail) == 400
}

// Most of the single changes above are refused, or leave the first routes much as they were. Here
// the routes cross often, lack hooks and nets, and are replaced while their trains are loaded.
test "on tangled routes, mail is exchanged only in passing, and all that can get home does" (
  seed: Int,
) {
  set_time_limit(120s)
  var railway = Railway(seed, letters: 1000), routes = drawn_routes(seed), rng = random.new(seed)
  for _ in 0..4 {
    railway.adopt(plan_of(routes))
    expect railway.network.routes == routes
    for _ in 0..4 {
      check_holes(railway)
      check_hooks(railway)
      for _ in 0..rng.below(400) { tick_and_check_drops(edit railway) }
    }

    for at, route in drawn_routes(rng.below(1_000_000)) {
      if rng.below(3) == 0 { routes[at] = route }
    }
  }

  run_trains(edit railway, 6 * night_ticks)
  check_home_or_no_way(railway)
}

test "letters that were sorted for a connection stay aboard if it's taken away" {
  var railway = Railway(1, letters: 5000), plan = Plan()
  run_for(edit railway, 1500)
  for express in [Express.westerner, :fenman, :midlander] {
    redraw(edit railway, edit plan, express, :clear)
  }

  for _ in 0..4000 { tick_and_check_drops(edit railway) }
  expect railway.mail.at(:aboard(:highlander, :bundle(:later))).size > 50
}

// The harm that the rules are there to prevent is a letter that could get home, and never does.
test "after any redrawing, each letter is delivered or has no way to be" (
  steps: List<(Express, Change)>,
) {
  set_time_limit(120s)
  var railway = Railway(4, letters: 300), plan = Plan()
  for (express, change) in steps {
    run_for(edit railway, 150)
    _ = redraw(edit railway, edit plan, express, change) catch _ {}
  }

  run_trains(edit railway, 3 * night_ticks)
  expect railway.network.routes == plan.routes
  check_home_or_no_way(railway)
}

test "the spare trains and clerks are enough to light most of every town" {
  var railway = Railway(1), plan = Plan()
  for town in [Town.skerrow, :inverloy, :tarn, :coldfell, :millbeck, :crewdon, :wexcombe] {
    plan.change(:night_owl, :add(town))
  }

  for town in [Town.eastness, :dovering, :kingsmere, :millbeck] {
    plan.change(:moonraker, :add(town))
  }

  plan.staff(:night_owl, 2)
  plan.staff(:moonraker, 2)
  plan.staff(:fenman, 3)
  railway.adopt(plan)
  run_for(edit railway, night_ticks)
  expect railway.mornings[0].of(:delivered) > 85_000
  expect Town.all.all(town => railway.arrived(town) * 2 > railway.expected_at(town))
}

// Runs whole nights, with their replies. Returns how many of the first hundred thousand letters
// have a way home, and still haven't come.
fn count_first_undelivered(plan: Plan, nights: Int) -> Int {
  var railway = Railway(1)
  railway.adopt(plan)
  count_undelivered(edit railway, nights * (night_ticks + day_ticks))
}

// Leaves the plan alone for up to this long. Returns how many of the letters that now have a way
// home still haven't come.
fn count_undelivered(edit railway: Railway, ticks: Int) -> Int {
  var waiting = letters_with_a_way(railway)
  written = copy railway.mail.envelopes
  for done in 0..ticks by night_ticks {
    if waiting.is_empty() { break }
    run_for(edit railway, min(night_ticks, ticks - done))
    waiting.retain(letter => {
      railway.mail.envelopes[letter] == written[letter]
        and railway.mail.place_of(letter) is not :doormat(_)
    })
  }

  waiting.size
}

test "a letter that a full bag leaves behind isn't buried under the replies" {
  set_time_limit(120s)
  expect count_first_undelivered(Plan(), 3) == 0
}

test "a letter in a bundle gets its turn, though the clerks never catch up" {
  set_time_limit(120s)
  expect count_first_undelivered(with_lone_clerks(Plan()), 8) == 0
}

test "on busy routes, however they're staffed, newer mail never keeps a letter from home" {
  set_time_limit(5m)
  seed = each(0..40)
  var plan = busy_plan(seed, trains: 2 + seed % 5), rng = random.new(seed)
  for express in Express.all { plan.staff(express, 1 + rng.below(2)) }
  expect count_first_undelivered(plan, 8) == 0
}

// The page opens at 10:32 on the first night.
const opening_time = 960

test "letters that miss their drop, and are put off where they boarded, get home" {
  set_time_limit(120s)
  var railway = Railway(1), plan = Plan()
  run_for(edit railway, opening_time)
  for (express, change) in [
    (Express.highlander, Change.switch_net(:kingsmere)),
    (:fenman, :remove(:dunwold)),
    (:fenman, :add(:millbeck)),
    (:midlander, :remove(:millbeck)),
    (:midlander, :add(:whitsea)),
    (:night_owl, :add(:whitsea)),
    (:night_owl, :add(:millbeck)),
  ] {
    redraw(edit railway, edit plan, express, change)
  }

  eighth_morning = 7 * (night_ticks + day_ticks) + night_ticks
  expect count_undelivered(edit railway, eighth_morning - opening_time) == 0
}

// The first routes with a clerk to each train, this long after the page opens. The trains are
// heavily laden, so other routes leave them with much mail that has no way.
fn overworked_for(ticks: Int) -> Railway {
  var railway = Railway(1)
  run_for(edit railway, opening_time)
  railway.adopt(with_lone_clerks(Plan()))
  run_for(edit railway, ticks)
  railway
}

test "letters get home though they share a bundle with older mail that has no way" {
  set_time_limit(120s)
  var routes = [
    Route.through([:kingsmere, :elmstead, :millbeck, :crewdon, :inverloy, :dovering, :fenwick]),
    Route.through([:kingsmere, :elmstead, :inverloy]),
  ]
  for at in [2, 4, 5] { routes[0].stops[at].has_hook = false }
  routes[1].stops[0].has_net = false

  var railway = overworked_for(2334)
  railway.adopt(with_lone_clerks(plan_of(routes)))
  run_for(edit railway, night_ticks + day_ticks)
  expect count_undelivered(edit railway, 8 * (night_ticks + day_ticks)) == 0
}

// The oldest letter aboard that has a way, and of equals the one with the lowest number.
fn eldest_aboard(railway: Railway, train: Train) -> Letter? {
  mail = railway.mail
  letters_aboard(mail, train.express)
    .filter(letter => train.waybill.exit_for(mail.address_of(letter)) is not none)
    .min_by(letter => (mail.postmark_of(letter), letter))
}

// If this tick brings the train to its eldest letter's stop, and that was written before the night
// in which the leg began, it's that letter.
fn eldest_due(railway: Railway, train: Train) -> Letter? {
  stop = try about_to_pass(train, railway.network)
  if not railway.is_night() or train.elapsed > railway.time { return none }
  letter = try eldest_aboard(railway, train)
  exit = train.waybill.exit_for(railway.mail.address_of(letter))
  is_old = railway.mail.postmark_of(letter) < railway.mornings.size
  if is_old and exit == stop.town { letter } else { none }
}

// No test can wait for ever, and a loop that never ends is rare. But a letter can go round one only
// by missing drops, so none can if each in its turn is sure to make them.
test "whatever else a train carries, its eldest letter makes its drop, and all get home" {
  set_time_limit(5m)
  var drops = 0
  for seed in 0..12 {
    var railway = overworked_for(2000 + seed * 1000)
    railway.adopt(with_lone_clerks(tinkered_plan(seed)))

    // The clerks have first to get through whatever the change has left on their hands.
    run_for(edit railway, 2 * (night_ticks + day_ticks) - railway.time)
    for _ in 0..night_ticks {
      due = railway.trains.filter_map(train => eldest_due(railway, train))
      railway.tick()
      expect not due.any(letter => railway.mail.place_of(letter) is :aboard(_, _))
      drops += due.size
    }

    expect count_undelivered(edit railway, 8 * (night_ticks + day_ticks)) == 0
  }

  expect drops > 100
}

fn orders(railway: Railway) -> List<Bool> { railway.trains.map(train => train.has_order) }

test "each train has its own order, but one in the shed can't be given any" {
  var railway = Railway(1, letters: 10)
  for express in [Express.westerner, :fenman, :moonraker] { railway.set_order(express, true) }
  railway.set_order(:westerner, false)
  expect orders(railway) == [false, false, true, false, false, false]
}

test "an order outlasts dusk" {
  var railway = Railway(1, letters: 1000)
  run_for(edit railway, night_ticks + day_ticks - 1)
  railway.set_order(:highlander, true)
  railway.tick()
  expect railway.time == 0 and railway.train(:highlander).has_order
  while railway.train(:highlander).elapsed > 0 { railway.tick() }
  expect railway.train(:highlander).last_exchange?.has_unloaded == true
}

test "an order goes to whichever net is next, and is lost with the last one or in the shed" {
  var railway = running_between(:ryemouth, :kingsmere), plan = Plan()
  railway.set_order(:highlander, true)
  redraw(edit railway, edit plan, :highlander, :remove(:kingsmere))
  expect railway.train(:highlander).next_net() == :elmstead and orders(railway)[0]

  // The only net that's left is behind the train.
  for stop in first_routes[0].stops[..5] {
    redraw(edit railway, edit plan, :highlander, :switch_net(stop.town))
  }

  expect railway.train(:highlander).next_net() == :ryemouth and orders(railway)[0]
  redraw(edit railway, edit plan, :highlander, each(Change.switch_net(:ryemouth), Change.clear))
  expect railway.train(:highlander).next_net() is none and not orders(railway)[0]
  railway.adopt(Plan())
  expect not orders(railway)[0]
}

test "until a train unloads, the mail moves just as it would with no order" {
  express = each(Express.all[..4])
  var plain = Railway(1), plan = Plan()
  run_for(edit plain, 2000)

  // This makes the train pass a stop or two with its order standing.
  for _ in 0..2 {
    town = plain.train(express).next_net() else panic("it has nets")
    redraw(edit plain, edit plan, express, :switch_net(town))
  }

  var ordered = copy plain
  ordered.set_order(express, true)
  while ordered.train(express).has_order {
    expect ordered.mail == plain.mail
    ordered.tick()
    plain.tick()
  }

  expect ordered.mail != plain.mail
}

// The model of the orders is written from the rule's own words, and several trains have them at
// once.
test "on tangled routes, each order unloads its train once, and strands no letter" (seed: Int) {
  set_time_limit(120s)
  var railway = Railway(seed, letters: 1000), routes = drawn_routes(seed), rng = random.new(seed)
  var standing_orders = List.filled(express_count, false)
  for _ in 0..12 {
    redrawn = rng.below(express_count)
    routes[redrawn] = drawn_routes(rng.below(1_000_000))[redrawn]
    railway.adopt(plan_of(routes))
    for at, express in Express.all {
      if rng.below(2) == 0 {
        standing_orders[at] = rng.below(4) > 0
        railway.set_order(express, standing_orders[at])
      }

      if nets_on(routes[at]).is_empty() { standing_orders[at] = false }
    }

    for _ in 0..rng.below(500) { tick_and_check_orders(edit railway, edit standing_orders) }
    check_holes(railway)
    check_hooks(railway)
  }

  run_trains(edit railway, 6 * night_ticks)
  check_home_or_no_way(railway)
}

fn tick_and_check_orders(edit railway: Railway, edit standing_orders: List<Bool>) {
  calls = railway.trains.map(train => train.call)
  tick_and_check_drops(edit railway)
  for at, train in railway.trains {
    if train.call == calls[at] { continue }
    stop = trip_from(calls[at], railway.network.routes[at])[0]
    is_due = standing_orders[at] and stop.has_net
    expect train.last_exchange?.has_unloaded == is_due
    if not is_due { continue }

    standing_orders[at] = false
    var others = copy railway.network.routes
    others[at] = Route {}
    onward = reachable_from(stop.town, others)
    kept = letters_aboard(railway.mail, train.express)
    expect train.last_exchange?.kept == kept.size
    expect not kept.any(letter => onward.has(railway.mail.address_of(letter)))
  }

  expect orders(railway) == standing_orders
}

test "a bag's old letters are sorted before its replies" {
  set_time_limit(120s)
  (clerks, old_sorted, replies_sorted) = each((1, 690, 0), (2, 787, 593))
  var railway = Railway(1), plan = Plan()
  run_for(edit railway, night_ticks + day_ticks)
  expect railway.mornings[0].of(:delivered) == 64_513
  plan.staff(:midlander, clerks)
  railway.adopt(plan)

  // It snatches a bag at Millbeck at 10:21, and passes Thornby at 10:33.
  run_for(edit railway, 637)
  bag = Set.of(railway.mail.at(:hook(:millbeck, :midlander)))
  expect railway.mail.at(:hook(:millbeck, :midlander))
      .count(letter => railway.mail.postmark_of(letter) == 0)
    == 787

  var by_postmark = [0, 0]
  while railway.train(:midlander).last_exchange?.stop.town != :thornby {
    railway.tick()
    for letter in railway.train(:midlander).just_sorted {
      if bag.has(letter) { by_postmark[railway.mail.postmark_of(letter)] += 1 }
    }
  }

  expect railway.time == 1013 and by_postmark == [old_sorted, replies_sorted]
}
