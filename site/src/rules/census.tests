import random
import ./plan { Plan, plan_of }
import ./railway { night_ticks }
import ./route { Express, Route }
import ./testing/game { Game, opening_time }
import ./testing/probes { letters_aboard }
import ./testing/samples { drawn_routes, network_of }

// A census with this many letters in each of these lots.
pub fn census_of(lots: [(Lot, Int)]) -> Census {
  var counts = List.filled(lot_count, 0)
  for (lot, letters) in lots { counts[number_of(lot)] += letters }
  Census { counts }
}

fn totals(game: Game) -> List<Int> {
  Census.of(game.railway.mail).totals(game.railway.network).counts
}

fn held_by(game: Game, holder: Holder, standing: Standing) -> Int {
  Census.of(game.railway.mail).held_by(holder, standing, game.railway.network)
}

fn no_way_to(game: Game, address: Town) -> Int {
  Census.of(game.railway.mail).addressed_to(address, :no_way, game.railway.network)
}

const first_totals: List<Int> = [642, 27_594, 10_030, 64, 61_670]

test "on the first routes, some mail is stranded, some left behind and some carried on" {
  game = Game.opened()
  expect totals(game) == first_totals
  expect held_by(game, :town(:crewdon), :no_way) == 1156
  expect held_by(game, :town(:crewdon), :left_behind) == 3926
  expect Express.all.map(express => held_by(game, :train(express), :missed_drop))
    == [0, 0, 30, 34, 0, 0]
  expect no_way_to(game, :kingsmere) == 1737
}

test "nothing has a way in the shed, and delays show again when a way returns" {
  var game = Game.opened()
  game.change(:highlander, :clear)
  expect totals(game) == [642, 54_796, 7027, 64, 37_471]
  expect held_by(game, :train(:highlander), :no_way) == 2910

  // One stop is no route.
  game.change(:highlander, :add(:kingsmere))
  expect totals(game) == [642, 54_796, 7027, 64, 37_471]

  game.change(:fenman, :clear)
  expect held_by(game, :train(:fenman), :missed_drop) == 0
  game.adopt(Plan())
  expect totals(game) == first_totals
}

test "a net gives no way to a letter that has no hook" {
  var game = Game.opened()
  game.change(:night_owl, :lay(:skerrow, :tarn))
  expect totals(game)[1] == 27_537
  game.change(:night_owl, :switch_hook(:skerrow))
  game.change(:night_owl, :switch_hook(:tarn))
  expect totals(game)[1] == 27_594 and no_way_to(game, :tarn) == 1755
}

test "the totals through the first night, and the letters that dusk finds still left behind" {
  var game = Game.opened()
  game.run_until(night_ticks / 2)
  expect totals(game) == [38_972, 27_594, 15_675, 2734, 15_025]
  expect held_by(game, :train(:westerner), :missed_drop) == 1795

  game.run_until(night_ticks)
  expect totals(game) == [64_513, 27_594, 4585, 0, 3308]
  expect held_by(game, :town(:kingsmere), :left_behind) == 2820
  expect held_by(game, :town(:millbeck), :left_behind) == 1765

  game.run_until(0)
  expect totals(game) == [0, 27_594, 3353, 0, 69_053]
}

fn mornings(game: Game) -> List<List<Int>> { game.railway.mornings.map(morning => morning.counts) }

test "each morning's totals are kept, whatever comes after six" {
  var game = Game.opened()
  game.run_until(night_ticks)
  first: List<Int> = [64_513, 27_594, 4585, 0, 3308]
  expect mornings(game) == [first]

  var changed = copy game
  changed.change(:highlander, :clear)
  changed.run_until(0)
  expect mornings(changed) == [first] and totals(changed)[1] > 27_594

  game.run_until(0)
  game.run_until(night_ticks)
  expect mornings(game) == [first, [63_967, 27_594, 6394, 0, 2045]]
}

fn waiting_in_tarn(address: Town, is_delayed: Bool = false) -> Lot {
  Lot { holder: :town(:tarn), address, is_delayed }
}

test "a town's five largest backlogs come most first, and equals alphabetically" {
  network = network_of([Route.through([:tarn, :ravenby])])
  census = census_of([
    (waiting_in_tarn(:skerrow), 2),
    (waiting_in_tarn(:holme, is_delayed: true), 2),
    (waiting_in_tarn(:ashwick), 2),
    (waiting_in_tarn(:ravenby), 2),
    (waiting_in_tarn(:ravenby, is_delayed: true), 1),
    (waiting_in_tarn(:yarrow), 9),
    (waiting_in_tarn(:carrick), 1),
    (Lot { ..waiting_in_tarn(:carrick), holder: :town(:holme) }, 50),
  ])

  expect census.backlogs(:tarn, network) == [
    Backlog { address: :yarrow, letters: 9, no_way: 9, left_behind: 0 },
    Backlog { address: :ravenby, letters: 3, no_way: 0, left_behind: 1 },
    Backlog { address: :ashwick, letters: 2, no_way: 2, left_behind: 0 },
    Backlog { address: :holme, letters: 2, no_way: 2, left_behind: 0 },
    Backlog { address: :skerrow, letters: 2, no_way: 2, left_behind: 0 },
  ]
  expect census.backlogs(:holme, network).map(backlog => backlog.address) == [:carrick]
  expect census.backlogs(:ravenby, network).is_empty()
}

fn promise(game: Game, express: Express, town: Town) -> Int? {
  proposed = try game.plan.network_with_stop(express, town)
  Census.of(game.railway.mail).promise(game.railway.network, proposed)
}

test "a promise reckons with the hooks and nets in stock, and isn't made for a refused stop" {
  var game = Game.opened(), long = Route.through(Town.all[10..20])
  game.adopt(plan_of([
    long,
    long,
    long,
    Route.through(Town.all[10..19]),
    Route.through(Town.all[10..13]),
  ]))
  expect promise(game, :midlander, :crewdon) is none

  // There's one hook to spare, and then a net too.
  game.change(:night_owl, :switch_hook(:holme))
  by_hook = promise(game, :midlander, :crewdon) else 0
  game.change(:night_owl, :switch_net(:holme))
  expect 0 < by_hook < (promise(game, :midlander, :crewdon) else 0)

  // One route is full, and the other has the town already.
  expect promise(game, :highlander, :crewdon) is none and promise(game, :midlander, :holme) is none
}

fn are_stranded(game: Game) -> List<Bool> {
  (mail, network) = (game.railway.mail, game.railway.network)
  List.filled_by(mail.size(), letter => Lot.of(mail, letter).standing(network) == :no_way)
}

test "on tangled routes, a stop gives a way to as many letters as promised, and takes none away" (
  seed: Int,
) {
  set_time_limit(120s)
  var game = Game(seed: seed, letters: 2000), rng = random.new(seed)
  game.run_until(opening_time)
  game.adopt(plan_of(drawn_routes(seed, among: Town.all[..20])))

  // That's enough to fill routes and use up the stock.
  for _ in 0..50 {
    game.run_until(game.railway.time + rng.below(100))
    (express, town) = (Express.all[rng.below(6)], Town.all[rng.below(town_count)])
    (promised, before) = (promise(game, express, town), are_stranded(game))
    _ = game.change(express, :add(town)) catch _ {}

    var gained = 0
    for letter, is_stranded in are_stranded(game) {
      expect before[letter] or not is_stranded
      gained += Int(before[letter] and not is_stranded)
    }

    expect promised == if gained > 0 { some(gained) } else { none }
  }
}

test "a relief train's 2,014 letters are delivered or go into the post office, and none is delayed" {
  var game = Game.opened()
  game.change(:night_owl, :lay(:crewdon, :millbeck))
  game.change(:night_owl, :lay(:millbeck, :kingsmere))
  game.run_until(2100)
  expect held_by(game, :train(:night_owl), :missed_drop) == 414
  game.railway.set_order(:night_owl, true)

  game.run_until(2574)
  before = copy game.railway.mail
  game.run_until(2575)
  mail = game.railway.mail
  unloaded = letters_aboard(before, :night_owl)
  expect unloaded.size == 2014 and not unloaded.any(letter => mail.delays[letter])
  expect unloaded.count(letter => mail.place_of(letter) == :doormat(:millbeck)) == 248
  expect unloaded.count(letter => mail.place_of(letter) == :office(:millbeck)) == 1766
}

test "each letter for a new stop is delivered there or misses its drop, even in another hole" {
  (town, sent_at, passed_at, letters, missed) =
    each((Town.thornby, 1380, 1718, 393, 393), (Town.fenwick, 960, 1613, 95, 90))
  var game = Game.opened()
  game.run_until(sent_at)
  game.change(:highlander, :add(town))
  its_own = letters_aboard(game.railway.mail, :highlander)
    .filter(letter => game.railway.mail.address_of(letter) == town)
  expect its_own.size == letters

  game.run_until(passed_at)
  railway = game.railway
  standings = its_own.map(letter => Lot.of(railway.mail, letter).standing(railway.network))
  expect standings.count(standing => standing == :missed_drop) == missed
  expect standings.count(standing => standing == :delivered) == letters - missed
  expect railway.train(:highlander).last_exchange?.missed == missed
}
