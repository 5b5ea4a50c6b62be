import random
import ./plan { Change, Plan, plan_of }
import ./railway { Railway, night_ticks }
import ./route { Express, Route }
import ./testing/probes { letters_aboard }
import ./testing/samples { drawn_routes, network_of }

// A census with this many letters in each of these lots.
pub fn census_of(lots: [(Lot, Int)]) -> Census {
  var counts = List.filled(lot_count, 0)
  for (lot, letters) in lots { counts[number_of(lot)] += letters }
  Census { counts }
}

// A railway that follows a plan, as the page's does. It begins at 10:32 on the first night.
type Evening { railway: Railway, plan: Plan }

fn Evening.new() -> Evening {
  var evening = Evening { railway: Railway(1), plan: Plan() }
  evening.run_until(960)
  evening
}

fn Evening.run_until(edit self, time: Int) {
  while @railway.time != time { @railway.tick() }
}

fn Evening.change(edit self, express: Express, change: Change) {
  @plan.change(express, change)
  @railway.adopt(@plan)
}

fn Evening.census(self) -> Census { Census.of(@railway.mail) }

fn Evening.totals(self) -> List<Int> { @census().totals(@railway.network).counts }

fn Evening.held_by(self, holder: Holder, standing: Standing) -> Int {
  @census().held_by(holder, standing, @railway.network)
}

fn Evening.no_way_to(self, address: Town) -> Int {
  @census().addressed_to(address, :no_way, @railway.network)
}

const first_totals: List<Int> = [642, 27_594, 10_030, 64, 61_670]

test "on the first routes, some mail is stranded, some left behind and some carried on" {
  evening = Evening()
  expect evening.totals() == first_totals
  expect evening.held_by(:town(:crewdon), :no_way) == 1156
  expect evening.held_by(:town(:crewdon), :left_behind) == 3926
  expect Express.all.map(express => evening.held_by(:train(express), :missed_drop))
    == [0, 0, 30, 34, 0, 0]
  expect evening.no_way_to(:kingsmere) == 1737
}

test "nothing has a way in the shed, and delays show again when a way returns" {
  var evening = Evening()
  evening.change(:highlander, :clear)
  expect evening.totals() == [642, 54_796, 7027, 64, 37_471]
  expect evening.held_by(:train(:highlander), :no_way) == 2910

  // One stop is no route.
  evening.change(:highlander, :add(:kingsmere))
  expect evening.totals() == [642, 54_796, 7027, 64, 37_471]

  evening.change(:fenman, :clear)
  expect evening.held_by(:train(:fenman), :missed_drop) == 0
  evening.railway.adopt(Plan())
  expect evening.totals() == first_totals
}

test "a net gives no way to a letter that has no hook" {
  var evening = Evening()
  evening.change(:night_owl, :lay(:skerrow, :tarn))
  expect evening.totals()[1] == 27_537
  evening.change(:night_owl, :switch_hook(:skerrow))
  evening.change(:night_owl, :switch_hook(:tarn))
  expect evening.totals()[1] == 27_594 and evening.no_way_to(:tarn) == 1755
}

test "the totals through the first night, and the letters that dusk finds still left behind" {
  var evening = Evening()
  evening.run_until(night_ticks / 2)
  expect evening.totals() == [38_972, 27_594, 15_675, 2734, 15_025]
  expect evening.held_by(:train(:westerner), :missed_drop) == 1795

  evening.run_until(night_ticks)
  expect evening.totals() == [64_513, 27_594, 4585, 0, 3308]
  expect evening.held_by(:town(:kingsmere), :left_behind) == 2820
  expect evening.held_by(:town(:millbeck), :left_behind) == 1765

  evening.run_until(0)
  expect evening.totals() == [0, 27_594, 3353, 0, 69_053]
}

fn Evening.mornings(self) -> List<List<Int>> { @railway.mornings.map(totals => totals.counts) }

test "each morning's totals are kept, whatever comes after six" {
  var evening = Evening()
  evening.run_until(night_ticks)
  first: List<Int> = [64_513, 27_594, 4585, 0, 3308]
  expect evening.mornings() == [first]

  var changed = copy evening
  changed.change(:highlander, :clear)
  changed.run_until(0)
  expect changed.mornings() == [first] and changed.totals()[1] > 27_594

  evening.run_until(0)
  evening.run_until(night_ticks)
  expect evening.mornings() == [first, [63_967, 27_594, 6394, 0, 2045]]
}

fn waiting_in_tarn(address: Town, is_delayed: Bool = false) -> Lot {
  Lot { holder: :town(:tarn), address, is_delayed }
}

test "a town's five largest backlogs come most first, and equals alphabetically" {
  network = network_of([Route.through([:tarn, :ravenby])])
  census = census_of([
    (waiting_in_tarn(:skerrow), 2),
    (waiting_in_tarn(:holme, is_delayed: true), 2),
    (waiting_in_tarn(:ashwick), 2),
    (waiting_in_tarn(:ravenby), 2),
    (waiting_in_tarn(:ravenby, is_delayed: true), 1),
    (waiting_in_tarn(:yarrow), 9),
    (waiting_in_tarn(:carrick), 1),
    (Lot { ..waiting_in_tarn(:carrick), holder: :town(:holme) }, 50),
  ])

  expect census.backlogs(:tarn, network) == [
    Backlog { address: :yarrow, letters: 9, no_way: 9, left_behind: 0 },
    Backlog { address: :ravenby, letters: 3, no_way: 0, left_behind: 1 },
    Backlog { address: :ashwick, letters: 2, no_way: 2, left_behind: 0 },
    Backlog { address: :holme, letters: 2, no_way: 2, left_behind: 0 },
    Backlog { address: :skerrow, letters: 2, no_way: 2, left_behind: 0 },
  ]
  expect census.backlogs(:holme, network).map(backlog => backlog.address) == [:carrick]
  expect census.backlogs(:ravenby, network).is_empty()
}

fn Evening.promise(self, express: Express, town: Town) -> Int? {
  @census().promise(@railway.network, try @plan.network_with_stop(express, town))
}

test "a promise reckons with the hooks and nets in stock, and isn't made for a refused stop" {
  var evening = Evening(), long = Route.through(Town.all[10..20])
  evening.plan =
    plan_of([long, long, long, Route.through(Town.all[10..19]), Route.through(Town.all[10..13])])
  evening.railway.adopt(evening.plan)
  expect evening.promise(:midlander, :crewdon) is none

  // There's one hook to spare, and then a net too.
  evening.change(:night_owl, :switch_hook(:holme))
  by_hook = evening.promise(:midlander, :crewdon) else 0
  evening.change(:night_owl, :switch_net(:holme))
  expect 0 < by_hook < (evening.promise(:midlander, :crewdon) else 0)

  // One route is full, and the other has the town already.
  expect evening.promise(:highlander, :crewdon) is none
    and evening.promise(:midlander, :holme) is none
}

fn Evening.are_stranded(self) -> List<Bool> {
  mail = @railway.mail
  List.filled_by(mail.size(), letter => Lot.of(mail, letter).standing(@railway.network) == :no_way)
}

test "on tangled routes, a stop gives a way to as many letters as promised, and takes none away" (
  seed: Int,
) {
  set_time_limit(120s)
  var evening = Evening { railway: Railway(seed, letters: 2000), plan: Plan() }
  var rng = random.new(seed)
  evening.run_until(960)
  evening.plan = plan_of(drawn_routes(seed, among: Town.all[..20]))
  evening.railway.adopt(evening.plan)

  // That's enough to fill routes and use up the stock.
  for _ in 0..50 {
    evening.run_until(evening.railway.time + rng.below(100))
    (express, town) = (Express.all[rng.below(6)], Town.all[rng.below(town_count)])
    (promised, before) = (evening.promise(express, town), evening.are_stranded())
    _ = evening.change(express, :add(town)) catch _ {}

    var gained = 0
    for letter, is_stranded in evening.are_stranded() {
      expect before[letter] or not is_stranded
      gained += Int(before[letter] and not is_stranded)
    }

    expect promised == if gained > 0 { some(gained) } else { none }
  }
}

test "a relief train's 2,014 letters are delivered or go into the post office, and none is delayed" {
  var evening = Evening()
  evening.change(:night_owl, :lay(:crewdon, :millbeck))
  evening.change(:night_owl, :lay(:millbeck, :kingsmere))
  evening.run_until(2100)
  expect evening.held_by(:train(:night_owl), :missed_drop) == 414
  evening.railway.set_order(:night_owl, true)

  evening.run_until(2574)
  before = copy evening.railway.mail
  evening.run_until(2575)
  mail = evening.railway.mail
  unloaded = letters_aboard(before, :night_owl)
  expect unloaded.size == 2014 and not unloaded.any(letter => mail.delays[letter])
  expect unloaded.count(letter => mail.place_of(letter) == :doormat(:millbeck)) == 248
  expect unloaded.count(letter => mail.place_of(letter) == :office(:millbeck)) == 1766
}

test "each letter for a new stop is delivered there or misses its drop, even in another hole" {
  (town, sent_at, passed_at, letters, missed) =
    each((Town.thornby, 1380, 1718, 393, 393), (Town.fenwick, 960, 1613, 95, 90))
  var evening = Evening()
  evening.run_until(sent_at)
  evening.change(:highlander, :add(town))
  its_own = letters_aboard(evening.railway.mail, :highlander)
    .filter(letter => evening.railway.mail.address_of(letter) == town)
  expect its_own.size == letters

  evening.run_until(passed_at)
  railway = evening.railway
  standings = its_own.map(letter => Lot.of(railway.mail, letter).standing(railway.network))
  expect standings.count(standing => standing == :missed_drop) == missed
  expect standings.count(standing => standing == :delivered) == letters - missed
  expect railway.train(:highlander).last_exchange?.missed == missed
}
