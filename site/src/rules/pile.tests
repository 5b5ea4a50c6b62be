import ./rack { Rack }
import ./railway { day_ticks, night_ticks }
import ./sorting { carriage_with, leaving_tarn, sort_one }
import ./testing/game { Game }

// The addresses of the letters that the clerks take up next.
fn next_on_pile(letters: [(Spot, Town)]) -> List<Town> {
  var mail = carriage_with(letters)
  _ = refill(edit mail, :highlander, leaving_tarn())
  mail.at(:aboard(:highlander, :pile)).map(letter => mail.address_of(letter))
}

test "the clerks take up whatever has mail for the nearest stop" {
  expect next_on_pile([(:bags, :ravenby), (:bundle(:soon), :crewdon)]) == [:ravenby]
  expect next_on_pile([(:bags, :dovering), (:bundle(:soon), :ashwick)]) == [:ashwick]
  expect next_on_pile([(:bundle(:soon), :ashwick), (:bundle(:later), :crewdon)]) == [:crewdon]
}

test "a bag is always opened, but a bundle stays tied until something in it has a hole" {
  expect next_on_pile([(:bags, :dovering)]) == [:dovering]
  expect next_on_pile([(:bundle(:soon), :kingsmere), (:bundle(:later), :skerrow)]).is_empty()
  expect next_on_pile([(:bundle(:later), :lydport)]) == [:lydport]
}

test "overdue letters are fetched from bags and bundles if they have a hole, and go by number" {
  var mail = carriage_with([
    (:bags, :crewdon),
    (:bundle(:later), :lydport),
    (:pile, :ravenby),
    (:bundle(:soon), :ashwick),
    (:bags, :dovering),
    (:bundle(:soon), :kingsmere),
  ])
  fetch_overdue(edit mail, :highlander, leaving_tarn())
  expect mail.at(:aboard(:highlander, :pile)) == [2]

  mail.begin_night(1)
  fetch_overdue(edit mail, :highlander, leaving_tarn())
  for letter in [some(0), some(1), some(2), some(3), none] {
    expect sort_one(edit mail, :highlander, leaving_tarn(), Rack()) == letter
  }
}

test "an overdue letter with no hole stays in a bundle that's untied, but not in a bag" {
  (spot, tipped) = each((Spot.bags, 3), (Spot.bundle(:later), 1))
  var mail = carriage_with([(spot, :skerrow), (spot, :dovering), (spot, :lydport)])
  mail.begin_night(1)
  expect refill(edit mail, :highlander, leaving_tarn())
  expect mail.at(:aboard(:highlander, :pile)).size == tipped
}

test "a bag's old letters are sorted before its replies" {
  set_time_limit(120s)
  (clerks, old_sorted, replies_sorted) = each((1, 690, 0), (2, 787, 593))
  var game = Game()
  game.run_for(night_ticks + day_ticks)
  expect game.railway.mornings[0].of(:delivered) == 64_513
  game.staff(:midlander, clerks)

  // It snatches a bag at Millbeck at 10:21, and passes Thornby at 10:33.
  game.run_for(637)
  bag = Set.of(game.railway.mail.at(:hook(:millbeck, :midlander)))
  expect game.railway.mail.at(:hook(:millbeck, :midlander))
      .count(letter => game.railway.mail.postmark_of(letter) == 0)
    == 787

  var by_postmark = [0, 0]
  while game.railway.train(:midlander).last_exchange?.stop.town != :thornby {
    game.railway.tick()
    for letter in game.railway.train(:midlander).just_sorted {
      if bag.has(letter) { by_postmark[game.railway.mail.postmark_of(letter)] += 1 }
    }
  }

  expect game.railway.time == 1013 and by_postmark == [old_sorted, replies_sorted]
}
