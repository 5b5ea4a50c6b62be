// Whole nights on the railway. delivery.tests and tangled.tests try harder plans.
import ./testing/game { Game }
import ./testing/probes { count_everywhere }

// Runs the trains with the clock stopped, so that no letter is answered. Only this file can, since
// the method is private.
pub fn run_trains(edit railway: Railway, ticks: Int) {
  for _ in 0..ticks { railway.run_trains() }
}

test "the first routes deliver most of a hundred thousand letters by morning" {
  var game = Game()
  expect game.railway.mail.envelopes.all(envelope => envelope.sender != envelope.address)
  game.run_for(night_ticks - 1)
  expect game.railway.is_night() and game.railway.mornings.is_empty()

  game.railway.tick()
  expect not game.railway.is_night()
  expect game.railway.mornings.map(totals => totals.of(:delivered)) == [64_513]
  expect count_everywhere(game.railway.mail) == 100_000

  // No route goes to Skerrow.
  expect game.railway.arrived(:skerrow) == 0 and game.railway.expected_at(:skerrow) > 500
}

test "the morning's count stands all day, and at dusk the letters are answered" {
  var game = Game()
  game.run_for(night_ticks + day_ticks - 1)
  expect Town.all.sum(town => game.railway.arrived(town)) == game.railway.mornings[0].of(:delivered)
  expect Town.all.sum(town => game.railway.mail.at(:doormat(town)).size)
    > game.railway.mornings[0].of(:delivered)

  letter = game.railway.mail.at(:doormat(:yarrow))[0]
  sender = game.railway.mail.envelopes[letter].sender
  game.railway.tick()
  expect game.railway.is_night() and Town.all.all(town => game.railway.arrived(town) == 0)
  expect game.railway.mail.envelopes[letter]
    == Envelope { sender: :yarrow, address: sender, postmark: 1 }
  expect game.railway.expected_at(sender)
    == game.railway.mail.envelopes.count(e => e.address == sender)
}

test "a train works with as many clerks as the plan gives it" {
  var game = Game(letters: 10)
  game.staff(:fenman, 4)
  expect game.railway.trains.map(train => train.clerks) == [3, 2, 4, 2, 1, 1]
}

test "the spare trains and clerks are enough to light most of every town" {
  var game = Game(), plan = Plan()
  for town in [Town.skerrow, :inverloy, :tarn, :coldfell, :millbeck, :crewdon, :wexcombe] {
    plan.change(:night_owl, :add(town))
  }

  for town in [Town.eastness, :dovering, :kingsmere, :millbeck] {
    plan.change(:moonraker, :add(town))
  }

  plan.staff(:night_owl, 2)
  plan.staff(:moonraker, 2)
  plan.staff(:fenman, 3)
  game.adopt(plan)
  game.run_for(night_ticks)
  expect game.railway.mornings[0].of(:delivered) > 85_000
  expect Town.all.all(town => game.railway.arrived(town) * 2 > game.railway.expected_at(town))
}
