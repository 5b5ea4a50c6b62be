import random
import ./rules/country { Town, running_time }
import ./rules/railway { day_ticks, night_ticks }
import ./rules/testing/game { Game }
import ./rules/testing/probes { about_to_pass, letters_aboard }
import ./rules/testing/samples { tinker }

fn follow(edit diary: Diary, edit railway: Railway, until: Str) {
  for _ in 0..20_000 {
    railway.tick()
    diary.keep(railway)
    if diary.entries.any(entry => entry.text.starts_with(until)) { return }
  }

  panic("the diary never said {until}")
}

// Follows the letter to the last instant before the Highlander passes the town.
fn follow_up_to(edit diary: Diary, edit railway: Railway, town: Town) {
  while about_to_pass(railway.train(:highlander), railway.network)?.town != town {
    railway.tick()
    diary.keep(railway)
  }
}

// The first letter in the Highlander's first bag that's addressed to this town.
fn diary_to(address: Town, railway: Railway) -> Diary {
  luck = railway.mail.at(:hook(:kingsmere, :highlander))
    .find_where(letter => railway.mail.address_of(letter) == address)
  Diary.begin(railway, :highlander, luck else panic("there's no such letter"))
    else panic("there's mail")
}

test "a diary follows its letter to the door, and then follows the reply" {
  var railway = Railway(1, letters: 3000)
  var diary = diary_to(:ryemouth, railway)
  follow(edit diary, edit railway, "Delivered")
  expect diary.entries.map(entry => entry.text) == [
    "Hung on the hook at Kingsmere",
    "Snatched by the Highlander",
    "Tipped on the sorting pile",
    "Sorted for Ryemouth",
    "Delivered in Ryemouth",
  ]

  follow(edit diary, edit railway, "Waiting")
  expect diary.is_reply
    and diary.envelope == Envelope { sender: :ryemouth, address: :kingsmere, postmark: 1 }
}

test "a diary says when its letter misses a drop" {
  var game = Game()
  game.staff(:highlander, 1)

  // The clerk can't get through this bag before Ryemouth, and its first letters are sorted last.
  var diary = diary_to(:ryemouth, game.railway)
  follow(edit diary, edit game.railway, "Missed")
  expect diary.entries.last()?.text == "Missed its drop at Ryemouth, and rides on"
  expect diary.place is :aboard(:highlander, _)
  expect diary.lot.standing(game.railway.network) == :missed_drop

  // One clerk would take more than a night to get back to it.
  game.staff(:highlander, 4)
  follow(edit diary, edit game.railway, "Delivered")
  expect diary.lot.standing(game.railway.network) == :delivered
  follow(edit diary, edit game.railway, "Waiting")
  expect diary.is_reply and diary.lot.standing(game.railway.network) == :on_its_way
}

// Follows a letter by a new train from Ravenby, which reaches Tarn this many ticks after dusk.
fn diary_due_at(lateness: Int) -> (Diary, Railway) {
  var game = Game(letters: 3000)
  game.run_for(night_ticks + day_ticks + lateness - 2 * running_time(:tarn, :ravenby))
  game.change(:night_owl, :lay(:tarn, :ravenby))
  (Diary.begin(game.railway, :night_owl, 0) else panic("there's mail"), game.railway)
}

test "a diary follows the reply to a letter that's delivered on the stroke of dusk" {
  var (diary, railway) = diary_due_at(0)
  follow(edit diary, edit railway, "Waiting in Tarn")
  expect diary.is_reply and diary.envelope.address == :ravenby
}

test "a diary always has its letter's own envelope, whenever that's delivered" {
  var (diary, railway) = diary_due_at(each(-400, -2, -1, 0, 1, 2, 400))
  first = copy diary.envelope
  for _ in 0..2 * (night_ticks + day_ticks) {
    railway.tick()
    diary.keep(railway)
    expect diary.envelope == railway.mail.envelopes[diary.letter]
    expect diary.is_reply == (diary.envelope != first)
  }

  expect diary.is_reply
}

test "a letter that's kept aboard by a train that unloads hasn't missed its drop" {
  var game = Game(letters: 3000)
  var diary = diary_to(:carrick, game.railway)
  follow(edit diary, edit game.railway, "Sorted for Millbeck")
  follow_up_to(edit diary, edit game.railway, :millbeck)

  // Its connection is taken away at the last moment.
  game.change(:midlander, :clear)
  game.railway.set_order(:highlander, true)
  game.railway.tick()
  diary.keep(game.railway)
  expect game.railway.train(:highlander).last_exchange?.has_unloaded == true
  expect diary.entries.last()?.text == "Tipped on the sorting pile"
}

test "a letter hasn't missed its drop at a net that has just been taken down" {
  var game = Game()
  var diary = diary_to(:ryemouth, game.railway)
  follow_up_to(edit diary, edit game.railway, :ryemouth)
  game.change(:highlander, :switch_net(:ryemouth))
  follow(edit diary, edit game.railway, "Tied")
  expect diary.lot.standing(game.railway.network) == :no_way
  expect not diary.entries.any(entry => entry.text.starts_with("Missed"))
}

// A diary for each letter aboard the train.
fn diaries_aboard(express: Express, railway: Railway) -> List<Diary> {
  mail = railway.mail
  letters_aboard(mail, express).map(letter => Diary {
    letter,
    envelope: mail.envelopes[letter],
    place: mail.place_of(letter),
    lot: Lot.of(mail, letter),
  })
}

// Runs a tick, and checks that the stories which tell of a miss are the ones that are counted.
fn tick_and_check_stories(edit diaries: List<Diary>, express: Express, edit railway: Railway) {
  call = railway.train(express).call
  railway.tick()
  train = railway.train(express)
  exchange = if train.call == call { none } else { train.last_exchange }
  var told = 0
  for edit diary in diaries {
    was_delayed = diary.lot.is_delayed
    diary.entries.clear()
    diary.keep(railway)
    if diary.entries.any(entry => entry.text.starts_with("Missed")) {
      expect diary.lot.standing(railway.network) == :missed_drop
      told += 1
    } else if diary.lot.holder == :train(express) {
      expect diary.lot.is_delayed == was_delayed
      expect not (exchange?.stop is some(stop)
        and stop.has_net
        and stop.town == diary.envelope.address)
    }
  }

  expect told == (exchange?.missed else 0)
}

test "whatever is changed at the last instant, a story tells of a miss just when one is counted" {
  set_time_limit(5m)
  seed = each(0..4)
  var game = Game(seed: seed), rng = random.new(seed)
  for _ in 0..40 {
    express = Express.all[rng.below(4)]
    route = copy game.plan.route(express)
    if not route.is_running() { continue }
    while game.railway.train(express).elapsed + 2
        != route.leg_time(game.railway.train(express).call) {
      game.railway.tick()
    }

    var diaries = diaries_aboard(express, game.railway)
    tick_and_check_stories(edit diaries, express, edit game.railway)
    var plan = game.plan
    for _ in 0..rng.below(3) { tinker(edit plan, edit rng) }
    if rng.below(4) == 0 {
      ahead = route.stop_at(game.railway.train(express).call).town
      _ = plan.change(express, :switch_net(ahead)) catch _ {}
    }

    game.adopt(plan)
    game.railway.set_order(express, rng.below(8) == 0)
    tick_and_check_stories(edit diaries, express, edit game.railway)
  }
}
