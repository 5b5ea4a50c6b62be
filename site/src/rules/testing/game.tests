// A railway that follows a plan, as the page's does.
import ../country { Town }
import ../plan { Change, Plan }
import ../railway { Railway, letter_count }
import ../route { Express }
import ../train { Clerks }
import ./plain { trip_from }

// The page's tests pause at 10:32 on the first night, which is this many ticks after dusk.
pub const opening_time = 960

pub data Game { railway: Railway, plan: Plan }

// The first routes, at the first dusk.
pub fn Game.new(seed: Int = 1, letters: Size = letter_count) -> Game {
  Game { railway: Railway(seed, letters: letters), plan: Plan() }
}

// The first routes, at 10:32.
pub fn Game.opened() -> Game {
  var game = Game()
  game.run_until(opening_time)
  game
}

pub fn Game.run_for(edit self, ticks: Int) {
  for _ in 0..ticks { @railway.tick() }
}

// Runs until it's next this many ticks after dusk.
pub fn Game.run_until(edit self, time: Int) {
  while @railway.time != time { @railway.tick() }
}

pub fn Game.adopt(edit self, take plan: Plan) {
  @plan = plan
  @railway.adopt(@plan)
}

pub fn Game.change(edit self, express: Express, change: Change) {
  @plan.change(express, change)
  @railway.adopt(@plan)
}

pub fn Game.staff(edit self, express: Express, clerks: Clerks) {
  @plan.staff(express, clerks)
  @railway.adopt(@plan)
}

// The towns at the ends of a train's leg, and how many ticks along it the train is.
pub fn whereabouts(game: Game, express: Express = :highlander) -> (Town, Town, Int) {
  train = game.railway.train(express)
  trip = trip_from(train.call - 1, game.railway.network.route(express))
  (trip[0].town, trip[1].town, train.elapsed)
}

// The first night on the first routes, when the Highlander is a hundred ticks along this leg.
pub fn running_between(from: Town, to: Town) -> Game {
  var game = Game()
  while whereabouts(game) != (from, to, 100) { game.railway.tick() }
  game
}
