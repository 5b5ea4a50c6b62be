// The figures that the page shows. They're copied out of the railway a few times a second, so that
// the views needn't watch a hundred thousand letters.
import ../cutaway/stage
import ../rules/census { Census }
import ../rules/country { Town }
import ../rules/mail { Mail }
import ../rules/place { Place, Spot }
import ../rules/railway { Railway, night_ticks }
import ../rules/route { Express }
import ../rules/standing { Totals }
import ../rules/train { Exchange, Train }

pub data Report {
  clock: Text = "",
  night: Int = 1,
  is_night: Bool = true,
  mornings: List<Totals> = [],
  census: Census = Census.of(Mail()),
  delivered: Int = 0,
  aboard: Int = 0,
  waiting: Int = 0,
  trains: List<TrainReport> = [],
  towns: List<TownReport> = [],
}

pub data TrainReport {
  key express: Express,
  aboard: Int,
  next_stop: Town?,
  next_net: Town?,
  has_order: Bool,
  last_exchange: Exchange?,
  pigeonholes: List<HoleReport>,
}

// `town` is none for a hole that's spare, or that holds a mixed bundle.
pub data HoleReport { spot: Spot, town: Town?, letters: Int }

// `waiting` counts the letters in the post office and in the bags on its hooks.
pub data TownReport { town: Town, arrived: Int, expected: Int, waiting: Int }

pub fn Report.of(railway: Railway) -> Report {
  trains = railway.trains.map(train => train_report(train, railway))
  towns = Town.all.map(town => town_report(town, railway))
  Report {
    clock: clock(railway.time),
    night: railway.mornings.size + Int(railway.is_night()),
    is_night: railway.is_night(),
    mornings: railway.mornings,
    census: Census.of(railway.mail),
    delivered: Town.all.sum(town => count(railway, :doormat(town))),
    aboard: trains.sum(train => train.aboard),
    waiting: towns.sum(town => town.waiting),
    trains,
    towns,
  }
}

fn count(railway: Railway, place: Place) -> Int { railway.mail.at(place).size }

fn train_report(train: Train, railway: Railway) -> TrainReport {
  route = railway.network.route(train.express)
  TrainReport {
    express: train.express,
    aboard: Spot.all().sum(spot => count(railway, :aboard(train.express, spot))),
    next_stop: if route.is_running() { route.stop_at(train.call).town } else { none },
    next_net: train.next_net(),
    has_order: train.has_order,
    last_exchange: train.last_exchange,
    pigeonholes: stage.pigeonholes.map(spot => HoleReport {
      spot,
      town: if spot is :hole(hole) { train.rack.labels[hole] } else { none },
      letters: count(railway, :aboard(train.express, spot)),
    }),
  }
}

fn town_report(town: Town, railway: Railway) -> TownReport {
  TownReport {
    town,
    arrived: railway.arrived(town),
    expected: railway.expected_at(town),
    waiting: count(railway, :office(town))
      + Express.all.sum(express => count(railway, :hook(town, express))),
  }
}

// The night runs from ten until six. The day goes by too quickly for a clock.
pub fn clock(time: Int) -> Text {
  if time > night_ticks { return "Morning" }
  minutes = (22 * 60 + time * 8 * 60 / night_ticks) % (24 * 60)
  half = if minutes < 12 * 60 { "am" } else { "pm" }
  "{(minutes / 60 + 11) % 12 + 1}:{(minutes % 60).zero_pad(2)} {half}"
}

expect clock(0) == "10:00 pm"
expect clock(night_ticks / 4 + 150) == "12:05 am"
expect clock(night_ticks) == "6:00 am"
expect clock(night_ticks + 1) == "Morning"
