// The whole railway, from dusk to morning and round again.
import random
import ./country { Town }
import ./mail { Envelope, Mail }
import ./network { Network }
import ./plan { Plan }
import ./route { Express, express_count }
import ./train { Train, has_run_on }

pub const letter_count = 100_000

// The night runs from ten until six, and takes four minutes. The day is hurried through.
pub const night_ticks = 14_400
pub const day_ticks = 900

// `time` counts the ticks since dusk. `mornings` has the number of letters that arrived on each
// night that has ended, and `at_dawn` has the latest of those by town, until the next dusk.
pub type Railway {
  pub readonly mail: Mail,
  pub readonly network: Network,
  pub readonly trains: List<Train>,
  pub readonly time: Int = 0,
  pub readonly mornings: List<Int> = [],
  expected: List<Int>,
  at_dawn: List<Int>? = none,
}
  claim @trains.size == express_count and every at, train in @trains { Int(train.express) == at }
  // On every train the nearest stops have the holes, by the routes as they are now.
  claim every train in @trains { train.is_ready(@network) }

// Where each train is when the first night begins.
const first_calls = [5, 4, 3, 1, 0, 0]

pub fn Railway.new(seed: Int, letters: Size = letter_count) -> Railway {
  claim result.mail.size() == letters

  plan = Plan()
  network = plan.network()
  var mail = write_letters(seed, letters)
  var trains = List<Train>()
  for at, express in Express.all {
    invariant trains.size == at
      and every done, train in trains { Int(train.express) == done and train.is_ready(network) }

    trains.push(
      Train(express, first_calls[Int(express)], plan.clerks_on(express), edit mail, network)
    )
  }

  Railway { expected: count_by_address(mail), mail, network, trains }
}

// Large towns send and receive the most, and people write more often to their neighbors.
fn write_letters(seed: Int, count: Size) -> Mail {
  claim result.size() == count

  pairs = Town.all.flat_map(sender => Town.all.map(address => Envelope { sender, address }))
  var running_totals = List<Int>(), total = 0
  for Envelope { sender, address } in pairs {
    if sender != address {
      total += sender.size * address.size * 100_000 / (country.running_time(sender, address) + 400)
    }

    running_totals.push(total)
  }

  var mail = Mail(), rng = random.new(seed)
  for _ in 0..count {
    drawn = rng.below(total)
    mail.post(pairs[running_totals.partition_point(sum => sum <= drawn)])
  }

  mail
}

fn count_by_address(mail: Mail) -> List<Int> {
  var counts = List.filled(country.town_count, 0)
  for envelope in mail.envelopes { counts[Int(envelope.address)] += 1 }
  counts
}

pub fn Railway.tick(edit self) {
  claim @mail.size() == old @mail.size()
  claim identical(@network, old @network)
  claim every at, train in @trains { has_run_on((old @trains)[at], train, @network) }

  @run_trains()
  @time += 1
  if @time == night_ticks {
    @at_dawn = Town.all.map(town => @arrived(town))
    @mornings.push(Town.all.sum(town => @arrived(town)))
  } else if @time == night_ticks + day_ticks {
    @begin_night()
  }
}

fn Railway.run_trains(edit self) {
  claim identical(self, Railway { ..old self, mail: @mail, trains: @trains })
  claim @mail.size() == old @mail.size()
  claim every at, train in @trains { has_run_on((old @trains)[at], train, @network) }

  for at, edit train in @trains {
    invariant identical(@network, old @network) and @trains.size == express_count
    invariant every done in 0..at {
      @trains[done].is_ready(@network) and has_run_on((old @trains)[done], @trains[done], @network)
    }

    invariant every later in at..express_count { identical(@trains[later], (old @trains)[later]) }

    train.tick(edit @mail, @network)
  }
}

// Everyone who got a letter answers it. The letters that are still on their way carry on.
fn Railway.begin_night(edit self) {
  claim identical((@network, @trains), old (@network, @trains))

  for town in Town.all {
    while @mail.at(:doormat(town)).last() is some(letter) { @mail.answer(letter, town) }
  }

  (@time, @at_dawn, @expected) = (0, none, count_by_address(@mail))
}

// Brings the railway into line with a plan, while its trains run.
pub fn Railway.adopt(edit self, plan: Plan) {
  claim @network.routes == plan.routes
  claim every train in @trains { train.clerks == plan.clerks_on(train.express) }
  claim @mail.envelopes == old @mail.envelopes

  for edit train in @trains { train.clerks = plan.clerks_on(train.express) }
  if plan.routes == @network.routes { return }

  // A new route can make or break a connection anywhere, so every train has to think again.
  before = replace(edit @network, plan.network())
  for edit train in @trains {
    train.replan(before.route(train.express), edit @mail, @network)
  }
}

pub fn Railway.is_night(self) -> Bool { @time < night_ticks }

pub fn Railway.train(self, express: Express) -> read Train { @trains[Int(express)] }

// How many of tonight's letters are addressed to the town.
pub fn Railway.expected_at(self, town: Town) -> Int { @expected[Int(town)] }

// How many of those have come. One that comes after six o'clock is too late to count.
pub fn Railway.arrived(self, town: Town) -> Int {
  if @at_dawn is some(counts) { counts[Int(town)] } else { @mail.at(:doormat(town)).size }
}
