// The whole railway, from dusk to morning and round again.
import random
import ./census { Census }
import ./country { Town }
import ./mail { Envelope, Letter, Mail }
import ./network { Network }
import ./place { Place }
import ./plan { Plan }
import ./route { Express, express_count }
import ./standing { Totals, count_having, lots_of }
import ./train { Train, has_only_order, has_rejoined, has_run_on, has_stayed_put }

pub const letter_count = 100_000

// The night runs from ten until six, and takes four minutes. The day is hurried through.
pub const night_ticks = 14_400
pub const day_ticks = 900

// `time` counts the ticks since dusk. `mornings` has the totals at six for each night that has
// ended, and `at_dawn` has the number that each town had by then, until the next dusk.
pub type Railway {
  pub readonly mail: Mail,
  pub readonly network: Network,
  pub readonly trains: List<Train>,
  pub readonly time: Int = 0,
  pub readonly mornings: List<Totals> = [],
  expected: List<Int>,
  at_dawn: List<Int>? = none,
}
  claim @trains.size == express_count and every at, train in @trains { Int(train.express) == at }
  // On every train the nearest stops have the holes, by the routes as they are now.
  claim every train in @trains { train.is_ready(@network) }
  claim 0 <= @time < night_ticks + day_ticks and (@at_dawn is none) == (@time < night_ticks)
  claim if @at_dawn is some(counts) { counts.size == Town.all.size }
  // Only the passing of time moves mail on or off a train, and only a plan changes the routes.
  claim every pub method except [tick] { has_stayed_put(old @mail, @mail) }
  claim every method except [adopt] { identical(@network, old @network) }

// Where each train is when the first night begins.
const first_calls = [5, 4, 3, 1, 0, 0]

pub fn Railway.new(seed: Int, letters: Size = letter_count) -> Railway {
  claim result.mail.size() == letters
  claim every train in result.trains { not train.has_order }

  plan = Plan()
  network = plan.network()
  var mail = write_letters(seed, letters)
  var trains = List<Train>()
  for at, express in Express.all {
    invariant trains.size == at
      and every done, train in trains { Int(train.express) == done and train.is_ready(network) }

    trains.push(
      Train(express, first_calls[Int(express)], plan.clerks_on(express), edit mail, network)
    )
  }

  Railway { expected: count_by_address(mail), mail, network, trains }
}

// Large towns send and receive the most, and people write more often to their neighbors.
fn write_letters(seed: Int, count: Size) -> Mail {
  claim result.size() == count

  pairs = Town.all.flat_map(sender => Town.all.map(address => Envelope { sender, address }))
  var running_totals = List<Int>(), total = 0
  for Envelope { sender, address, .. } in pairs {
    if sender != address {
      total += sender.size * address.size * 100_000 / (country.running_time(sender, address) + 400)
    }

    running_totals.push(total)
  }

  var mail = Mail(), rng = random.new(seed)
  for _ in 0..count {
    drawn = rng.below(total)
    mail.post(pairs[running_totals.partition_point(sum => sum <= drawn)])
  }

  mail
}

fn count_by_address(mail: Mail) -> List<Int> {
  var counts = List.filled(country.town_count, 0)
  for envelope in mail.envelopes { counts[Int(envelope.address)] += 1 }
  counts
}

// Where the trains may leave a letter after their next tick, by the routes that they're running.
pub spec fn Railway.may_carry(self, letter: Letter, to: Place) -> Bool {
  match @mail.place_of(letter) {
    :doormat(town) => to == :doormat(town)
    :office(town) => to.is_waiting_in(town)
    :hook(town, express) => @train(express).may_snatch(@train(express).passing(@network), town, to)
    :aboard(express, spot) => {
      train = @train(express)
      train.may_drop(train.passing(@network), spot, @mail.address_of(letter), to, @network)
    }
  }
}

pub fn Railway.tick(edit self) {
  spec is_dusk = old @time + 1 == night_ticks + day_ticks
  claim @time == if is_dusk { 0 } else { old @time + 1 }
  claim @mail.size() == old @mail.size()

  // A letter keeps its envelope, and only the trains move it, until the dusk after it's delivered.
  // Then it's answered.
  claim every letter, envelope in old @mail.envelopes {
    (to, now) = (@mail.place_of(letter), @mail.envelopes[letter])
    is_carried = now == envelope and (old self).may_carry(letter, to)
    is_answered = now == reply_to(envelope, @mornings.size)
      and to == :office(envelope.address)
      and (old self).may_carry(letter, :doormat(envelope.address))
    if is_dusk { is_answered or (is_carried and to is not :doormat(_)) } else { is_carried }
  }

  claim every at, train in @trains { has_run_on((old @trains)[at], train, @network) }

  // Each train's list of missed drops is right. The counts and the letters' stories go by that.
  claim every at, train in @trains {
    train.has_listed_misses((old @trains)[at].passing(@network), old @mail, @mail)
  }

  // No letter rides past a net at its own address unmarked. That's the harm which the lists are
  // there to prevent, so it's said without them, and holds even if `has_listed_misses` has a slip.
  claim every letter, envelope in old @mail.envelopes {
    if (old @mail).place_of(letter) is :aboard(express, _)
        and (old self).train(express).passing(@network) is some(stop)
        and stop.has_net
        and stop.town == envelope.address
        and @mail.place_of(letter).is_aboard(express) {
      @mail.delays[letter]
    }
  }

  // What's counted is what's on the doormats, and the count at six o'clock stands until dusk.
  claim every town: Town {
    @arrived(town)
      == if @time > night_ticks { (old self).arrived(town) } else { @mail.at(:doormat(town)).size }
  }

  claim @mornings
    == if @time == night_ticks {
      old @mornings + [Census.of(@mail).totals(@network)]
    } else {
      old @mornings
    }

  claim if @time == night_ticks {
    @mornings.last()?.of(:delivered) == Town.all.map(town => @mail.at(:doormat(town)).size).sum()
  }

  @run_trains()
  @time += 1
  if @time == night_ticks {
    proof census.totals_are_exact(@mail, @network)
    proof standing.delivered_are_on_doormats(@mail, @network)
    @mornings.push(Census.of(@mail).totals(@network))
    @at_dawn = Town.all.map(town => @mail.at(:doormat(town)).size)
  } else if @time == night_ticks + day_ticks {
    answer_all(edit @mail, @mornings.size)
    @mail.begin_night(@mornings.size)
    (@time, @at_dawn, @expected) = (0, none, count_by_address(@mail))
  }
}

fn Railway.run_trains(edit self) {
  claim identical(self, Railway { ..old self, mail: @mail, trains: @trains })
  claim @mail.envelopes == old @mail.envelopes
  claim every letter in 0..@mail.size() { (old self).may_carry(letter, @mail.place_of(letter)) }
  claim every at, train in @trains { has_run_on((old @trains)[at], train, @network) }
  claim every at, train in @trains {
    train.has_listed_misses((old @trains)[at].passing(@network), old @mail, @mail)
  }

  for at, edit train in @trains {
    invariant identical(@network, old @network) and @trains.size == express_count

    // The trains take their turns in order.
    invariant every done in 0..at {
      @trains[done].is_ready(@network) and has_run_on((old @trains)[done], @trains[done], @network)
    }

    invariant every done in 0..at {
      @trains[done].has_listed_misses((old @trains)[done].passing(@network), old @mail, @mail)
    }

    invariant every letter in 0..@mail.size() {
      if (old @mail).place_of(letter) is :aboard(express, _) and Int(express) >= at {
        @mail.delays[letter] == (old @mail).delays[letter]
      }
    }

    // A letter waits for its own train's turn, and no later train moves it out of the town or
    // carriage.
    invariant @mail.envelopes == old @mail.envelopes and every letter in 0..@mail.size() {
      (from, to) = ((old @mail).place_of(letter), @mail.place_of(letter))
      if awaits_turn(from, at) {
        to == from
      } else {
        (old self).may_carry(letter, to) and not awaits_turn(to, at)
      }
    }

    train.tick(edit @mail, @network)
  }
}

// The place belongs to a train that comes after the first `done` of them.
spec fn awaits_turn(place: Place, done: Int) -> Bool {
  place is :hook(_, express) | :aboard(express, _) and Int(express) >= done
}

spec fn reply_to(envelope: Envelope, postmark: Size) -> Envelope {
  Envelope { sender: envelope.address, address: envelope.sender, postmark }
}

// Nothing has changed, except that some delivered letters have become replies in the same towns.
// The first `done` towns have none left to answer.
spec fn has_answered(before: Mail, after: Mail, postmark: Size, done: Int) -> Bool {
  after.size() == before.size() and every letter, envelope in before.envelopes {
    (from, to) = (before.place_of(letter), after.place_of(letter))
    if to == from {
      after.envelopes[letter] == envelope and if from is :doormat(town) { Int(town) >= done }
    } else {
      from is :doormat(town)
        and to == :office(town)
        and after.envelopes[letter] == reply_to(envelope, postmark)
    }
  }
}

// Everyone who got a letter answers it. The letters that are still on their way carry on.
fn answer_all(edit mail: Mail, postmark: Size) {
  claim has_answered(old mail, mail, postmark, Town.all.size) and mail.delays == old mail.delays

  for done, town in Town.all {
    while mail.at(:doormat(town)).last() is some(letter) {
      invariant has_answered(old mail, mail, postmark, done)

      mail.answer(letter, town, postmark)
    }
  }
}

// Brings the railway into line with a plan, while its trains run.
pub fn Railway.adopt(edit self, plan: Plan) {
  // The clock and the mornings' counts are as they were.
  claim (@time, @mornings, @at_dawn, @expected)
    == (old @time, old @mornings, old @at_dawn, old @expected)
  claim @network.routes == plan.routes
  claim every train in @trains { train.clerks == plan.clerks_on(train.express) }
  claim @mail.envelopes == old @mail.envelopes

  // A train keeps its order if it still has a net, and no change gives it one.
  claim every at, train in @trains {
    train.has_order == ((old @trains)[at].has_order and plan.route(train.express).serves_any())
  }

  // No letter changes hands or loses its delay, so a promise that was made of these routes is kept.
  claim lots_of(@mail) == lots_of(old @mail)
  claim every proposed: Network {
    if proposed.routes == plan.routes
        and Census.of(old @mail).promise(old @network, proposed) is some(promised) {
      count_having(:no_way, lots_of(@mail), @network)
        == count_having(:no_way, lots_of(old @mail), old @network) - promised
    }
  } by {
    if proposed.routes == plan.routes {
      census.promise_is_exact(old @mail, old @network, proposed, @network)
    }
  }

  // The page adopts its plan on every frame, so the same routes must disturb nothing.
  spec is_redrawn = plan.routes != old @network.routes
  claim is_redrawn or identical(@mail, old @mail)
  claim every at, train in @trains {
    (was, express) = ((old @trains)[at], train.express)
    if is_redrawn {
      has_rejoined(was, train, (old @network).route(express), plan.route(express))
    } else {
      (train.call, train.elapsed, train.rack) == (was.call, was.elapsed, was.rack)
    }
  }

  for edit train in @trains { train.clerks = plan.clerks_on(train.express) }
  if plan.routes == @network.routes { return }

  // A new route can make or break a connection anywhere, so every train has to think again.
  before = replace(edit @network, plan.network())
  for edit train in @trains {
    train.replan(before.route(train.express), edit @mail, @network)
  }
}

// Gives or withdraws a train's order to unload at its next net.
pub fn Railway.set_order(edit self, express: Express, is_given: Bool) {
  claim identical(self, Railway { ..old self, trains: @trains })
  claim every at, train in @trains {
    was = (old @trains)[at]
    is_taken = is_given and @network.route(express).serves_any()
    has_only_order(was, train, if train.express == express { is_taken } else { was.has_order })
  }

  @trains[Int(express)].set_order(is_given)
}

pub fn Railway.is_night(self) -> Bool { @time < night_ticks }

pub fn Railway.train(self, express: Express) -> read Train { @trains[Int(express)] }

// How many of tonight's letters are addressed to the town.
pub fn Railway.expected_at(self, town: Town) -> Int { @expected[Int(town)] }

// How many of those have come. One that comes after six o'clock is too late to count.
pub fn Railway.arrived(self, town: Town) -> Int {
  claim never panics

  if @at_dawn is some(counts) { counts[Int(town)] } else { @mail.at(:doormat(town)).size }
}
