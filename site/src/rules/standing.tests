// Compares the standings with a slow model, which is written from the rules' own words.
import random
import ./census { Census }
import ./mail { Envelope }
import ./plan { Plan }
import ./postmaster { bag_capacity }
import ./railway { Railway, day_ticks, letter_count, night_ticks }
import ./route { Express, Stop }
import ./testing/plain { nets_on, reachable_from }
import ./testing/probes { about_to_pass }
import ./testing/samples { busy_plan }
import ./train { Train }

type Model { is_left: List<Bool>, has_missed: List<Bool> }

// Call this before each of the railway's ticks. If any train is about to pass a stop, it tries the
// tick on a copy, a train at a time.
fn Model.foresee(edit self, railway: Railway) {
  network = railway.network
  if railway.trains.all(train => about_to_pass(train, network) is none) { return }

  var mail = copy railway.mail
  for train in railway.trains {
    stop = about_to_pass(train, network) else continue
    var (before, moved) = (copy mail, copy train)
    moved.tick(edit mail, network)
    expect moved.last_exchange?.missed == @pass(train, stop, before, mail, network)
  }
}

// Returns how many letters miss their drop.
fn Model.pass(
  edit self,
  train: Train,
  stop: Stop,
  before: Mail,
  after: Mail,
  network: Network,
) -> Int {
  // A train that unloads snatches no bag, and nothing misses its drop.
  is_unloading = train.has_order and stop.has_net
  is_full = not is_unloading and before.at(:hook(stop.town, train.express)).size == bag_capacity
  exits = network.exits(train.express, train.call + 1)
  var missed = 0
  for letter, Envelope { address, .. } in after.envelopes {
    place = after.place_of(letter)
    if place is :aboard(_, _) { @is_left[letter] = false } else { @has_missed[letter] = false }

    if is_full and place == :office(stop.town) and exits[Int(address)] is some(exit) {
      if exit.ticks <= (network.journey(stop.town, address)?.ticks else 0) {
        @is_left[letter] = true
      }
    }

    was_aboard = before.place_of(letter) is :aboard(express, _) and express == train.express
    is_unsorted = place is :aboard(_, spot) and spot is not :hole(_)
    is_late = is_unsorted and train.waybill.exit_for(address) == stop.town and not is_unloading
    is_past_home = place is :aboard(_, _) and stop.has_net and address == stop.town
    if was_aboard and (is_late or is_past_home) {
      (@has_missed[letter], missed) = (true, missed + 1)
    }
  }

  missed
}

fn Model.standings(self, railway: Railway) -> List<Standing> {
  routes = railway.network.routes
  reachable = Town.all.map(town => reachable_from(town, routes))
  List.filled_by(railway.mail.size(), letter => {
    starts: List<Town> = match railway.mail.place_of(letter) {
      :doormat(_) => return :delivered
      :office(town) | :hook(town, _) => [town]
      :aboard(express, _) => nets_on(routes[Int(express)])
    }

    address = railway.mail.address_of(letter)
    if not starts.any(town => reachable[Int(town)].has(address)) { return :no_way }
    if @is_left[letter] { return :left_behind }
    if @has_missed[letter] { :missed_drop } else { :on_its_way }
  })
}

// Each letter has the model's standing, and each of the census's figures counts the right letters.
fn Model.check(self, railway: Railway) {
  (mail, network, census) = (railway.mail, railway.network, Census.of(railway.mail))
  standings = @standings(railway)
  var held = Map<(Holder, Standing), Int>(), addressed = Map<(Town, Standing), Int>()
  for letter, standing in standings {
    expect Lot.of(mail, letter).standing(network) == standing
    held.get_or_insert((mail.place_of(letter).holder(), standing), 0) += 1
    addressed.get_or_insert((mail.address_of(letter), standing), 0) += 1
  }

  expect census.totals(network).counts.sum() == 100_000
  for standing in Standing.all {
    expect census.totals(network).of(standing) == standings.count(other => other == standing)
    for holder in Holder.all() {
      expect census.held_by(holder, standing, network) == (held.get((holder, standing)) else 0)
    }

    for town in Town.all {
      expect census.addressed_to(town, standing, network)
        == (addressed.get((town, standing)) else 0)
    }
  }
}

test "through redrawings, orders and dusk, every letter has the standing that a plain model gives it" {
  set_time_limit(5m)
  (seed, gives_orders) = (each(0..6), each(false, true))
  var railway = Railway(seed), rng = random.new(seed), has_seen = Set<Standing>()
  var model = Model {
    is_left: List.filled(letter_count, false),
    has_missed: List.filled(letter_count, false),
  }

  for _ in 0..6 {
    for _ in 0..(night_ticks + day_ticks) / 5 {
      if gives_orders and rng.below(300) == 0 { railway.set_order(Express.all[rng.below(6)], true) }
      model.foresee(railway)
      railway.tick()
    }

    model.check(railway)
    railway.adopt(if rng.below(4) == 0 { Plan() } else { busy_plan(rng.below(1000)) })
    model.check(railway)
    for standing in model.standings(railway) { has_seen.add(standing) }
  }

  expect has_seen.size == Standing.all.size
}
