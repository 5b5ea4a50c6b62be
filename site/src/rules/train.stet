// An express on its route, which exchanges mail at each stop without slowing down.
import ./country { Town, running_time }
import ./mail { Letter, Mail }
import ./network { Network }
import ./place { Hole, Place, Spot, hole_count }
import ./rack {
  Rack, has_first_stops, has_near_stop, has_nearest_nets, has_next_net, has_next_stop,
  has_no_repeats,
}
import ./route { Express, Route, Stop }
import ./sorting { Waybill, has_only_sorted }

pub const bag_capacity = 1600
const letters_per_clerk = 2

// It takes the clerks this many ticks to clear the net after a stop.
const clearing_ticks = 30

pub type Clerks = Int where 1 <= it <= 4

// What happened at a stop. `missed` counts the letters that weren't sorted in time, and rode on.
// `left_behind` counts those that a full bag had no room for. If the train unloaded, `kept` counts
// those that had no connection there.
pub data Exchange {
  stop: Stop,
  snatched: Int = 0,
  dropped: Int = 0,
  missed: Int = 0,
  left_behind: Int = 0,
  has_unloaded: Bool = false,
  kept: Int = 0,
}

// The train is `elapsed` ticks along the leg that ends at `call`. `just_sorted` has the letters
// that were sorted in the last tick, and `just_missed` those that missed their drop. `has_order`
// says that it's to unload at its next net.
pub type Train {
  pub readonly express: Express,
  pub readonly call: Int,
  pub readonly elapsed: Int = 0,
  pub readonly rack: Rack,
  pub readonly waybill: Waybill,
  pub readonly just_sorted: List<Letter> = [],
  pub readonly just_missed: List<Letter> = [],
  pub readonly last_exchange: Exchange? = none,
  pub readonly has_order: Bool = false,
  pub clerks: Clerks,
  is_caught_up: Bool = false,
}

// The clerks' list is the line ahead of the train, and the nearest stops on it have the holes. They
// know of an exit for every address that the train's nets lead to. It has no order without a net.
pub spec fn Train.is_ready(self, network: Network) -> Bool {
  route = network.route(@express)
  route.is_line_ahead(@call, @waybill.ahead)
    and has_nearest_nets(@rack, route, @call)
    and network.are_exits(@express, @waybill.exits)
    and if @has_order { route.serves_any() }
}

// The stop that the train passes in its next tick, if that brings it to the end of its leg.
pub spec fn Train.passing(self, network: Network) -> Stop? {
  route = network.route(@express)
  (some(from), some(to)) = (route.passed_at(@call - 1), route.passed_at(@call)) else return none
  if @elapsed + 1 >= running_time(from.town, to.town) { to } else { none }
}

// The hole is labeled for this stop, which has a net.
pub spec fn Train.is_emptied(self, hole: Hole, passing: Stop?) -> Bool {
  passing is some(stop) and stop.has_net and @rack.labels[hole] == stop.town
}

// The train has an order, and this stop has a net.
pub spec fn Train.unloads_at(self, passing: Stop?) -> Bool {
  @has_order and passing is some(stop) and stop.has_net
}

// What a tick does to a train. The hole of a net that it passes goes to the next stop that lacks
// one, and the other holes keep their labels. An order stands until that net, and is spent there.
pub spec fn has_run_on(before: Train, after: Train, network: Network) -> Bool {
  (route, passing) = (network.route(before.express), before.passing(network))
  (after.express, after.clerks) == (before.express, before.clerks)
    and after.call == before.call + Int(passing is not none)
    and after.elapsed
      == (if passing is none { before.elapsed + Int(route.is_running()) } else { 0 })
    and after.has_order == (before.has_order and not before.unloads_at(passing))
    and (passing is none or after.last_exchange?.has_unloaded == before.unloads_at(passing))
    and after.just_missed.size
      == (if passing is none { 0 } else { after.last_exchange?.missed else 0 })
    and every hole in 0..hole_count {
      if before.is_emptied(hole, passing) {
        has_next_net(after.rack, hole, route, after.call)
      } else {
        after.rack.labels[hole] == before.rack.labels[hole]
      }
    }
}

// Where a letter on this train's hook in a town is after a tick. It's snatched if the train passes
// that hook, and not otherwise. If the train unloads there, it's taken down and stays in the town.
pub spec fn Train.may_snatch(self, passing: Stop?, town: Town, to: Place) -> Bool {
  if @unloads_at(passing) and passing?.town == town {
    return to.is_waiting_in(town) and to != :hook(town, @express)
  }

  is_snatched = passing is some(stop) and stop.town == town and stop.has_hook
  to == if is_snatched { Place.aboard(@express, :bags) } else { :hook(town, @express) }
}

// Where a letter in this carriage may be after a tick. It can only leave into a net that the train
// passes, at its address or an onward connection. It has to if it's in that town's hole, or if the
// train unloads there.
pub spec fn Train.may_drop(
  self,
  passing: Stop?,
  spot: Spot,
  address: Town,
  to: Place,
  network: Network,
) -> Bool {
  stop = passing else return to.is_aboard(@express)
  can_leave = stop.has_net and network.connects(@express, stop.town, address)
  is_sorted = spot is :hole(hole) and @rack.labels[hole] == stop.town
  must_leave = can_leave and (is_sorted or @unloads_at(stop))
  has_left = if stop.town == address {
    to == :doormat(address)
  } else {
    to.is_waiting_in(stop.town)
  }

  (can_leave and has_left) or (not must_leave and to.is_aboard(@express))
}

// All that this train may do to the mail in a tick. It leaves other trains' hooks alone.
pub spec fn Train.may_exchange(
  self,
  passing: Stop?,
  before: Mail,
  after: Mail,
  network: Network,
) -> Bool {
  after.envelopes == before.envelopes and every letter in 0..before.size() {
    (from, to) = (before.place_of(letter), after.place_of(letter))
    (if to != from and to is :hook(_, hung_for) { hung_for == @express }) and match from {
      :office(town) => to.is_waiting_in(town)
      :hook(town, express) if express == @express => @may_snatch(passing, town, to)
      :aboard(express, spot) if express == @express =>
        @may_drop(passing, spot, before.address_of(letter), to, network)
      :aboard(_, _) => to == from and after.delays[letter] == before.delays[letter]
      else => to == from
    }
  }
}

// The letters that the train lists as having just missed their drop are still aboard, and take in
// any that it has carried past their own net. They're marked, and no other letter aboard is newly
// so.
pub spec fn Train.has_listed_misses(self, passed: Stop?, before: Mail, after: Mail) -> Bool {
  (every letter in @just_missed {
    letter < before.size()
      and before.place_of(letter).is_aboard(@express)
      and after.place_of(letter).is_aboard(@express)
  })
    and every letter in 0..before.size() {
      if before.place_of(letter).is_aboard(@express)
          and after.place_of(letter).is_aboard(@express) {
        is_past_home =
          passed is some(stop) and stop.has_net and stop.town == before.address_of(letter)
        after.delays[letter] == (before.delays[letter] or @just_missed.has(letter))
          and if is_past_home { @just_missed.has(letter) }
      }
    }
}

// No letter has boarded a train, left one, gone to another town or been delivered, and no delay
// has begun or ended.
pub spec fn has_stayed_put(before: Mail, after: Mail) -> Bool {
  after.envelopes == before.envelopes
    and after.delays == before.delays
    and every letter in 0..before.size() {
      to = after.place_of(letter)
      match before.place_of(letter) {
        :office(town) | :hook(town, _) => to.is_waiting_in(town)
        :aboard(express, _) => to.is_aboard(express)
        :doormat(town) => to == :doormat(town)
      }
    }
}

// No letter has been delayed, and a delay has ended only for a letter that has changed hands.
spec fn has_delayed_none(before: Mail, after: Mail) -> Bool {
  after.size() == before.size() and every letter in 0..before.size() {
    after.delays[letter]
      == (before.delays[letter]
        and after.place_of(letter).holder() == before.place_of(letter).holder())
  }
}

// A letter that has stayed aboard a train has the delay that it had.
spec fn has_kept_delays_aboard(before: Mail, after: Mail) -> Bool {
  after.size() == before.size() and every letter in 0..before.size() {
    if before.place_of(letter) is :aboard(_, _) and after.place_of(letter) is :aboard(_, _) {
      after.delays[letter] == before.delays[letter]
    }
  }
}

// Letters have only gone from this stop's post office to the train's hook there.
spec fn has_only_hung(before: Mail, after: Mail, express: Express, stop: Stop?) -> Bool {
  after.envelopes == before.envelopes
    and after.delays == before.delays
    and every letter in 0..before.size() {
      (from, to) = (before.place_of(letter), after.place_of(letter))
      to == from or (from is :office(town) and stop?.town == town and to == :hook(town, express))
    }
}

pub fn Train.new(
  express: Express,
  call: Int,
  clerks: Clerks,
  edit mail: Mail,
  network: Network,
) -> Train {
  claim result.is_ready(network) and (result.express, result.clerks) == (express, clerks)
  claim not result.has_order

  var train = Train {
    express,
    call,
    clerks,
    rack: Rack(),
    waybill: Waybill.from(call, express, network),
  }

  train.relabel(edit mail)
  proof rack.first_stops_are_nearest(train.rack, train.waybill.ahead, network.route(express), call)
  train.hang_next_bag(edit mail, network)
  train
}

// The town of the next net that the train will pass. It's none in the shed, or with no nets.
pub fn Train.next_net(self) -> Town? { @waybill.ahead.first() }

// The net that's named is the one where an order would be carried out, since none comes sooner.
pub proof fn next_net_comes_first(train: Train, network: Network) {
  require train.is_ready(network)

  spec route = network.route(train.express)
  claim (train.next_net() is not none) == route.serves_any()
  claim if train.next_net() is some(town) {
    route.has_net_at(route.next_net(train.call, town), town)
      and every sooner in train.call..route.next_net(train.call, town) {
        every other: Town { not route.has_net_at(sooner, other) }
      }
  }

  if train.next_net() is some(town) {
    prove every other: Town {
      if route.serves(other) {
        route.next_net(train.call, town) <= route.next_net(train.call, other)
      }
    }

    prove every sooner in train.call..route.next_net(train.call, town) {
      every other: Town { not route.has_net_at(sooner, other) }
    } by {
      if route.has_net_at(sooner, other) { prove route.serves(other) }
    }
  }
}

// The train has this order, and nothing else about it has changed.
pub spec fn has_only_order(before: Train, after: Train, has_order: Bool) -> Bool {
  identical(after, Train { ..before, has_order })
}

// Gives or withdraws the order to unload. A train with no net to unload at can't have one.
pub fn Train.set_order(edit self, is_given: Bool) {
  claim has_only_order(old self, self, is_given and @next_net() is not none)

  @has_order = is_given and @next_net() is not none
}

pub fn Train.tick(edit self, edit mail: Mail, network: Network) {
  proved require @is_ready(network)
  claim @is_ready(network)
  claim has_run_on(old self, self, network)
  claim (old self).may_exchange((old self).passing(network), old mail, mail, network)
  claim @has_listed_misses((old self).passing(network), old mail, mail)

  @just_sorted.clear()
  @just_missed.clear()
  route = network.route(@express)
  if not route.is_running() { return }

  @sort(edit mail)
  @elapsed += 1
  if @elapsed >= route.leg_time(@call) { @pass(route.stop_at(@call), edit mail, network) }
}

fn Train.sort(edit self, edit mail: Mail) {
  claim identical(self, Train {
    ..old self,
    just_sorted: @just_sorted,
    is_caught_up: @is_caught_up,
  })

  claim has_only_sorted(old mail, mail, @express)

  is_table_clear = mail.at(:aboard(@express, :pile)).is_empty()
  if is_table_clear and not @is_caught_up and @elapsed >= clearing_ticks {
    @is_caught_up = not sorting.refill_pile(edit mail, @express, @waybill)
  }

  if @elapsed == clearing_ticks { sorting.fetch_overdue(edit mail, @express, @waybill) }
  for _ in 0..@clerks * letters_per_clerk {
    @just_sorted.push(sorting.sort_one(edit mail, @express, @waybill, @rack) else return)
  }
}

fn Train.pass(edit self, stop: Stop, edit mail: Mail, network: Network) {
  proved require @is_ready(network) and network.route(@express).passed_at(@call) == stop
  claim @is_ready(network)
  claim (@express, @clerks, @call, @elapsed) == (old @express, old @clerks, old @call + 1, 0)
  claim (old self).may_exchange(stop, old mail, mail, network)
  claim @has_listed_misses(stop, old mail, mail) and @last_exchange?.missed == @just_missed.size

  spec is_unloading = (old self).unloads_at(stop)
  claim @has_order == (old @has_order and not is_unloading)
  claim @last_exchange?.has_unloaded == is_unloading
  claim if is_unloading { has_delayed_none(old mail, mail) }

  // A train is never emptied unasked. All but the stop's own hole is left just as it was.
  claim is_unloading or every letter in 0..mail.size() {
    from = (old mail).place_of(letter)
    if from is :aboard(_, spot)
        and not (spot is :hole(hole) and (old self).is_emptied(hole, stop)) {
      mail.place_of(letter) == from
    }
  }

  claim every hole in 0..hole_count {
    if (old self).is_emptied(hole, stop) {
      has_next_net(@rack, hole, network.route(@express), @call)
    }
  }

  // The stop's hole goes to the next stop that lacks one, and the other holes keep their labels.
  claim every hole in 0..hole_count {
    if stop.has_net and (old @rack).labels[hole] == stop.town {
      has_next_stop(@rack, hole, @waybill.ahead)
    } else {
      @rack.labels[hole] == (old @rack).labels[hole]
    }
  }

  freed = if stop.has_net { @rack.hole_for(stop.town) } else { none }
  @just_missed = if stop.has_net and not @has_order {
    sorting.missing_drop(mail, @express, stop.town, @waybill, @rack)
  } else {
    []
  }

  mail.delay(@just_missed)

  // The town's own letters leave if they're in its hole, or if the train unloads.
  proof network.home_connects(@express, stop.town)
  exchange = if @has_order and stop.has_net {
    @unload(stop, freed, edit mail, network)
  } else {
    @swap_bags(stop, freed, edit mail, network)
  }

  if exchange.has_unloaded { @has_order = false }
  (@call, @elapsed, @last_exchange, @is_caught_up) = (@call + 1, 0, exchange, false)
  @waybill = Waybill.from(@call, @express, network)
  spec before = @rack
  if freed is some(hole) { @rack.free(hole, @waybill.ahead) }
  proof rack.nearest_stay_nearest(
    before,
    @rack,
    @waybill.ahead,
    network.route(@express),
    @call - 1,
    freed,
  )

  // The next bag is hung in another town, so a letter that was taken down here stays down.
  proof network.legs_join_two_towns(@express, @call - 1)
  @hang_next_bag(edit mail, network)
}

// The usual work at a stop. `freed` is the stop's own hole, if it has a net.
fn Train.swap_bags(self, stop: Stop, freed: Hole?, edit mail: Mail, network: Network) -> Exchange {
  claim not result.has_unloaded and result.missed == @just_missed.size
  claim mail.envelopes == old mail.envelopes and every letter in 0..mail.size() {
    from = (old mail).place_of(letter)
    mail.place_of(letter)
      == if freed is some(hole) and from == :aboard(@express, :hole(hole)) {
        after_drop(@express, stop.town, mail.address_of(letter), network)
      } else if stop.has_hook and from == :hook(stop.town, @express) {
        :aboard(@express, :bags)
      } else {
        from
      }
  }

  claim has_kept_delays_aboard(old mail, mail)

  var exchange = Exchange { stop, missed: @just_missed.size }
  if freed is some(hole) {
    exchange.dropped = drop_bag(edit mail, @express, hole, stop.town, network)
  }

  if stop.has_hook {
    exchange.snatched = mail.at(:hook(stop.town, @express)).size
    mail.hand_over_all(:hook(stop.town, @express), :aboard(@express, :bags))
  }

  if exchange.snatched == bag_capacity {
    left = mail.chosen_at(:office(stop.town), @wanted_from(stop.town, network))
    mail.delay(left)
    exchange.left_behind = left.size
  }

  exchange
}

// Puts off the train's mail, sorted or not, and takes none on. Even an order can't drop a letter
// where it has neither its address nor an onward connection, so those ride on.
fn Train.unload(self, stop: Stop, freed: Hole?, edit mail: Mail, network: Network) -> Exchange {
  claim result.has_unloaded and result.missed == 0 and has_delayed_none(old mail, mail)
  claim mail.envelopes == old mail.envelopes and every letter in 0..mail.size() {
    (from, address) = ((old mail).place_of(letter), mail.address_of(letter))
    is_emptied = freed is some(hole) and from == :aboard(@express, :hole(hole))
    is_put_off = from.is_aboard(@express) and network.connects(@express, stop.town, address)
    mail.place_of(letter)
      == if is_emptied or is_put_off {
        after_drop(@express, stop.town, address, network)
      } else if from == :hook(stop.town, @express) {
        :office(stop.town)
      } else {
        from
      }
  }

  var dropped = 0, kept = 0
  for letter in 0..mail.size() {
    invariant mail.envelopes == old mail.envelopes and has_delayed_none(old mail, mail)
    invariant every other in 0..mail.size() {
      (from, address) = ((old mail).place_of(other), mail.address_of(other))
      is_put_off = other < letter
        and from.is_aboard(@express)
        and network.connects(@express, stop.town, address)
      mail.place_of(other)
        == if is_put_off { after_drop(@express, stop.town, address, network) } else { from }
    }

    if mail.place_of(letter).holder() != :train(@express) { continue }
    if network.connection(@express, stop.town, mail.address_of(letter)) is none {
      kept += 1
    } else {
      mail.drop(letter, stop.town, network)
      dropped += 1
    }
  }

  // The stop's hole is about to get another label.
  if freed is some(hole) {
    mail.hand_over_all(:aboard(@express, :hole(hole)), :aboard(@express, :pile))
  }

  mail.hand_over_all(:hook(stop.town, @express), :office(stop.town))
  Exchange { stop, has_unloaded: true, dropped, kept }
}

// Empties a hole into the town's net, and returns how many letters went. The routes may have
// changed since a letter was sorted, so any whose connection has gone goes back on the pile.
fn drop_bag(edit mail: Mail, express: Express, hole: Hole, town: Town, network: Network) -> Int {
  claim mail.at(:aboard(express, :hole(hole))).is_empty() and has_delayed_none(old mail, mail)
  claim mail.envelopes == old mail.envelopes and every letter in 0..mail.size() {
    from = (old mail).place_of(letter)
    mail.place_of(letter)
      == if from == :aboard(express, :hole(hole)) {
        after_drop(express, town, mail.address_of(letter), network)
      } else {
        from
      }
  }

  var dropped = 0
  while mail.at(:aboard(express, :hole(hole))).last() is some(letter) {
    invariant mail.envelopes == old mail.envelopes and every other in 0..mail.size() {
      (from, to) = ((old mail).place_of(other), mail.place_of(other))
      to == from
        or (from == :aboard(express, :hole(hole))
          and to == after_drop(express, town, mail.address_of(other), network))
    }

    if network.connection(express, town, mail.address_of(letter)) is none {
      mail.hand_over(letter, :aboard(express, :pile))
    } else {
      mail.drop(letter, town, network)
      dropped += 1
    }
  }

  dropped
}

// Where a letter goes when its hole is emptied at a town.
spec fn after_drop(express: Express, town: Town, address: Town, network: Network) -> Place {
  if not network.connects(express, town, address) { return :aboard(express, :pile) }
  if town == address { :doormat(town) } else { :office(town) }
}

// For each address, whether the postmaster at the train's next stop bags it for this train. He does
// if the train is as good as any.
fn Train.wanted_from(self, town: Town, network: Network) -> List<Bool> {
  exits = network.exits(@express, @call + 1)
  Town.all.map(address => {
    exit = exits[Int(address)] else return false
    best = network.journey(town, address) else return false
    exit.ticks <= best.ticks
  })
}

// The oldest letters go first, or each night's replies would bury those that a full bag had left
// behind.
fn Train.hang_next_bag(self, edit mail: Mail, network: Network) {
  claim has_only_hung(old mail, mail, @express, network.route(@express).passed_at(@call))

  route = network.route(@express)
  if not route.is_running() or not route.stop_at(@call).has_hook { return }

  town = route.stop_at(@call).town
  is_wanted = @wanted_from(town, network)
  queue = mail.oldest_first(:office(town))
  for letter in queue {
    if mail.at(:hook(town, @express)).size >= bag_capacity { return }
    if is_wanted[Int(mail.address_of(letter))] { mail.hand_over(letter, :hook(town, @express)) }
  }
}

// What a redrawing does to a train. Call 1 is reached by the leg that leaves the first stop.
pub spec fn has_rejoined(before: Train, after: Train, old_route: Route, route: Route) -> Bool {
  leg = old_route.leg_to(before.call)
  if leg is not none and any call in 0..route.call_count() { route.leg_to(call) == leg } {
    route.leg_to(after.call) == leg and after.elapsed == before.elapsed
  } else if leg is some(lost) and route.is_running() {
    route.is_most_similar(after.call, lost) and after.elapsed == 0
  } else {
    after.call == 1 and after.elapsed == 0
  }
}

// Takes in a change to the network. The train keeps its place if its leg is still on the route, and
// otherwise starts on the most similar one. From the shed, it starts at its first stop. Its mail
// always stays aboard, even if it's sent to the shed. It keeps its order while it has a net.
pub fn Train.replan(edit self, before: Route, edit mail: Mail, network: Network) {
  claim @is_ready(network) and (@express, @clerks) == (old @express, old @clerks)
  claim has_rejoined(old self, self, before, network.route(@express))
  claim @has_order == (old @has_order and network.route(@express).serves_any())
  claim has_stayed_put(old mail, mail)

  route = network.route(@express)
  var same_leg: Int? = none, restart = 1
  if before.is_running() {
    (from, to) = (before.stop_at(@call - 1).town, before.stop_at(@call).town)
    mail.hand_over_all(:hook(to, @express), :office(to))
    same_leg = route.call_between(from, to)
    if route.is_running() { restart = route.most_similar_call(from, to) }
  }

  if same_leg is none { (@elapsed, @last_exchange) = (0, none) }
  (@call, @is_caught_up) = (same_leg else restart, false)
  @waybill = Waybill.from(@call, @express, network)
  prove if @next_net() is some(town) { route.serves(town) }
  @set_order(@has_order)
  @relabel(edit mail)
  proof rack.first_stops_are_nearest(@rack, @waybill.ahead, route, @call)
  @hang_next_bag(edit mail, network)
}

// Frees each hole that isn't labeled for one of the nearest stops, and tips it onto the pile.
fn Train.relabel(edit self, edit mail: Mail) {
  proved require has_no_repeats(@waybill.ahead)
  claim identical(self, Train { ..old self, rack: @rack })
  claim has_first_stops(@rack, @waybill.ahead)
  claim has_stayed_put(old mail, mail)

  nearest = @waybill.ahead[..min(hole_count, @waybill.ahead.size)]
  for hole in 0..hole_count {
    invariant every done in 0..hole { has_near_stop(@rack, done, @waybill.ahead) }

    if @rack.labels[hole] is some(town) and nearest.has(town) { continue }
    mail.hand_over_all(:aboard(@express, :hole(hole)), :aboard(@express, :pile))
    @rack.free(hole, @waybill.ahead)
  }
}
