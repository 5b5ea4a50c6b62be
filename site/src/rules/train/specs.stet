// What a train may do in a tick, for the claims on Train and Railway. None of this is ever run.
part of train

// The clerks' list is the line ahead of the train, and the nearest stops on it have the holes. They
// know of an exit for every address that the train's nets lead to. It has no order without a net.
pub spec fn Train.is_ready(self, network: Network) -> Bool {
  route = network.route(@express)
  route.is_line_ahead(@call, @waybill.ahead)
    and has_nearest_nets(@rack, route, @call)
    and network.are_exits(@express, @waybill.exits)
    and if @has_order { route.serves_any() }
}

// The stop that the train passes in its next tick, if that brings it to the end of its leg.
pub spec fn Train.passing(self, network: Network) -> Stop? {
  route = network.route(@express)
  (some(from), some(to)) = (route.passed_at(@call - 1), route.passed_at(@call)) else return none
  if @elapsed + 1 >= running_time(from.town, to.town) { to } else { none }
}

// The hole is labeled for this stop, which has a net.
pub spec fn Train.is_emptied(self, hole: Hole, passing: Stop?) -> Bool {
  passing is some(stop) and stop.has_net and @rack.labels[hole] == stop.town
}

// The train has an order, and this stop has a net.
pub spec fn Train.unloads_at(self, passing: Stop?) -> Bool {
  @has_order and passing is some(stop) and stop.has_net
}

// What a tick does to a train. The hole of a net that it passes goes to the next stop that lacks
// one, and the other holes keep their labels. An order stands until that net, and is spent there.
pub spec fn has_run_on(before: Train, after: Train, network: Network) -> Bool {
  (route, passing) = (network.route(before.express), before.passing(network))
  (after.express, after.clerks) == (before.express, before.clerks)
    and after.call == before.call + Int(passing is not none)
    and after.elapsed
      == (if passing is none { before.elapsed + Int(route.is_running()) } else { 0 })
    and after.has_order == (before.has_order and not before.unloads_at(passing))
    and (passing is none or after.last_exchange?.has_unloaded == before.unloads_at(passing))
    and after.just_missed.size
      == (if passing is none { 0 } else { after.last_exchange?.missed else 0 })
    and every hole in 0..hole_count {
      if before.is_emptied(hole, passing) {
        has_next_net(after.rack, hole, route, after.call)
      } else {
        after.rack.labels[hole] == before.rack.labels[hole]
      }
    }
}

// Where a letter on this train's hook in a town is after a tick. It's snatched if the train passes
// that hook, and not otherwise. If the train unloads there, it's taken down and stays in the town.
pub spec fn Train.may_snatch(self, passing: Stop?, town: Town, to: Place) -> Bool {
  if @unloads_at(passing) and passing?.town == town {
    return to.is_waiting_in(town) and to != :hook(town, @express)
  }

  is_snatched = passing is some(stop) and stop.town == town and stop.has_hook
  to == if is_snatched { Place.aboard(@express, :bags) } else { :hook(town, @express) }
}

// Where a letter in this carriage may be after a tick. It can only leave into a net that the train
// passes, at its address or an onward connection. It has to if it's in that town's hole, or if the
// train unloads there.
pub spec fn Train.may_drop(
  self,
  passing: Stop?,
  spot: Spot,
  address: Town,
  to: Place,
  network: Network,
) -> Bool {
  stop = passing else return to.is_aboard(@express)
  can_leave = stop.has_net and network.connects(@express, stop.town, address)
  is_sorted = spot is :hole(hole) and @rack.labels[hole] == stop.town
  must_leave = can_leave and (is_sorted or @unloads_at(stop))
  has_left = if stop.town == address {
    to == :doormat(address)
  } else {
    to.is_waiting_in(stop.town)
  }

  (can_leave and has_left) or (not must_leave and to.is_aboard(@express))
}

// All that this train may do to the mail in a tick. It leaves other trains' hooks alone.
pub spec fn Train.may_exchange(
  self,
  passing: Stop?,
  before: Mail,
  after: Mail,
  network: Network,
) -> Bool {
  after.envelopes == before.envelopes and every letter in 0..before.size() {
    (from, to) = (before.place_of(letter), after.place_of(letter))
    (if to != from and to is :hook(_, hung_for) { hung_for == @express }) and match from {
      :office(town) => to.is_waiting_in(town)
      :hook(town, express) if express == @express => @may_snatch(passing, town, to)
      :aboard(express, spot) if express == @express =>
        @may_drop(passing, spot, before.address_of(letter), to, network)
      :aboard(_, _) => to == from and after.delays[letter] == before.delays[letter]
      else => to == from
    }
  }
}

// The letters that the train lists as having just missed their drop are still aboard, and take in
// any that it has carried past their own net. They're marked, and no other letter aboard is newly
// so.
pub spec fn Train.has_listed_misses(self, passed: Stop?, before: Mail, after: Mail) -> Bool {
  (every letter in @just_missed {
    letter < before.size()
      and before.place_of(letter).is_aboard(@express)
      and after.place_of(letter).is_aboard(@express)
  })
    and every letter in 0..before.size() {
      if before.place_of(letter).is_aboard(@express)
          and after.place_of(letter).is_aboard(@express) {
        is_past_home =
          passed is some(stop) and stop.has_net and stop.town == before.address_of(letter)
        after.delays[letter] == (before.delays[letter] or @just_missed.has(letter))
          and if is_past_home { @just_missed.has(letter) }
      }
    }
}
