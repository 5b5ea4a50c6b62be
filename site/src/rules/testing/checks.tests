// What must be true of any railway, for the tests that put one through random changes.
import ../country { Town }
import ../place { Place, hole_count }
import ../postmaster { bag_capacity }
import ../railway { Railway }
import ../route { Route }
import ../sorting { Waybill }
import ./plain { letters_with_a_way, reachable_from, trip_from }

// Runs one tick. Each letter that boarded or left a train did so at the stop that the train passed,
// by a hook or a net there, and one that left can get home from that town by other trains.
pub fn tick_and_check_drops(edit railway: Railway) {
  before = copy railway.mail.places
  calls = railway.trains.map(train => train.call)
  railway.tick()
  passed = railway.trains.map(train => {
    call = calls[Int(train.express)]
    if train.call == call { return none }
    trip_from(call, railway.network.route(train.express)).first()
  })

  for letter, number in before {
    if number == railway.mail.places[letter] { continue }
    match (Place.numbered(number), railway.mail.place_of(letter)) {
      (:aboard(express, _), :aboard(same, _)) => expect same == express
      (:aboard(express, _), :office(town) | :doormat(town) | :hook(town, _)) => {
        expect passed[Int(express)] is some(stop) and stop.town == town and stop.has_net
        var others = copy railway.network.routes
        others[Int(express)] = Route {}
        expect reachable_from(town, others).has(railway.mail.address_of(letter))
      }
      (from, :aboard(express, _)) => expect passed[Int(express)] is some(stop)
        and stop.has_hook
        and from == :hook(stop.town, express)
      else => {}
    }
  }
}

// A bag hangs only on the hook that its train is coming to, so none can be left out all night.
pub fn check_hooks(railway: Railway) {
  for train in railway.trains {
    next = trip_from(train.call, railway.network.route(train.express)).first()
    for town in Town.all {
      is_next = next is some(stop) and stop.town == town and stop.has_hook
      expect railway.mail.at(:hook(town, train.express)).size
        <= if is_next { bag_capacity } else { 0 }
    }
  }
}

pub fn check_holes(railway: Railway) {
  for train in railway.trains {
    expect train.waybill == Waybill.from(train.call, train.express, railway.network)
    var nearest = Set<Town>()
    for stop in trip_from(train.call, railway.network.route(train.express)) {
      if stop.has_net and nearest.size < hole_count { nearest.add(stop.town) }
    }

    expect Set.of(train.rack.labels.filter_map(label => label)) == nearest
    for hole, label in train.rack.labels {
      expect label is not none or railway.mail.at(:aboard(train.express, :hole(hole))).is_empty()
    }
  }
}

// This is true only once the trains have run for long enough.
pub fn check_home_or_no_way(railway: Railway) { expect letters_with_a_way(railway).is_empty() }
