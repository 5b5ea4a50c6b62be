// The labels on a carriage's pigeonholes.
import ./country { Town }
import ./place { Hole, hole_count }
import ./route { Route }

// A hole has no label when every stop already has a hole. No stop ever has two.
pub type Rack { pub readonly labels: List<Town?> } where labels.size == hole_count
  claim every a, label in @labels {
    every b, other in @labels { a == b or label is none or label != other }
  }

pub fn Rack.new() -> Rack { Rack { labels: List.filled(hole_count, none) } }

pub fn Rack.hole_for(self, town: Town) -> Hole? {
  claim if result is some(hole) { @labels[hole] == town } else { not @labels.has(town) }

  @labels.find(town).map(hole => Hole(hole))
}

// The hole is labeled for the first town in `ahead` that none of the other holes is labeled for.
pub spec fn has_next_stop(rack: Rack, hole: Hole, ahead: [Town]) -> Bool {
  rack.labels[hole] == ahead.first_where(town => not has_other_hole(rack, hole, town))
}

spec fn has_other_hole(rack: Rack, hole: Hole, town: Town) -> Bool {
  any other, label in rack.labels { other != hole and label == town }
}

// The same rule, said of the line itself and not of a list, for a train that's coming up to `call`.
pub spec fn has_next_net(rack: Rack, hole: Hole, route: Route, call: Int) -> Bool {
  rack.labels[hole] is some(next) and route.serves(next) and every town: Town {
    if route.serves(town) and not rack.labels.has(town) {
      route.next_net(call, next) < route.next_net(call, town)
    }
  }
}

// The second way of saying it takes in the first, so a train needs to claim only that one.
pub proof fn next_net_is_next_stop(rack: Rack, hole: Hole, ahead: [Town], route: Route, call: Int) {
  require route.is_line_ahead(call, ahead) and has_next_net(rack, hole, route, call)
  claim has_next_stop(rack, hole, ahead)
}

// Only stops with nets have holes, and if one goes without, every hole belongs to a nearer stop.
pub spec fn has_nearest_nets(rack: Rack, route: Route, call: Int) -> Bool {
  every hole in 0..hole_count {
    if rack.labels[hole] is none {
      every town: Town {
        if route.serves(town) { rack.labels.has(town) }
      }
    } else {
      has_next_net(rack, hole, route, call)
    }
  }
}

// Gives a hole to the next stop that lacks one. `ahead` lists the stops, nearest first.
pub fn Rack.free(edit self, hole: Hole, ahead: [Town]) {
  claim has_next_stop(self, hole, ahead)
  claim every other in 0..hole_count { other == hole or @labels[other] == (old @labels)[other] }

  @labels[hole] = none
  @labels[hole] = ahead.first_where(town => not @labels.has(town))
}

// The hole is labeled for one of the first four towns in the list, or they all have other holes.
pub spec fn has_near_stop(rack: Rack, hole: Hole, ahead: [Town]) -> Bool {
  if rack.labels[hole] is some(town) {
    any at in 0..min(hole_count, ahead.size) { ahead[at] == town }
  } else {
    every town in ahead { rack.labels.has(town) }
  }
}

// This is what relabeling achieves, in terms of the list that it works from.
pub spec fn has_first_stops(rack: Rack, ahead: [Town]) -> Bool {
  every hole in 0..hole_count { has_near_stop(rack, hole, ahead) }
}

pub spec fn has_no_repeats(towns: [Town]) -> Bool {
  every later, town in towns {
    every sooner in 0..later { towns[sooner] != town }
  }
}

// Four different labels among the first four towns leave none of those without a hole.
pub proof fn first_stops_are_nearest(rack: Rack, ahead: [Town], route: Route, call: Int) {
  require route.is_line_ahead(call, ahead) and has_first_stops(rack, ahead)
  claim has_nearest_nets(rack, route, call)
}

// Passing a stop changes no other town's turn, so only the hole of that stop can need a new label.
pub proof fn nearest_stay_nearest(
  before: Rack,
  after: Rack,
  ahead: [Town],
  route: Route,
  call: Int,
  freed: Hole?,
) {
  require has_nearest_nets(before, route, call) and route.is_line_ahead(call + 1, ahead)
  require if freed is some(hole) {
    before.labels[hole] is some(town)
      and route.has_net_at(call, town)
      and has_next_stop(after, hole, ahead)
  } else {
    every town: Town {
      not (route.has_net_at(call, town) and before.labels.has(town))
    }
  }

  require every hole in 0..hole_count { hole == freed or after.labels[hole] == before.labels[hole] }
  claim has_nearest_nets(after, route, call + 1)
  claim if freed is some(hole) { has_next_net(after, hole, route, call + 1) }

  prove every town: Town {
    if route.serves(town) and not route.has_net_at(call, town) {
      route.next_net(call + 1, town) == route.next_net(call, town)
    }
  }

  if freed is some(hole) { prove has_next_net(after, hole, route, call + 1) }
}
