// The labels on a carriage's pigeonholes.
import ./country { Town }
import ./place { Hole, hole_count }

// A hole has no label when every stop already has a hole. No stop ever has two.
pub type Rack { pub readonly labels: List<Town?> } where labels.size == hole_count
  claim every a, label in @labels {
    every b, other in @labels { a == b or label is none or label != other }
  }

pub fn Rack.new() -> Rack { Rack { labels: List.filled(hole_count, none) } }

pub fn Rack.hole_for(self, town: Town) -> Hole? {
  claim if result is some(hole) { @labels[hole] == town } else { not @labels.has(town) }

  @labels.find(town).map(hole => Hole(hole))
}

// The hole is labeled for the first town in `ahead` that none of the other holes is labeled for.
pub spec fn has_next_stop(rack: Rack, hole: Hole, ahead: [Town]) -> Bool {
  rack.labels[hole] == ahead.first_where(town => not has_other_hole(rack, hole, town))
}

spec fn has_other_hole(rack: Rack, hole: Hole, town: Town) -> Bool {
  any other, label in rack.labels { other != hole and label == town }
}

// Gives a hole to the next stop that lacks one. `ahead` lists the stops, nearest first.
pub fn Rack.free(edit self, hole: Hole, ahead: [Town]) {
  claim has_next_stop(self, hole, ahead)
  claim every other in 0..hole_count { other == hole or @labels[other] == (old @labels)[other] }

  @labels[hole] = none
  @labels[hole] = ahead.first_where(town => not @labels.has(town))
}
