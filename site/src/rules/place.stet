// The places where a letter can be. Each is a town, a bag, a sorting pile or a pigeonhole.
import ./country { Town, town_count }
import ./route { Express, express_count }

// A carriage has this many pigeonholes that can be given to a stop.
pub const hole_count = 4
pub type Hole = Int where 0 <= it < hole_count

// It has two more for bundles of mixed mail, whose stops have no hole yet.
pub type Bundle = soon | later

// A place inside a carriage. `bags` are those that have been snatched and not yet opened.
pub type Spot = bags | pile | hole(Hole) | bundle(Bundle)

// `office` is a town's post office, and `doormat` is the end of a letter's journey. `hook` is the
// bag that hangs by the track for one train.
pub type Place = office(Town) | doormat(Town) | hook(Town, Express) | aboard(Express, Spot)

// Who has a letter: the person that it's for, a town where it's waiting, or a train.
pub type Holder = addressee | town(Town) | train(Express)

pub table Place.holder(self) -> Holder {
  :doormat(_)         => :addressee
  :office(town)       => :town(town)
  :hook(town, _)      => :town(town)
  :aboard(express, _) => :train(express)
}

// The moves that need no net. A letter can't leave a train by one, or get from town to town.
pub table is_handover(from: Place, to: Place) -> Bool {
  :office(town)       | :hook(same, _)   => town == same
  :hook(town, _)      | :office(same)    => town == same
  :hook(_, express)   | :aboard(same, _) => express == same
  :aboard(express, _) | :aboard(same, _) => express == same
  _                   | _                => false
}

// A letter here is in the town, and is waiting for a train.
pub spec fn Place.is_waiting_in(self, town: Town) -> Bool {
  self is :office(here) | :hook(here, _) and here == town
}

pub spec fn Place.is_aboard(self, express: Express) -> Bool {
  self is :aboard(on, _) and on == express
}

// Places are numbered, so that they can index a list here and on the GPU.
const spot_count = 2 + hole_count + Bundle.all.size
const first_hook = 2 * town_count
const first_aboard = first_hook + town_count * express_count
pub const place_count = first_aboard + express_count * spot_count

pub type PlaceNumber = Int where 0 <= it < place_count

pub fn Place.number(self) -> PlaceNumber {
  claim Place.numbered(result) == self

  match self {
    :office(town) => Int(town)
    :doormat(town) => town_count + Int(town)
    :hook(town, express) => first_hook + Int(town) * express_count + Int(express)
    :aboard(express, spot) => first_aboard + Int(express) * spot_count + spot.number()
  }
}

pub fn Place.numbered(number: PlaceNumber) -> Place {
  if number < town_count { return :office(Town.all[number]) }
  if number < first_hook { return :doormat(Town.all[number - town_count]) }
  if number < first_aboard {
    hook = number - first_hook
    return :hook(Town.all[hook / express_count], Express.all[hook % express_count])
  }

  aboard = number - first_aboard
  :aboard(Express.all[aboard / spot_count], Spot.numbered(aboard % spot_count))
}

pub fn Spot.all() -> List<Spot> { List.filled_by(spot_count, number => Spot.numbered(number)) }

table Spot.number(self) -> Int {
  :bags           => 0
  :pile           => 1
  :bundle(:soon)  => 2
  :bundle(:later) => 3
  :hole(hole)     => 4 + hole
}

table Spot.numbered(number: Int) -> Spot {
  0    => :bags
  1    => :pile
  2    => :bundle(:soon)
  3    => :bundle(:later)
  else => :hole(number - 4)
}

pub proof fn numbers_are_all_used(number: PlaceNumber) {
  claim Place.numbered(number).number() == number
}

// Holders are numbered too.
pub const holder_count = 1 + town_count + express_count

pub type HolderNumber = Int where 0 <= it < holder_count

pub fn Holder.number(self) -> HolderNumber {
  claim Holder.numbered(result) == self

  match self {
    :addressee => 0
    :town(town) => 1 + Int(town)
    :train(express) => 1 + town_count + Int(express)
  }
}

pub fn Holder.numbered(number: HolderNumber) -> Holder {
  if number == 0 { return :addressee }
  if number <= town_count {
    :town(Town.all[number - 1])
  } else {
    :train(Express.all[number - 1 - town_count])
  }
}

pub fn Holder.all() -> List<Holder> {
  List.filled_by(holder_count, number => Holder.numbered(number))
}
