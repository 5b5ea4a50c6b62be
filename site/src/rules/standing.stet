// Why a letter is or isn't home. Its standing is worked out afresh from the routes, so it can't go
// stale when they change.
import ./country { Town }
import ./mail { Letter, Mail }
import ./network { Network }
import ./place { Holder, Place, PlaceNumber }

pub table Standing | title: Str {
  delivered        | "Delivered"
  no_way           | "No way"
  left_behind      | "Left behind"
  missed_drop      | "Missed its drop"
  on_its_way       | "On its way"
}

// All that a letter's standing depends on, apart from the routes.
pub data Lot { holder: Holder, address: Town, is_delayed: Bool }

pub fn Lot.of(mail: Mail, letter: Letter) -> Lot {
  require letter < mail.size()

  Lot {
    holder: mail.place_of(letter).holder(),
    address: mail.address_of(letter),
    is_delayed: mail.delays[letter],
  }
}

pub fn Lot.standing(self, network: Network) -> Standing {
  claim (result == :delivered) == (@holder == :addressee)
  claim (result == :no_way) == is_stranded(@holder, @address, network)
  claim (result == :left_behind) == (result != :no_way and @is_delayed and @holder is :town(_))
  claim (result == :missed_drop) == (result != :no_way and @is_delayed and @holder is :train(_))

  first_that_fits(@holder, @has_way(network), @is_delayed)
}

// No chain of rides leads to the address from the town, or from any net that the train passes.
spec fn is_stranded(holder: Holder, address: Town, network: Network) -> Bool {
  match holder {
    :addressee => false
    :town(town) => not network.leads(town, address)
    :train(express) => every net: Town {
      not (network.route(express).serves(net) and network.leads(net, address))
    }
  }
}

table first_that_fits(holder: Holder, has_way: Bool, is_delayed: Bool) -> Standing {
  :addressee | _     | _     => :delivered
  _          | false | _     => :no_way
  :town(_)   | _     | true  => :left_behind
  :train(_)  | _     | true  => :missed_drop
  _          | _     | false => :on_its_way
}

fn Lot.has_way(self, network: Network) -> Bool {
  match @holder {
    :addressee => true
    :town(town) => network.journey(town, @address) is not none
    :train(express) => {
      route = network.route(express)
      route.is_running()
        and route.stops.any(
          stop => stop.has_net and network.journey(stop.town, @address) is not none
        )
    }
  }
}

// How many letters have each standing, in their order.
pub data Totals { counts: List<Int> }

pub fn Totals.of(self, standing: Standing) -> Int { @counts[Int(standing)] }

// Each letter's lot.
pub spec fn lots_of(mail: Mail) -> [Lot] {
  claim result.size == mail.size() and every letter, lot in result { lot == Lot.of(mail, letter) }

  range_list(0, mail.size()).map(letter => Lot.of(mail, letter))
}

// How many letters have this standing, counted one by one.
pub spec fn count_having(standing: Standing, lots: [Lot], network: Network) -> Int {
  lots.count(lot => lot.standing(network) == standing)
}

pub proof fn counts_add_up(lots: [Lot], network: Network) {
  claim Standing.all.sum(standing => count_having(standing, lots, network)) == lots.size

  if lots.size > 0 { counts_add_up(lots[..lots.size - 1], network) }
}

pub proof fn delivered_are_on_doormats(mail: Mail, network: Network) {
  claim count_having(:delivered, lots_of(mail), network)
    == Town.all.map(town => mail.at(:doormat(town)).size).sum()

  doormats_add_up(mail.places)
  prove lots_of(mail).map(lot => lot.standing(network) == :delivered)
    == mail.places.map(number => is_doormat(number))
}

spec fn is_doormat(number: PlaceNumber) -> Bool { Place.numbered(number) is :doormat(_) }

proof fn doormats_add_up(places: [PlaceNumber]) {
  claim places.count(is_doormat)
    == Town.all.sum(town => places.count_of(Place.doormat(town).number()))

  last = places.last() else return
  rest = places[..places.size - 1]
  doormats_add_up(rest)
  if Place.numbered(last) is :doormat(town) {
    sum_differs_at(
      Town.all,
      Int(town),
      other => places.count_of(Place.doormat(other).number()),
      other => rest.count_of(Place.doormat(other).number()),
    )
  } else {
    sum_same(
      Town.all,
      other => places.count_of(Place.doormat(other).number()),
      other => rest.count_of(Place.doormat(other).number()),
    )
  }
}
