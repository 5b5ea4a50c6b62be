// Why a letter is or isn't home. Its standing is worked out afresh from the routes, so it can't go
// stale when they change.
import ./country { Town }
import ./mail { Letter, Mail }
import ./network { Network }
import ./place { Holder }

pub table Standing | title: Str {
  delivered        | "Delivered"
  no_way           | "No way"
  left_behind      | "Left behind"
  missed_drop      | "Missed its drop"
  on_its_way       | "On its way"
}

// All that a letter's standing depends on, apart from the routes.
pub data Lot { holder: Holder, address: Town, is_delayed: Bool }

pub fn Lot.of(mail: Mail, letter: Letter) -> Lot {
  require letter < mail.size()

  Lot {
    holder: mail.place_of(letter).holder(),
    address: mail.address_of(letter),
    is_delayed: mail.delays[letter],
  }
}

pub fn Lot.standing(self, network: Network) -> Standing {
  first_that_fits(@holder, @has_way(network), @is_delayed)
}

table first_that_fits(holder: Holder, has_way: Bool, is_delayed: Bool) -> Standing {
  :addressee | _     | _     => :delivered
  _          | false | _     => :no_way
  :town(_)   | _     | true  => :left_behind
  :train(_)  | _     | true  => :missed_drop
  _          | _     | false => :on_its_way
}

fn Lot.has_way(self, network: Network) -> Bool {
  match @holder {
    :addressee => true
    :town(town) => network.journey(town, @address) is not none
    :train(express) => {
      route = network.route(express)
      route.is_running()
        and route.stops.any(
          stop => stop.has_net and network.journey(stop.town, @address) is not none
        )
    }
  }
}

// How many letters have each standing, in their order.
pub data Totals { counts: List<Int> }

pub fn Totals.of(self, standing: Standing) -> Int { @counts[Int(standing)] }
