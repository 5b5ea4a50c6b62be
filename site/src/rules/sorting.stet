// Where the clerks put each letter that they sort. pile.stet says which letters they take up.
import ./country { Town }
import ./mail { Letter, Mail }
import ./network { Exit, Network }
import ./place { Spot, hole_count }
import ./rack { Rack }
import ./route { Express }

// The first mixed bundle takes the mail for this many stops beyond those that have holes.
const soon_stops = 2

// What the clerks know of the line. `ahead` lists the stops that have nets, nearest first, and
// `exits` says which of them is best for each address.
pub data Waybill { ahead: List<Town>, exits: List<Exit?> }

pub fn Waybill.from(call: Int, express: Express, network: Network) -> Waybill {
  claim network.route(express).is_line_ahead(call, result.ahead)
  claim network.are_exits(express, result.exits)

  Waybill {
    ahead: network.route(express).drops_from(call).map(drop => drop.town),
    exits: network.exits(express, call),
  }
}

// It's none if no stop has a connection to the address. Such mail stays aboard until one has.
pub fn Waybill.exit_for(self, address: Town) -> Town? { @exits[Int(address)]?.town }

// How many other drops come before the one for this address.
pub fn Waybill.drops_before(self, address: Town) -> Int? { @ahead.find(try @exit_for(address)) }

// The nearest stops have their own holes, and the rest of the mail is left mixed.
pub fn spot_for(address: Town, waybill: Waybill, rack: Rack) -> Spot {
  claim if waybill.exits[Int(address)] is some(exit) and rack.labels.has(exit.town) {
    result is :hole(hole) and rack.labels[hole] == exit.town
  } else {
    result is :bundle(_)
  }

  exit = waybill.exit_for(address) else return :bundle(:later)
  if rack.hole_for(exit) is some(hole) { return :hole(hole) }
  is_soon = waybill.drops_before(address) is some(drops) and drops < hole_count + soon_stops
  :bundle(if is_soon { :soon } else { :later })
}

// Letters have only moved about inside this carriage, and none has been taken out of a stop's hole.
pub spec fn has_only_sorted(before: Mail, after: Mail, express: Express) -> Bool {
  after.envelopes == before.envelopes
    and after.delays == before.delays
    and every letter in 0..before.size() {
      (from, to) = (before.place_of(letter), after.place_of(letter))
      to == from
        or (from.is_aboard(express) and to.is_aboard(express) and from is not :aboard(_, :hole(_)))
    }
}

// Sorts the oldest letter on the pile, and returns it.
pub fn sort_one(edit mail: Mail, express: Express, waybill: Waybill, rack: Rack) -> Letter? {
  claim has_only_sorted(old mail, mail, express)

  spec pile = (old mail).at(:aboard(express, :pile))
  claim (result is none) == pile.is_empty()
  claim if result is some(sorted) {
    (old mail).place_of(sorted) == :aboard(express, :pile)
      and (every other in pile { (old mail).goes_before(sorted, other) })
      and mail.place_of(sorted)
        == :aboard(express, spot_for(mail.address_of(sorted), waybill, rack))
  }

  letter = try mail.most_senior(:aboard(express, :pile))
  mail.hand_over(letter, :aboard(express, spot_for(mail.address_of(letter), waybill, rack)))
  letter
}

// The letters that miss their drop as the train passes a net. They should leave it there, but
// haven't been sorted. Or they're the town's own, and were put in another hole before the route was
// changed.
pub fn missing_drop(
  mail: Mail,
  express: Express,
  town: Town,
  waybill: Waybill,
  rack: Rack,
) -> List<Letter> {
  claim every letter in result {
    letter < mail.size()
      and mail.place_of(letter) is :aboard(on, spot)
      and on == express
      and not is_hole_for(town, spot, rack)
  }

  claim every letter in 0..mail.size() {
    if mail.place_of(letter) is :aboard(on, spot)
        and on == express
        and mail.address_of(letter) == town {
      result.has(letter) or is_hole_for(town, spot, rack)
    }
  }

  Spot.all().filter(spot => not is_hole_for(town, spot, rack)).flat_map(spot => {
    is_due = Town.all.map(
      address => address == town or (spot is not :hole(_) and waybill.exit_for(address) == town)
    )
    mail.chosen_at(:aboard(express, spot), is_due)
  })
}

fn is_hole_for(town: Town, spot: Spot, rack: Rack) -> Bool {
  spot is :hole(hole) and rack.labels[hole] == town
}
