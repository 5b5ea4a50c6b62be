// How many letters there are in each lot. A census is far smaller than the mail, and knows nothing
// of the routes, so it can be asked about routes that are only being thought of.
import ./country { Town, town_count }
import ./mail { Mail }
import ./network { Network }
import ./place { Holder, HolderNumber, Place, holder_count, place_count }
import ./standing { Lot, Standing, Totals }

const lots_per_holder = 2 * town_count
const lot_count = holder_count * lots_per_holder

type LotNumber = Int where 0 <= it < lot_count

fn lot_number(holder: HolderNumber, address: Town, is_delayed: Bool) -> LotNumber {
  holder * lots_per_holder + Int(address) * 2 + Int(is_delayed)
}

fn number_of(lot: Lot) -> LotNumber { lot_number(lot.holder.number(), lot.address, lot.is_delayed) }

fn lot_numbered(number: LotNumber) -> Lot {
  Lot {
    holder: Holder.numbered(number / lots_per_holder),
    address: Town.all[number % lots_per_holder / 2],
    is_delayed: number % 2 == 1,
  }
}

pub type Census { counts: List<Int> } where counts.size == lot_count

pub fn Census.of(mail: Mail) -> Census {
  // The page takes a census several times a second, so this builds no Place or Lot for a letter.
  holders = List.filled_by(place_count, number => Place.numbered(number).holder().number())
  var counts = List.filled(lot_count, 0)
  for letter, envelope in mail.envelopes {
    counts[lot_number(holders[mail.places[letter]], envelope.address, mail.delays[letter])] += 1
  }

  Census { counts }
}

pub fn Census.total(self, standing: Standing, network: Network) -> Int {
  var total = 0
  for number, letters in @counts {
    if lot_numbered(number).standing(network) == standing { total += letters }
  }

  total
}

pub fn Census.totals(self, network: Network) -> Totals {
  Totals { counts: Standing.all.map(standing => @total(standing, network)) }
}

// How many of the letters that a town or a train has for one address have this standing.
fn Census.count(self, holder: Holder, address: Town, standing: Standing, network: Network) -> Int {
  [false, true].sum(is_delayed => {
    lot = Lot { holder, address, is_delayed }
    if lot.standing(network) == standing { @counts[number_of(lot)] } else { 0 }
  })
}

// How many of the letters in a town or aboard a train have this standing.
pub fn Census.held_by(self, holder: Holder, standing: Standing, network: Network) -> Int {
  Town.all.sum(address => @count(holder, address, standing, network))
}

// How many of the letters for a town have this standing, wherever they are.
pub fn Census.addressed_to(self, address: Town, standing: Standing, network: Network) -> Int {
  Holder.all().sum(holder => @count(holder, address, standing, network))
}

// How many letters would gain a way home on other routes, if any would.
pub fn Census.promise(self, now: Network, proposed: Network) -> Int? {
  gain = @total(:no_way, now) - @total(:no_way, proposed)
  if gain > 0 { gain } else { none }
}

const listed_addresses = 5

// The mail that's waiting in one town for one address.
pub data Backlog { key address: Town, letters: Int, no_way: Int, left_behind: Int }

// The addresses for which most mail waits in a town. Equals go alphabetically.
pub fn Census.backlogs(self, town: Town, network: Network) -> List<Backlog> {
  var backlogs = Town.all
    .map(address => Backlog {
      address,
      letters: Standing.all.sum(standing => @count(:town(town), address, standing, network)),
      no_way: @count(:town(town), address, :no_way, network),
      left_behind: @count(:town(town), address, :left_behind, network),
    })
    .filter(backlog => backlog.letters > 0)
    .sorted_by(backlog => (-backlog.letters, backlog.address.title))
  backlogs.truncate(listed_addresses)
  backlogs
}
