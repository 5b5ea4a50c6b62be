// How many letters there are in each lot. A census is far smaller than the mail, and knows nothing
// of the routes, so it can be asked about routes that are only being thought of.
import ./country { Town, town_count }
import ./mail { Mail }
import ./network { Network }
import ./place { Holder, HolderNumber, Place, holder_count, place_count }
import ./standing { Lot, Standing, Totals, count_having, counts_add_up, lots_of }

const lots_per_holder = 2 * town_count
const lot_count = holder_count * lots_per_holder

type LotNumber = Int where 0 <= it < lot_count

fn lot_number(holder: HolderNumber, address: Town, is_delayed: Bool) -> LotNumber {
  holder * lots_per_holder + Int(address) * 2 + Int(is_delayed)
}

fn number_of(lot: Lot) -> LotNumber {
  claim lot_numbered(result) == lot

  lot_number(lot.holder.number(), lot.address, lot.is_delayed)
}

fn lot_numbered(number: LotNumber) -> Lot {
  Lot {
    holder: Holder.numbered(number / lots_per_holder),
    address: Town.all[number % lots_per_holder / 2],
    is_delayed: number % 2 == 1,
  }
}

pub type Census { counts: List<Int> } where counts.size == lot_count
  claim every letters in @counts { letters >= 0 }
  claim @counts.sum() <= Int.max_value()

spec fn count_in_lot(number: Int, lots: [Lot]) -> Int {
  lots.count(lot => number_of(lot) == number)
}

pub fn Census.of(mail: Mail) -> Census {
  claim every number, letters in result.counts { letters == count_in_lot(number, lots_of(mail)) }
  claim never panics

  // The page takes a census several times a second, so this builds no Place or Lot for a letter.
  holders = List.filled_by(place_count, number => Place.numbered(number).holder().number())
  var counts = List.filled(lot_count, 0)
  for letter, envelope in mail.envelopes {
    invariant counts.size == lot_count and counts.sum() == letter
    invariant every number, letters in counts {
      letters == count_in_lot(number, lots_of(mail)[..letter])
    }

    counts[lot_number(holders[mail.places[letter]], envelope.address, mail.delays[letter])] += 1
  }

  Census { counts }
}

// What a lot with this many letters adds to a standing's total.
spec fn share_of(number: Int, letters: Int, standing: Standing, network: Network) -> Int {
  is_counted = 0 <= number < lot_count and lot_numbered(number).standing(network) == standing
  if is_counted { letters } else { 0 }
}

// The letters with this standing in the first `done` lots.
spec fn Census.total_before(self, done: Int, standing: Standing, network: Network) -> Int {
  range_list(0, done).sum(number => share_of(number, @counts.get(number) else 0, standing, network))
}

fn Census.total(self, standing: Standing, network: Network) -> Int {
  claim result == @total_before(lot_count, standing, network) and result >= 0
  claim never panics

  var total = 0
  for number, letters in @counts {
    invariant total == @total_before(number, standing, network)
    invariant 0 <= total <= @counts[..number].sum()

    if lot_numbered(number).standing(network) == standing { total += letters }
  }

  total
}

pub fn Census.totals(self, network: Network) -> Totals {
  Totals { counts: Standing.all.map(standing => @total(standing, network)) }
}

// Counting by lots gives the same totals as counting the letters one by one, and they add up.
pub proof fn totals_are_exact(mail: Mail, network: Network) {
  claim every standing: Standing {
    Census.of(mail).totals(network).of(standing) == count_having(standing, lots_of(mail), network)
  }

  claim Census.of(mail).totals(network).counts.sum() == mail.size()

  prove every standing: Standing {
    Census.of(mail).total(standing, network) == count_having(standing, lots_of(mail), network)
  } by {
    total_is_exact(standing, mail, network)
  }

  counts_add_up(lots_of(mail), network)
}

proof fn total_is_exact(standing: Standing, mail: Mail, network: Network) {
  claim Census.of(mail).total(standing, network) == count_having(standing, lots_of(mail), network)

  shares_add_up(standing, lots_of(mail), network)
  sum_same(
    range_list(0, lot_count),
    number => share_of(number, Census.of(mail).counts.get(number) else 0, standing, network),
    number => share_of(number, count_in_lot(number, lots_of(mail)), standing, network),
  )
}

// Each further letter adds one to its own lot, and nothing to the others.
proof fn shares_add_up(standing: Standing, lots: [Lot], network: Network) {
  claim range_list(0, lot_count)
      .sum(number => share_of(number, count_in_lot(number, lots), standing, network))
    == count_having(standing, lots, network)

  if lots.last() is some(last) {
    rest = lots[..lots.size - 1]
    shares_add_up(standing, rest, network)
    sum_differs_at(
      range_list(0, lot_count),
      number_of(last),
      number => share_of(number, count_in_lot(number, lots), standing, network),
      number => share_of(number, count_in_lot(number, rest), standing, network),
    )
  }
}

// How many of the letters that a town or a train has for one address have this standing.
fn Census.count(self, holder: Holder, address: Town, standing: Standing, network: Network) -> Int {
  [false, true].sum(is_delayed => {
    lot = Lot { holder, address, is_delayed }
    if lot.standing(network) == standing { @counts[number_of(lot)] } else { 0 }
  })
}

// How many of the letters in a town or aboard a train have this standing.
pub fn Census.held_by(self, holder: Holder, standing: Standing, network: Network) -> Int {
  Town.all.sum(address => @count(holder, address, standing, network))
}

// How many of the letters for a town have this standing, wherever they are.
pub fn Census.addressed_to(self, address: Town, standing: Standing, network: Network) -> Int {
  Holder.all().sum(holder => @count(holder, address, standing, network))
}

// How many letters would gain a way home on other routes, if any would.
pub fn Census.promise(self, now: Network, proposed: Network) -> Int? {
  gain = @total(:no_way, now) - @total(:no_way, proposed)
  if gain > 0 { gain } else { none }
}

// `then` is the railway's own network once it has taken up the proposed routes.
pub proof fn promise_is_exact(mail: Mail, now: Network, proposed: Network, then: Network) {
  require then.routes == proposed.routes

  spec fall = count_having(:no_way, lots_of(mail), now) - count_having(:no_way, lots_of(mail), then)
  claim if Census.of(mail).promise(now, proposed) is some(promised) {
    promised == fall > 0
  } else {
    fall <= 0
  }

  // Both of the census's totals are exact, and a way depends on nothing but the routes.
  total_is_exact(:no_way, mail, now)
  total_is_exact(:no_way, mail, proposed)
  count_same(
    lots_of(mail),
    lot => lot.standing(proposed) == :no_way,
    lot => lot.standing(then) == :no_way,
  )
}

const listed_addresses = 5

// The mail that's waiting in one town for one address.
pub data Backlog { key address: Town, letters: Int, no_way: Int, left_behind: Int }

// The addresses for which most mail waits in a town. Equals go alphabetically.
pub fn Census.backlogs(self, town: Town, network: Network) -> List<Backlog> {
  var backlogs = Town.all
    .map(address => Backlog {
      address,
      letters: Standing.all.sum(standing => @count(:town(town), address, standing, network)),
      no_way: @count(:town(town), address, :no_way, network),
      left_behind: @count(:town(town), address, :left_behind, network),
    })
    .filter(backlog => backlog.letters > 0)
    .sorted_by(backlog => (-backlog.letters, backlog.address.title))
  backlogs.truncate(listed_addresses)
  backlogs
}
