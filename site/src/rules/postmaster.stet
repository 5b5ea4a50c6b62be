// The postmaster's work in a town: which letters he bags for a train that's coming up to `call`.
import ./country { Town }
import ./mail { Letter, Mail }
import ./network { Network }
import ./route { Express, Stop }

pub const bag_capacity = 1600

// Fills a bag, and hangs it on the train's hook.
pub fn hang_bag(edit mail: Mail, express: Express, call: Int, network: Network) {
  claim has_only_hung(old mail, mail, express, network.route(express).passed_at(call))

  route = network.route(express)
  if not route.is_running() or not route.stop_at(call).has_hook { return }

  town = route.stop_at(call).town
  is_wanted = wanted_from(town, express, call, network)
  queue = bagging_order(mail, town)
  for letter in queue {
    if mail.at(:hook(town, express)).size >= bag_capacity { return }
    if is_wanted[Int(mail.address_of(letter))] { mail.hand_over(letter, :hook(town, express)) }
  }
}

// The oldest letters go first, or each night's replies would bury those that a full bag had left
// behind. Those of one night go from the top of the heap down, even if they're overdue.
fn bagging_order(mail: Mail, town: Town) -> List<Letter> {
  claim every letter in result {
    letter < mail.size() and mail.place_of(letter) == :office(town)
  }

  claim every i, a in result {
    every j, b in result { i == j or a != b }
  }

  mail.at(:office(town)).reversed().sorted_by(letter => mail.postmark_of(letter))
}

// The letters that he would have bagged for the train, and that are still in his post office.
pub fn left_behind(mail: Mail, express: Express, call: Int, network: Network) -> List<Letter> {
  town = network.route(express).stop_at(call).town
  mail.chosen_at(:office(town), wanted_from(town, express, call, network))
}

// For each address, whether he bags it for this train. He does if the train is as good as any.
fn wanted_from(town: Town, express: Express, call: Int, network: Network) -> List<Bool> {
  exits = network.exits(express, call + 1)
  Town.all.map(address => {
    exit = exits[Int(address)] else return false
    best = network.journey(town, address) else return false
    exit.ticks <= best.ticks
  })
}

// Letters have only gone from this stop's post office to the train's hook there.
spec fn has_only_hung(before: Mail, after: Mail, express: Express, stop: Stop?) -> Bool {
  after.envelopes == before.envelopes
    and after.delays == before.delays
    and every letter in 0..before.size() {
      (from, to) = (before.place_of(letter), after.place_of(letter))
      to == from or (from is :office(town) and stop?.town == town and to == :hook(town, express))
    }
}
