// The mail that leaves a train and boards it as it passes a stop.
part of train

// What happened at a stop. `missed` counts the letters that missed their drop and rode on: those
// that weren't sorted in time, and the town's own that lay in another hole. `left_behind` counts
// those that a full bag had no room for. If the train unloaded, `kept` counts those that had no
// connection there.
pub data Exchange {
  stop: Stop,
  snatched: Int = 0,
  dropped: Int = 0,
  missed: Int = 0,
  left_behind: Int = 0,
  has_unloaded: Bool = false,
  kept: Int = 0,
}

// The usual work at a stop. `freed` is the stop's own hole, if it has a net.
fn Train.swap_bags(self, stop: Stop, freed: Hole?, edit mail: Mail, network: Network) -> Exchange {
  claim not result.has_unloaded and result.missed == @just_missed.size
  claim mail.envelopes == old mail.envelopes and every letter in 0..mail.size() {
    from = (old mail).place_of(letter)
    mail.place_of(letter)
      == if freed is some(hole) and from == :aboard(@express, :hole(hole)) {
        after_drop(@express, stop.town, mail.address_of(letter), network)
      } else if stop.has_hook and from == :hook(stop.town, @express) {
        :aboard(@express, :bags)
      } else {
        from
      }
  }

  claim has_kept_delays_aboard(old mail, mail)

  var exchange = Exchange { stop, missed: @just_missed.size }
  if freed is some(hole) {
    exchange.dropped = drop_bag(edit mail, @express, hole, stop.town, network)
  }

  if stop.has_hook {
    exchange.snatched = mail.at(:hook(stop.town, @express)).size
    mail.hand_over_all(:hook(stop.town, @express), :aboard(@express, :bags))
  }

  if exchange.snatched == bag_capacity {
    left = postmaster.left_behind(mail, @express, @call, network)
    mail.delay(left)
    exchange.left_behind = left.size
  }

  exchange
}

// Puts off the train's mail, sorted or not, and takes none on. Even an order can't drop a letter
// where it has neither its address nor an onward connection, so those ride on.
fn Train.unload(self, stop: Stop, freed: Hole?, edit mail: Mail, network: Network) -> Exchange {
  claim result.has_unloaded and result.missed == 0 and has_delayed_none(old mail, mail)
  claim mail.envelopes == old mail.envelopes and every letter in 0..mail.size() {
    (from, address) = ((old mail).place_of(letter), mail.address_of(letter))
    is_emptied = freed is some(hole) and from == :aboard(@express, :hole(hole))
    is_put_off = from.is_aboard(@express) and network.connects(@express, stop.town, address)
    mail.place_of(letter)
      == if is_emptied or is_put_off {
        after_drop(@express, stop.town, address, network)
      } else if from == :hook(stop.town, @express) {
        :office(stop.town)
      } else {
        from
      }
  }

  var dropped = 0, kept = 0
  for letter in 0..mail.size() {
    invariant mail.envelopes == old mail.envelopes and has_delayed_none(old mail, mail)
    invariant every other in 0..mail.size() {
      (from, address) = ((old mail).place_of(other), mail.address_of(other))
      is_put_off = other < letter
        and from.is_aboard(@express)
        and network.connects(@express, stop.town, address)
      mail.place_of(other)
        == if is_put_off { after_drop(@express, stop.town, address, network) } else { from }
    }

    if mail.place_of(letter).holder() != :train(@express) { continue }
    if drop_if_connected(edit mail, letter, @express, stop.town, network) {
      dropped += 1
    } else {
      kept += 1
    }
  }

  // The stop's hole is about to get another label.
  if freed is some(hole) {
    mail.hand_over_all(:aboard(@express, :hole(hole)), :aboard(@express, :pile))
  }

  mail.hand_over_all(:hook(stop.town, @express), :office(stop.town))
  Exchange { stop, has_unloaded: true, dropped, kept }
}

// Empties a hole into the town's net, and returns how many letters went. The routes may have
// changed since a letter was sorted, so any whose connection has gone goes back on the pile.
fn drop_bag(edit mail: Mail, express: Express, hole: Hole, town: Town, network: Network) -> Int {
  claim mail.at(:aboard(express, :hole(hole))).is_empty() and has_delayed_none(old mail, mail)
  claim mail.envelopes == old mail.envelopes and every letter in 0..mail.size() {
    from = (old mail).place_of(letter)
    mail.place_of(letter)
      == if from == :aboard(express, :hole(hole)) {
        after_drop(express, town, mail.address_of(letter), network)
      } else {
        from
      }
  }

  var dropped = 0
  while mail.at(:aboard(express, :hole(hole))).last() is some(letter) {
    invariant mail.envelopes == old mail.envelopes and every other in 0..mail.size() {
      (from, to) = ((old mail).place_of(other), mail.place_of(other))
      to == from
        or (from == :aboard(express, :hole(hole))
          and to == after_drop(express, town, mail.address_of(other), network))
    }

    if drop_if_connected(edit mail, letter, express, town, network) {
      dropped += 1
    } else {
      mail.hand_over(letter, :aboard(express, :pile))
    }
  }

  dropped
}

// Drops the letter if the town is its address or has an onward connection, and says whether it did.
fn drop_if_connected(
  edit mail: Mail,
  letter: Letter,
  express: Express,
  town: Town,
  network: Network,
) -> Bool {
  proved require letter < mail.size() and mail.place_of(letter).is_aboard(express)

  if network.connection(express, town, mail.address_of(letter)) is none { return false }
  mail.drop(letter, town, network)
  true
}

// Where a letter goes when its hole is emptied at a town.
spec fn after_drop(express: Express, town: Town, address: Town, network: Network) -> Place {
  if not network.connects(express, town, address) { return :aboard(express, :pile) }
  if town == address { :doormat(town) } else { :office(town) }
}

// No letter has been delayed, and a delay has ended only for a letter that has changed hands.
spec fn has_delayed_none(before: Mail, after: Mail) -> Bool {
  after.size() == before.size() and every letter in 0..before.size() {
    after.delays[letter]
      == (before.delays[letter]
        and after.place_of(letter).holder() == before.place_of(letter).holder())
  }
}

// A letter that has stayed aboard a train has the delay that it had.
spec fn has_kept_delays_aboard(before: Mail, after: Mail) -> Bool {
  after.size() == before.size() and every letter in 0..before.size() {
    if before.place_of(letter) is :aboard(_, _) and after.place_of(letter) is :aboard(_, _) {
      after.delays[letter] == before.delays[letter]
    }
  }
}
