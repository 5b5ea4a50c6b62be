import ./place { Place, place_count }

pub fn run_for(edit railway: Railway, ticks: Int) {
  for _ in 0..ticks { railway.tick() }
}

fn count_everywhere(mail: Mail) -> Int {
  List.filled_by(place_count, number => mail.at(Place.numbered(number)).size).sum()
}

test "the first routes deliver most of a hundred thousand letters by morning" {
  var railway = Railway(1)
  expect railway.mail.envelopes.all(envelope => envelope.sender != envelope.address)
  run_for(edit railway, night_ticks - 1)
  expect railway.is_night() and railway.mornings.is_empty()

  railway.tick()
  expect not railway.is_night()
  expect railway.mornings.size == 1 and 55_000 < railway.mornings[0] < 75_000
  expect count_everywhere(railway.mail) == 100_000

  // No route goes to Skerrow.
  expect railway.arrived(:skerrow) == 0 and railway.expected_at(:skerrow) > 500
}

test "the morning's count stands all day, and at dusk the letters are answered" {
  var railway = Railway(1)
  run_for(edit railway, night_ticks + day_ticks - 1)
  expect Town.all.sum(town => railway.arrived(town)) == railway.mornings[0]
  expect Town.all.sum(town => railway.mail.at(:doormat(town)).size) > railway.mornings[0]

  letter = railway.mail.at(:doormat(:yarrow))[0]
  sender = railway.mail.envelopes[letter].sender
  railway.tick()
  expect railway.is_night() and Town.all.all(town => railway.arrived(town) == 0)
  expect railway.mail.envelopes[letter] == Envelope { sender: :yarrow, address: sender }
  expect railway.expected_at(sender) == railway.mail.envelopes.count(e => e.address == sender)
}

test "with little to carry, every letter that has a connection arrives" {
  var railway = Railway(2, letters: 3000)
  for _ in 0..2 * night_ticks {
    for edit train in railway.trains { train.tick(edit railway.mail, railway.network) }
  }

  for letter, Envelope { sender, address } in railway.mail.envelopes {
    has_connection = railway.network.journey(sender, address) is not none
    expect railway.mail.place_of(letter)
      == if has_connection { Place.doormat(address) } else { :office(sender) }
  }
}
