import ./mail { Envelope }
import ./network { network_of }
import ./route { Route }

const long_line =
  Route.through([:tarn, :ravenby, :crewdon, :ashwick, :lydport, :kingsmere, :ryemouth, :dovering])

// The Highlander has just left Tarn, so Ravenby, Crewdon, Ashwick and Lydport are the nearest
// stops.
fn leaving_tarn() -> Waybill { Waybill.from(1, :highlander, network_of([long_line])) }

// Its carriage, with a letter in each of these spots for the town that's given.
fn carriage_with(letters: [(Spot, Town)]) -> Mail {
  var mail = Mail()
  for letter, (spot, address) in letters {
    mail.post(Envelope { sender: :tarn, address })
    mail.hand_over(letter, :hook(:tarn, :highlander))
    mail.hand_over(letter, :aboard(:highlander, spot))
  }

  mail
}

// The addresses of the letters that the clerks take up next.
fn next_on_pile(letters: [(Spot, Town)]) -> List<Town> {
  var mail = carriage_with(letters)
  _ = refill_pile(edit mail, :highlander, leaving_tarn())
  mail.at(:aboard(:highlander, :pile)).map(letter => mail.address_of(letter))
}

test "the clerks take up whatever has mail for the nearest stop" {
  expect next_on_pile([(:bags, :ravenby), (:bundle(:soon), :crewdon)]) == [:ravenby]
  expect next_on_pile([(:bags, :dovering), (:bundle(:soon), :ashwick)]) == [:ashwick]
  expect next_on_pile([(:bundle(:soon), :ashwick), (:bundle(:later), :crewdon)]) == [:crewdon]
}

test "a bag is always opened, but a bundle stays tied until something in it has a hole" {
  expect next_on_pile([(:bags, :dovering)]) == [:dovering]
  expect next_on_pile([(:bundle(:soon), :kingsmere), (:bundle(:later), :skerrow)]).is_empty()
  expect next_on_pile([(:bundle(:later), :lydport)]) == [:lydport]
}

test "overdue letters are fetched from bags and bundles if they have a hole, and go by number" {
  var mail = carriage_with([
    (:bags, :crewdon),
    (:bundle(:later), :lydport),
    (:pile, :ravenby),
    (:bundle(:soon), :ashwick),
    (:bags, :dovering),
    (:bundle(:soon), :kingsmere),
  ])
  fetch_overdue(edit mail, :highlander, leaving_tarn())
  expect mail.at(:aboard(:highlander, :pile)) == [2]

  mail.begin_night(1)
  fetch_overdue(edit mail, :highlander, leaving_tarn())
  for letter in [some(0), some(1), some(2), some(3), none] {
    expect sort_one(edit mail, :highlander, leaving_tarn(), Rack()) == letter
  }
}

test "an overdue letter with no hole stays in a bundle that's untied, but not in a bag" {
  (spot, tipped) = each((Spot.bags, 3), (Spot.bundle(:later), 1))
  var mail = carriage_with([(spot, :skerrow), (spot, :dovering), (spot, :lydport)])
  mail.begin_night(1)
  expect refill_pile(edit mail, :highlander, leaving_tarn())
  expect mail.at(:aboard(:highlander, :pile)).size == tipped
}

test "a letter misses its drop if it's anywhere in the carriage but its hole" {
  letters = Spot.all().flat_map(spot => [(spot, Town.ravenby), (spot, Town.crewdon)])
  var rack = Rack()
  for hole in 0..hole_count { rack.free(hole, leaving_tarn().ahead) }
  missed = missing_drop(carriage_with(letters), :highlander, :ravenby, leaving_tarn(), rack)
  expect missed.map(letter => letters[letter])
    == Spot.all().filter(spot => spot != :hole(0)).map(spot => (spot, Town.ravenby))
}
