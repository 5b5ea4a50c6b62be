import ./mail { Envelope }
import ./testing/samples { long_line, network_of }

// The Highlander has just left Tarn, so Ravenby, Crewdon, Ashwick and Lydport are the nearest
// stops.
pub fn leaving_tarn() -> Waybill { Waybill.from(1, :highlander, network_of([long_line])) }

// Its carriage, with a letter in each of these spots for the town that's given.
pub fn carriage_with(letters: [(Spot, Town)]) -> Mail {
  var mail = Mail()
  for letter, (spot, address) in letters {
    mail.post(Envelope { sender: :tarn, address })
    mail.hand_over(letter, :hook(:tarn, :highlander))
    mail.hand_over(letter, :aboard(:highlander, spot))
  }

  mail
}

test "a letter misses its drop if it's anywhere in the carriage but its hole" {
  letters = Spot.all().flat_map(spot => [(spot, Town.ravenby), (spot, Town.crewdon)])
  var rack = Rack()
  for hole in 0..hole_count { rack.free(hole, leaving_tarn().ahead) }
  missed = missing_drop(carriage_with(letters), :highlander, :ravenby, leaving_tarn(), rack)
  expect missed.map(letter => letters[letter])
    == Spot.all().filter(spot => spot != :hole(0)).map(spot => (spot, Town.ravenby))
}
