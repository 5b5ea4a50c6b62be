// Questions that many tests ask of a railway.
import ../mail { Letter, Mail }
import ../network { Network }
import ../place { Place, Spot, place_count }
import ../route { Express, Stop }
import ../train { Train }

pub fn count_everywhere(mail: Mail) -> Int {
  List.filled_by(place_count, number => mail.at(Place.numbered(number)).size).sum()
}

pub fn letters_aboard(mail: Mail, express: Express) -> List<Letter> {
  Spot.all().flat_map(spot => mail.at(:aboard(express, spot)))
}

// The stop that the train will pass in its next tick, if any.
pub fn about_to_pass(train: Train, network: Network) -> Stop? {
  route = network.route(train.express)
  if not route.is_running() or train.elapsed + 1 < route.leg_time(train.call) { return none }
  route.stop_at(train.call)
}
