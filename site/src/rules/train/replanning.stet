// What becomes of a train when the routes are changed under it.
part of train

// Takes in a change to the network. The train keeps its place if its leg is still on the route, and
// otherwise starts on the most similar one. From the shed, it starts at its first stop. Its mail
// always stays aboard, even if it's sent to the shed. It keeps its order while it has a net.
pub fn Train.replan(edit self, before: Route, edit mail: Mail, network: Network) {
  claim @is_ready(network) and (@express, @clerks) == (old @express, old @clerks)
  claim has_rejoined(old self, self, before, network.route(@express))
  claim @has_order == (old @has_order and network.route(@express).serves_any())
  claim has_stayed_put(old mail, mail)

  route = network.route(@express)
  var same_leg: Int? = none, restart = 1
  if before.is_running() {
    (from, to) = (before.stop_at(@call - 1).town, before.stop_at(@call).town)
    mail.hand_over_all(:hook(to, @express), :office(to))
    same_leg = route.call_between(from, to)
    if route.is_running() { restart = route.most_similar_call(from, to) }
  }

  if same_leg is none { (@elapsed, @last_exchange) = (0, none) }
  (@call, @is_caught_up) = (same_leg else restart, false)
  @waybill = Waybill.from(@call, @express, network)
  prove if @next_net() is some(town) { route.serves(town) }
  @set_order(@has_order)
  @take_up_route(edit mail, network)
}

// What a redrawing does to a train. Call 1 is reached by the leg that leaves the first stop.
pub spec fn has_rejoined(before: Train, after: Train, old_route: Route, route: Route) -> Bool {
  leg = old_route.leg_to(before.call)
  if leg is not none and any call in 0..route.call_count() { route.leg_to(call) == leg } {
    route.leg_to(after.call) == leg and after.elapsed == before.elapsed
  } else if leg is some(lost) and route.is_running() {
    route.is_most_similar(after.call, lost) and after.elapsed == 0
  } else {
    after.call == 1 and after.elapsed == 0
  }
}

// No letter has boarded a train, left one, gone to another town or been delivered, and no delay
// has begun or ended.
pub spec fn has_stayed_put(before: Mail, after: Mail) -> Bool {
  after.envelopes == before.envelopes
    and after.delays == before.delays
    and every letter in 0..before.size() {
      to = after.place_of(letter)
      match before.place_of(letter) {
        :office(town) | :hook(town, _) => to.is_waiting_in(town)
        :aboard(express, _) => to.is_aboard(express)
        :doormat(town) => to == :doormat(town)
      }
    }
}
