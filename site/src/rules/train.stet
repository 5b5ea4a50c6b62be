// An express on its route, which exchanges mail at each stop without slowing down.
import ./country { Town, running_time }
import ./mail { Letter, Mail }
import ./network { Network }
import ./pile
import ./place { Hole, Place, Spot, hole_count }
import ./postmaster { bag_capacity }
import ./rack {
  Rack, has_first_stops, has_near_stop, has_nearest_nets, has_next_net, has_no_repeats,
}
import ./route { Express, Route, Stop }
import ./sorting { Waybill, has_only_sorted }

part train/exchange, train/orders, train/replanning, train/specs

const letters_per_clerk = 2

pub type Clerks = Int where 1 <= it <= 4

// The train is `elapsed` ticks along the leg that ends at `call`. `just_sorted` has the letters
// that were sorted in the last tick, and `just_missed` those that missed their drop. `has_order`
// says that it's to unload at its next net.
pub type Train {
  pub readonly express: Express,
  pub readonly call: Int,
  pub readonly elapsed: Int = 0,
  pub readonly rack: Rack,
  pub readonly waybill: Waybill,
  pub readonly just_sorted: List<Letter> = [],
  pub readonly just_missed: List<Letter> = [],
  pub readonly last_exchange: Exchange? = none,
  pub readonly has_order: Bool = false,
  pub clerks: Clerks,
  is_caught_up: Bool = false,
}

pub fn Train.new(
  express: Express,
  call: Int,
  clerks: Clerks,
  edit mail: Mail,
  network: Network,
) -> Train {
  claim result.is_ready(network) and (result.express, result.clerks) == (express, clerks)
  claim not result.has_order

  var train = Train {
    express,
    call,
    clerks,
    rack: Rack(),
    waybill: Waybill.from(call, express, network),
  }

  train.take_up_route(edit mail, network)
  train
}

pub fn Train.tick(edit self, edit mail: Mail, network: Network) {
  proved require @is_ready(network)
  claim @is_ready(network)
  claim has_run_on(old self, self, network)
  claim (old self).may_exchange((old self).passing(network), old mail, mail, network)
  claim @has_listed_misses((old self).passing(network), old mail, mail)

  @just_sorted.clear()
  @just_missed.clear()
  route = network.route(@express)
  if not route.is_running() { return }

  @sort(edit mail)
  @elapsed += 1
  if @elapsed >= route.leg_time(@call) { @pass(route.stop_at(@call), edit mail, network) }
}

fn Train.sort(edit self, edit mail: Mail) {
  claim identical(self, Train {
    ..old self,
    just_sorted: @just_sorted,
    is_caught_up: @is_caught_up,
  })

  claim has_only_sorted(old mail, mail, @express)

  pile.take_up(edit mail, @express, @waybill, @elapsed, edit @is_caught_up)
  for _ in 0..@clerks * letters_per_clerk {
    @just_sorted.push(sorting.sort_one(edit mail, @express, @waybill, @rack) else return)
  }
}

// Exchanges mail at the stop, and makes ready for the next leg.
fn Train.pass(edit self, stop: Stop, edit mail: Mail, network: Network) {
  proved require @is_ready(network) and network.route(@express).passed_at(@call) == stop
  proved require @just_missed.is_empty()
  claim @is_ready(network)
  claim (@express, @clerks, @call, @elapsed) == (old @express, old @clerks, old @call + 1, 0)
  claim (old self).may_exchange(stop, old mail, mail, network)
  claim @has_listed_misses(stop, old mail, mail) and @last_exchange?.missed == @just_missed.size

  spec is_unloading = (old self).unloads_at(stop)
  claim @has_order == (old @has_order and not is_unloading)
  claim @last_exchange?.has_unloaded == is_unloading
  claim if is_unloading { has_delayed_none(old mail, mail) }

  // A train is never emptied unasked. All but the stop's own hole is left just as it was.
  claim is_unloading or every letter in 0..mail.size() {
    from = (old mail).place_of(letter)
    if from is :aboard(_, spot)
        and not (spot is :hole(hole) and (old self).is_emptied(hole, stop)) {
      mail.place_of(letter) == from
    }
  }

  // The stop's hole goes to the next stop that lacks one, and the other holes keep their labels.
  claim every hole in 0..hole_count {
    if (old self).is_emptied(hole, stop) {
      has_next_net(@rack, hole, network.route(@express), @call)
    } else {
      @rack.labels[hole] == (old @rack).labels[hole]
    }
  }

  freed = if stop.has_net { @rack.hole_for(stop.town) } else { none }

  // The town's own letters leave if they're in its hole, or if the train unloads.
  proof network.home_connects(@express, stop.town)
  if @has_order and stop.has_net {
    @last_exchange = @unload(stop, freed, edit mail, network)
    @has_order = false
  } else {
    if stop.has_net {
      @just_missed = sorting.missing_drop(mail, @express, stop.town, @waybill, @rack)
    }

    mail.delay(@just_missed)
    @last_exchange = @swap_bags(stop, freed, edit mail, network)
  }

  (@call, @elapsed, @is_caught_up) = (@call + 1, 0, false)
  @waybill = Waybill.from(@call, @express, network)
  spec before = @rack
  if freed is some(hole) { @rack.free(hole, @waybill.ahead) }
  proof rack.nearest_stay_nearest(
    before,
    @rack,
    @waybill.ahead,
    network.route(@express),
    @call - 1,
    freed,
  )

  // The next bag is hung in another town, so a letter that was taken down here stays down.
  proof network.legs_join_two_towns(@express, @call - 1)
  postmaster.hang_bag(edit mail, @express, @call, network)
}

// Labels the holes by a new waybill, and has a bag hung at the next stop.
fn Train.take_up_route(edit self, edit mail: Mail, network: Network) {
  proved require network.route(@express).is_line_ahead(@call, @waybill.ahead)
  claim identical(self, Train { ..old self, rack: @rack })
  claim has_nearest_nets(@rack, network.route(@express), @call)
  claim has_stayed_put(old mail, mail)

  @relabel(edit mail)
  proof rack.first_stops_are_nearest(@rack, @waybill.ahead, network.route(@express), @call)
  postmaster.hang_bag(edit mail, @express, @call, network)
}

// Frees each hole that isn't labeled for one of the nearest stops, and tips it onto the pile.
fn Train.relabel(edit self, edit mail: Mail) {
  proved require has_no_repeats(@waybill.ahead)
  claim identical(self, Train { ..old self, rack: @rack })
  claim has_first_stops(@rack, @waybill.ahead)
  claim has_stayed_put(old mail, mail)

  nearest = @waybill.ahead[..min(hole_count, @waybill.ahead.size)]
  for hole in 0..hole_count {
    invariant every done in 0..hole { has_near_stop(@rack, done, @waybill.ahead) }

    if @rack.labels[hole] is some(town) and nearest.has(town) { continue }
    mail.hand_over_all(:aboard(@express, :hole(hole)), :aboard(@express, :pile))
    @rack.free(hole, @waybill.ahead)
  }
}
