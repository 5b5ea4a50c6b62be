// The order to unload at the next net. exchange.stet carries it out.
part of train

// The town of the next net that the train will pass. It's none in the shed, or with no nets.
pub fn Train.next_net(self) -> Town? { @waybill.ahead.first() }

// The net that's named is the one where an order would be carried out, since none comes sooner.
pub proof fn next_net_comes_first(train: Train, network: Network) {
  require train.is_ready(network)

  spec route = network.route(train.express)
  claim (train.next_net() is not none) == route.serves_any()
  claim if train.next_net() is some(town) {
    route.has_net_at(route.next_net(train.call, town), town)
      and every sooner in train.call..route.next_net(train.call, town) {
        every other: Town { not route.has_net_at(sooner, other) }
      }
  }

  if train.next_net() is some(town) {
    prove every other: Town {
      if route.serves(other) {
        route.next_net(train.call, town) <= route.next_net(train.call, other)
      }
    }

    prove every sooner in train.call..route.next_net(train.call, town) {
      every other: Town { not route.has_net_at(sooner, other) }
    } by {
      if route.has_net_at(sooner, other) { prove route.serves(other) }
    }
  }
}

// The train has this order, and nothing else about it has changed.
pub spec fn has_only_order(before: Train, after: Train, has_order: Bool) -> Bool {
  identical(after, Train { ..before, has_order })
}

// Gives or withdraws the order to unload. A train with no net to unload at can't have one.
pub fn Train.set_order(edit self, is_given: Bool) {
  claim has_only_order(old self, self, is_given and @next_net() is not none)

  @has_order = is_given and @next_net() is not none
}
