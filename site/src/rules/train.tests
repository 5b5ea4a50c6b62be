import ./mail { Envelope }
import ./pile { clearing_ticks }
import ./testing/probes { letters_aboard }
import ./testing/samples { long_line, network_of }

// The Highlander alone, as it comes up to its first stop.
type Run { mail: Mail, network: Network, train: Train }

fn Run.new(routes: [Route], posted: [(Town, Town, Int)], clerks: Clerks = 4) -> Run {
  var mail = Mail()
  for (sender, address, count) in posted {
    for _ in 0..count { mail.post(Envelope { sender, address }) }
  }

  network = network_of(routes)
  train = Train(:highlander, 0, clerks, edit mail, network)
  Run { mail, network, train }
}

fn Run.tick(edit self, ticks: Int) {
  for _ in 0..ticks { @train.tick(edit @mail, @network) }
}

fn Run.pass(edit self, town: Town) -> Exchange {
  loop {
    @tick(1)
    if @train.elapsed == 0 and @train.last_exchange is some(last) and last.stop.town == town {
      return last
    }
  }
}

fn Run.count(self, place: Place) -> Int { @mail.at(place).size }

test "a bag is hung, snatched, sorted and dropped" {
  var run = Run([long_line], [(:tarn, :ravenby, 30), (:tarn, :crewdon, 20)])
  expect run.count(:hook(:tarn, :highlander)) == 50
  expect run.pass(:tarn).snatched == 50
  expect run.count(:aboard(:highlander, :bags)) == 50

  expect run.pass(:ravenby).dropped == 30
  expect run.count(:doormat(:ravenby)) == 30
  expect run.count(:aboard(:highlander, :hole(run.train.rack.hole_for(:crewdon) else 0))) == 20
}

test "distant mail waits in mixed bundles, and is sorted again once it has a hole" {
  var run = Run([long_line], [(:tarn, :kingsmere, 7), (:tarn, :ryemouth, 5), (:tarn, :dovering, 3)])
  _ = run.pass(:tarn)
  run.tick(100)
  expect run.count(:aboard(:highlander, :bundle(:soon))) == 12
  expect run.count(:aboard(:highlander, :bundle(:later))) == 3

  _ = run.pass(:ravenby)
  run.tick(100)
  expect run.train.rack.labels[1] == :kingsmere
  expect run.count(:aboard(:highlander, :hole(1))) == 7
  expect run.count(:aboard(:highlander, :bundle(:soon))) == 5

  _ = run.pass(:dovering)
  expect [Town.kingsmere, :ryemouth, :dovering].map(town => run.count(:doormat(town))) == [7, 5, 3]
}

test "letters that miss their drop ride on to another connection" {
  branch = Route.through([:ravenby, :millbeck, :crewdon])
  var run = Run([long_line, branch], [(:tarn, :millbeck, 800)], clerks: 1)
  _ = run.pass(:tarn)
  first = run.pass(:ravenby)
  expect first.dropped == (308 - clearing_ticks) * letters_per_clerk
  expect first.missed == 800 - first.dropped
  expect run.pass(:crewdon).dropped == first.missed
  expect run.count(:office(:crewdon)) == first.missed
}

test "a bag holds only so much, and leaves out mail that has no connection" {
  run = Run([long_line], [(:tarn, :crewdon, bag_capacity + 5), (:tarn, :skerrow, 9)])
  expect run.count(:hook(:tarn, :highlander)) == bag_capacity
  expect run.count(:office(:tarn)) == 14
}

test "mail waits for a train that's going its way" {
  var run = Run([long_line], [(:ravenby, :tarn, 10)])
  expect run.pass(:ravenby).snatched == 0
  expect run.pass(:ravenby).snatched == 10
}

test "mail takes a train that's going the wrong way, if waiting would be no quicker" {
  // Thornby is 308 ticks from each end, so the run to Elmstead and back equals the usual wait.
  var even = Run([Route.through([:whitsea, :thornby, :elmstead])], [(:thornby, :whitsea, 10)])
  expect even.pass(:thornby).snatched == 10

  // Fenwick is a little further off, so the mail waits for the train to come back.
  var uneven = Run([Route.through([:whitsea, :thornby, :fenwick])], [(:thornby, :whitsea, 10)])
  expect uneven.pass(:thornby).snatched == 0
  expect uneven.pass(:thornby).snatched == 10
}

test "nothing is snatched without a hook, or dropped without a net" {
  var bare = long_line
  bare.stops[1] = Stop { town: :ravenby, has_hook: false, has_net: false }
  var run = Run([bare], [(:tarn, :ravenby, 10), (:ravenby, :crewdon, 10)])
  expect run.pass(:ravenby) == Exchange { stop: bare.stops[1] }
  expect run.train.rack.hole_for(:ravenby) is none
  expect run.count(:office(:tarn)) == 10 and run.count(:office(:ravenby)) == 10
}

test "clerks who have caught up go back to a bundle when a change gives it a hole" {
  var run = Run([long_line], [(:tarn, :kingsmere, 7)])
  _ = run.pass(:tarn)
  run.tick(100)
  expect run.count(:aboard(:highlander, :bundle(:soon))) == 7

  var sparse = long_line
  sparse.stops[2].has_net = false
  run.network = network_of([sparse])
  run.train.replan(long_line, edit run.mail, run.network)
  run.tick(10)
  expect run.train.rack.labels[2] == :kingsmere and run.count(:aboard(:highlander, :hole(2))) == 7
}

test "a letter whose connection has gone is kept out of the net, and isn't counted as dropped" {
  branch = Route.through([:ravenby, :millbeck])
  var run = Run([long_line, branch], [(:tarn, :millbeck, 7), (:tarn, :ravenby, 3)])
  _ = run.pass(:tarn)
  run.tick(100)
  expect run.count(:aboard(:highlander, :hole(1))) == 10

  run.network = network_of([long_line])
  run.train.replan(long_line, edit run.mail, run.network)
  expect run.pass(:ravenby).dropped == 3
  expect run.count(:office(:ravenby)) == 0 and run.count(:aboard(:highlander, :pile)) == 7
}

test "letters that miss their drop aren't put off where no other train calls" {
  var run = Run([long_line], [(:tarn, :ravenby, 800)], clerks: 1)
  _ = run.pass(:tarn)
  expect run.pass(:ravenby).missed == 244
  expect run.pass(:crewdon).dropped == 0
  expect run.pass(:ravenby).dropped == 244
}

test "letters ride on to the next junction if the other train stops calling at theirs" {
  var run =
    Run([long_line, Route.through([:ravenby, :millbeck, :crewdon])], [(:tarn, :millbeck, 7)])
  _ = run.pass(:tarn)
  run.tick(100)

  run.network = network_of([long_line, Route.through([:millbeck, :crewdon])])
  run.train.replan(long_line, edit run.mail, run.network)
  expect run.pass(:ravenby).dropped == 0
  expect run.pass(:crewdon).dropped == 7
}

test "a full bag leaves the newest letters behind, wherever they lie in the heap" {
  var mail = Mail()
  for number in 0..2 * bag_capacity {
    mail.post(Envelope { sender: :tarn, address: :crewdon, postmark: number % 2 })
  }

  _ = Train(:highlander, 0, 1, edit mail, network_of([long_line]))
  expect mail.at(:hook(:tarn, :highlander)).map(letter => mail.postmark_of(letter))
    == List.filled(bag_capacity, 0)
}

fn Run.count_delayed(self, place: Place) -> Int {
  @mail.at(place).count(letter => @mail.delays[letter])
}

test "a full bag leaves behind just the mail that's bagged for its train, until that boards" {
  posted = [
    (Town.ravenby, Town.crewdon, 2 * bag_capacity + 5),
    (:ravenby, :tarn, 7),
    (:ravenby, :skerrow, 9),
  ]
  var run = Run([long_line], posted)
  expect run.pass(:ravenby).left_behind == bag_capacity + 5
  expect run.count_delayed(:office(:ravenby)) == bag_capacity + 5

  // A letter on the hook is still left behind. On the way back Tarn's mail is bagged too, and a
  // letter that's left again is counted again.
  _ = run.pass(:dovering)
  _ = run.pass(:crewdon)
  expect run.count_delayed(:hook(:ravenby, :highlander)) == bag_capacity - 7
  expect run.pass(:ravenby).left_behind == 5 + 7
  expect run.count_delayed(:aboard(:highlander, :bags)) == 0
}

test "mail that comes in after the bag is hung is left behind only if that bag is full" {
  (hung, left) = each((bag_capacity - 1, 0), (bag_capacity, 3))
  var run = Run([long_line], [(:tarn, :crewdon, hung)])
  for _ in 0..3 { run.mail.post(Envelope { sender: :tarn, address: :crewdon }) }
  expect run.pass(:tarn).left_behind == run.count_delayed(:office(:tarn)) == left
}

test "a letter that misses its drop is delayed until it leaves the train, even once it's sorted" {
  branch = Route.through([:ravenby, :millbeck, :crewdon])
  var run = Run([long_line, branch], [(:tarn, :millbeck, 800)], clerks: 1)
  _ = run.pass(:tarn)
  expect run.pass(:ravenby).missed == 244
  run.tick(300)
  expect run.count_delayed(:aboard(:highlander, :hole(2))) == 244
  _ = run.pass(:crewdon)
  expect not run.mail.delays.has(true)
}

fn Run.unload(edit self, town: Town) -> Exchange {
  expect @train.next_net() == town
  @train.set_order(true)
  @pass(town)
}

// From Crewdon, this runs to the towns at the far end of the long line.
const far_branch = Route.through([:crewdon, :lydport, :ryemouth, :dovering])

test "a train unloads its holes, bundles, pile and bags, and nothing misses its drop" {
  var posted: List<(Town, Town, Int)> = [(:ravenby, :crewdon, 7)]
  for _ in 0..400 {
    for town in [Town.crewdon, :lydport, :ryemouth, :dovering] { posted.push((:tarn, town, 1)) }
  }

  var run = Run([long_line, far_branch], posted, clerks: 1)
  _ = run.pass(:ravenby)
  run.tick(long_line.leg_time(2) - 1)
  expect [Spot.bags, :pile, :bundle(:soon), :hole(2), :hole(0)].all(
    spot => run.count(:aboard(:highlander, spot)) > 0
  )

  expect run.unload(:crewdon)
    == Exchange { stop: long_line.stops[2], has_unloaded: true, dropped: 1607 }
  expect run.count(:doormat(:crewdon)) == 407 and run.count(:office(:crewdon)) == 1200
  expect letters_aboard(run.mail, :highlander).is_empty() and not run.mail.delays.has(true)
}

test "a train that unloads keeps the mail that no other train could carry on, and delivers it" {
  posted = [(Town.tarn, Town.ravenby, 3), (:tarn, :millbeck, 5), (:tarn, :dovering, 7)]
  var run = Run([long_line, Route.through([:ravenby, :millbeck])], posted)
  _ = run.pass(:tarn)
  expect run.unload(:ravenby)
    == Exchange { stop: long_line.stops[1], has_unloaded: true, dropped: 8, kept: 7 }
  expect run.count(:aboard(:highlander, :bundle(:later))) == 7 and not run.mail.delays.has(true)
  expect not run.train.has_order and run.pass(:dovering).dropped == 7
}

test "a letter that's kept aboard isn't left in the hole that gets a new label" {
  var run = Run([long_line, Route.through([:ravenby, :millbeck])], [(:tarn, :millbeck, 7)])
  _ = run.pass(:tarn)
  run.tick(100)
  run.network = network_of([long_line])
  run.train.replan(long_line, edit run.mail, run.network)
  expect run.unload(:ravenby).kept == run.count(:aboard(:highlander, :pile)) == 7
}

test "a letter that missed its drop is still delayed if it's kept aboard" {
  var run = Run([long_line], [(:tarn, :ravenby, 800)], clerks: 1)
  expect run.pass(:ravenby).missed == 244
  expect run.unload(:crewdon).kept == run.mail.delays.count(is_delayed => is_delayed) == 244
}

test "a train that unloads snatches no bag, and leaves nothing behind that wasn't already" {
  var run = Run([long_line], [(:tarn, :ravenby, bag_capacity + 5)])
  expect run.unload(:tarn) == Exchange { stop: long_line.stops[0], has_unloaded: true }
  expect run.count(:office(:tarn)) == bag_capacity + 5 and not run.mail.delays.has(true)

  expect run.pass(:tarn).left_behind == 5
  _ = run.pass(:dovering)
  _ = run.pass(:ravenby)
  expect run.count_delayed(:hook(:tarn, :highlander)) == 5
  _ = run.unload(:tarn)
  expect run.count_delayed(:office(:tarn)) == 5
}

test "an order waits for a net, which needs no hook, and is then spent" {
  var route = long_line
  (route.stops[0].has_net, route.stops[1].has_hook) = (false, false)
  var run = Run([route], [(:tarn, :ravenby, bag_capacity), (:crewdon, :ashwick, 9)], clerks: 1)
  expect run.unload(:ravenby).dropped == bag_capacity
  expect not run.train.has_order and run.pass(:crewdon).snatched == 9
}
