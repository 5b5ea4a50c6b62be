// Where every letter is. Other modules can only move a letter by the methods here, so the rules
// that these keep hold whatever the trains and the clerks do.
import ./country { Town }
import ./network { Network }
import ./place { Place, PlaceNumber, is_handover, place_count }

// A letter is known by its number.
pub type Letter = Size

// `postmark` is the number of nights that had ended when the letter was written.
pub data Envelope { sender: Town, address: Town, postmark: Size = 0 }

// It was written on an earlier night.
fn Envelope.is_overdue(self, tonight: Size) -> Bool { @postmark < tonight }

// `heaps` lists the letters in each place. For each letter, `places` says which heap it's in, and
// `depths` how far up that heap it lies. `delays` says whether it has been held up by the town or
// train that has it: left behind by a full bag, or carried past its drop. `tonight` is the postmark
// of the latest letters. `is_in_order` says which heaps are known to have their oldest letters on
// top.
pub type Mail {
  pub readonly envelopes: List<Envelope>,
  pub readonly places: List<PlaceNumber>,
  pub readonly delays: List<Bool>,
  pub readonly tonight: Size = 0,
  depths: List<Size>,
  heaps: List<List<Letter>>,
  is_in_order: List<Bool> = List.filled(place_count, false),
}
  claim @heaps.size == place_count and @places.size == @envelopes.size == @depths.size
  claim @delays.size == @envelopes.size
  // Every letter is in the heap where it's said to be.
  claim every letter, number in @places { @heaps[number].get(@depths[letter]) == letter }
  // A heap holds nothing else, so no letter is in two heaps, or in one heap twice.
  claim every number, heap in @heaps {
    every depth, letter in heap { @places.get(letter) == number and @depths[letter] == depth }
  }
  claim every number, heap in @heaps { heap.size == @places.count_of(number) }
  // Nobody gets another town's mail.
  claim every letter, number in @places {
    if Place.numbered(number) is :doormat(town) { @envelopes[letter].address == town }
  }
  // A delivered letter has no delay to pass on to its reply.
  claim every letter, number in @places {
    if Place.numbered(number) is :doormat(_) { not @delays[letter] }
  }
  claim @is_in_order.size == place_count and every number, heap in @heaps {
    if @is_in_order[number] { has_oldest_on_top(heap, @envelopes, @tonight) }
  }

// The order in which letters are sorted. The greatest is the oldest. Tonight's letters are all
// equals, but overdue ones go by number as well, or those of one night could take turns at making
// each other miss their drops.
fn seniority(letter: Letter, envelopes: [Envelope], tonight: Size) -> (Int, Int) {
  envelope = envelopes[letter]
  (-envelope.postmark, if envelope.is_overdue(tonight) { -letter } else { 0 })
}

spec fn has_oldest_on_top(heap: [Letter], envelopes: [Envelope], tonight: Size) -> Bool {
  every depth, upper in heap {
    every lower in 0..depth {
      seniority(heap[lower], envelopes, tonight) <= seniority(upper, envelopes, tonight)
    }
  }
}

pub fn Mail.new() -> Mail {
  claim result.size() == 0

  Mail { envelopes: [], places: [], delays: [], depths: [], heaps: List.filled(place_count, []) }
}

pub fn Mail.size(self) -> Int { @envelopes.size }

pub fn Mail.address_of(self, letter: Letter) -> Town {
  require letter < @size()
  claim never panics

  @envelopes[letter].address
}

pub fn Mail.postmark_of(self, letter: Letter) -> Size {
  require letter < @size()
  claim never panics

  @envelopes[letter].postmark
}

pub fn Mail.is_overdue(self, letter: Letter) -> Bool { @envelopes[letter].is_overdue(@tonight) }

pub fn Mail.place_of(self, letter: Letter) -> Place {
  require letter < @size()
  claim never panics

  Place.numbered(@places[letter])
}

// The letters in a place, from the bottom of the heap up.
pub fn Mail.at(self, place: Place) -> [Letter] {
  claim every letter in result { letter < @size() and @place_of(letter) == place }
  claim result.size == @places.count_of(place.number())
  claim if result.is_empty() {
    every letter in 0..@size() { @place_of(letter) != place }
  }

  @heaps[place.number()]
}

// Nothing has changed but the order within the heaps.
spec fn has_only_shuffled(before: Mail, after: Mail) -> Bool {
  (after.envelopes, after.places, after.delays, after.tonight)
    == (before.envelopes, before.places, before.delays, before.tonight)
}

// The letter is no newer than the other. If they're overdue from one night, its number is no
// higher.
pub spec fn Mail.goes_before(self, letter: Letter, other: Letter) -> Bool {
  @postmark_of(letter) <= @postmark_of(other)
    and if @postmark_of(letter) == @postmark_of(other) < @tonight { letter <= other }
}

// The letter in a place that has most seniority, or the topmost of equals. It leaves the heap in
// order, so that taking one letter after another needs no search.
pub fn Mail.most_senior(edit self, place: Place) -> Letter? {
  claim has_only_shuffled(old self, self)
  claim (result is none) == (old self).at(place).is_empty()
  claim if result is some(letter) {
    letter < @size() and @place_of(letter) == place and every other in 0..@size() {
      if @place_of(other) == place { @goes_before(letter, other) }
    }
  }

  if not @is_in_order[place.number()] { @put_in_order(place.number()) }
  @at(place).last()
}

fn Mail.put_in_order(edit self, number: PlaceNumber) {
  claim has_only_shuffled(old self, self)
  claim @is_in_order[number]

  var heap = replace(edit @heaps[number], [])
  heap.sort_by(letter => seniority(letter, @envelopes, @tonight))
  prove every i, a in heap {
    every j, b in heap { i == j or a != b }
  }

  for depth, letter in heap {
    invariant @depths.size == @envelopes.size
    invariant every done in 0..depth { @depths[heap[done]] == done }
    invariant every other, at in @places { at == number or @depths[other] == (old @depths)[other] }

    @depths[letter] = depth
  }

  (@heaps[number], @is_in_order[number]) = (heap, true)
}

// The first rule of the world, said without the bookkeeping.
pub proof fn is_in_exactly_one_place(mail: Mail, letter: Letter, place: Place) {
  require letter < mail.size()
  claim mail.at(place).has(letter) == (place == mail.place_of(letter))
  claim every i, a in mail.at(place) {
    every j, b in mail.at(place) { i == j or a != b }
  }
}

// Hands a new letter in at its sender's post office.
pub fn Mail.post(edit self, envelope: Envelope) {
  claim @envelopes == old @envelopes + [envelope]
  claim @places == old @places + [Place.office(envelope.sender).number()]

  office = Place.office(envelope.sender).number()
  @depths.push(@heaps[office].size)
  @heaps[office].push(@envelopes.size)
  @is_in_order[office] = false
  @places.push(office)
  @delays.push(false)
  @envelopes.push(envelope)
}

// The letters in the place whose address is one of those chosen.
pub fn Mail.chosen_at(self, place: Place, is_chosen: [Bool]) -> List<Letter> {
  claim every letter in result { letter < @size() and @place_of(letter) == place }
  claim every letter in 0..@size() {
    result.has(letter) == (@place_of(letter) == place and is_chosen[Int(@address_of(letter))])
  }

  @at(place).filter(letter => is_chosen[Int(@address_of(letter))])
}

pub fn Mail.delay(edit self, letters: [Letter]) {
  proved require every letter in letters {
    letter < @size() and @place_of(letter) is not :doormat(_)
  }

  claim identical(self, Mail { ..old self, delays: @delays })
  claim every letter, was_delayed in old @delays {
    @delays[letter] == (was_delayed or letters.has(letter))
  }

  for letter in letters { @delays[letter] = true }
}

// The letter is now in this place, and its delay is over if it has changed hands. Nothing else has
// changed.
spec fn has_moved(before: Mail, after: Mail, letter: Letter, to: Place) -> Bool {
  is_delayed = before.delays[letter] and to.holder() == before.place_of(letter).holder()
  after.envelopes == before.envelopes
    and after.delays == before.delays.with_item_at(letter, is_delayed)
    and after.places == before.places.with_item_at(letter, to.number())
    and every other in 0..after.size() {
      after.place_of(other) == if other == letter { to } else { before.place_of(other) }
    }
}

pub fn Mail.hand_over(edit self, letter: Letter, to: Place) {
  proved require letter < @size() and is_handover(@place_of(letter), to)
  claim has_moved(old self, self, letter, to)
  claim if old @place_of(letter) is :aboard(_, _) { @place_of(letter) is :aboard(_, _) }

  @move(letter, to)
}

pub fn Mail.hand_over_all(edit self, from: Place, to: Place) {
  proved require is_handover(from, to) and from != to
  claim @envelopes == old @envelopes and @at(from).is_empty()
  claim if from.holder() == to.holder() { @delays == old @delays }
  claim every letter in 0..@size() {
    was = (old self).place_of(letter)
    @place_of(letter) == if was == from { to } else { was }
  }

  while @at(from).last() is some(letter) {
    invariant @envelopes == old @envelopes and every other in 0..@size() {
      was = (old self).place_of(other)
      @place_of(other) == was or (was == from and @place_of(other) == to)
    }

    @hand_over(letter, to)
  }
}

// This is the only way off a train. Every caller has to prove that the town is the letter's
// address, or has an onward connection to it by other trains.
pub fn Mail.drop(edit self, letter: Letter, town: Town, network: Network) {
  proved require letter < @size()
  proved require @place_of(letter) is :aboard(express, _)
    and network.connects(express, town, @address_of(letter))
  spec landing = if old @address_of(letter) == town { Place.doormat(town) } else { :office(town) }
  claim has_moved(old self, self, letter, landing)

  @move(letter, if @address_of(letter) == town { :doormat(town) } else { :office(town) })
}

// Letters with an earlier postmark are overdue from now on.
pub fn Mail.begin_night(edit self, postmark: Size) {
  claim identical(self, Mail { ..old self, tonight: postmark, is_in_order: @is_in_order })

  (@tonight, @is_in_order) = (postmark, List.filled(place_count, false))
}

// A letter that has been delivered becomes its own reply, so there are always as many letters.
pub fn Mail.answer(edit self, letter: Letter, town: Town, postmark: Size) {
  proved require letter < @size() and @place_of(letter) == :doormat(town)
  spec reply = Envelope { sender: town, address: old @envelopes[letter].sender, postmark }
  claim @envelopes == (old @envelopes).with_item_at(letter, reply)
  claim @places == (old @places).with_item_at(letter, Place.office(town).number())
  claim @delays == old @delays and not @delays[letter]

  @move(letter, :office(town))
  @envelopes[letter] = Envelope { sender: town, address: @envelopes[letter].sender, postmark }
}

// The top letter of the old heap fills the gap, so a move takes the same time from any depth.
fn Mail.move(edit self, letter: Letter, to: Place) {
  proved require letter < @size()
  proved require if to is :doormat(town) { @address_of(letter) == town }
  claim has_moved(old self, self, letter, to)

  if to.holder() != @place_of(letter).holder() { @delays[letter] = false }
  (from, depth) = (@places[letter], @depths[letter])
  _ = @heaps[from].swap_remove(depth)
  if @heaps[from].get(depth) is some(filler) {
    (@depths[filler], @is_in_order[from]) = (depth, false)
  }

  number = to.number()
  @depths[letter] = @heaps[number].size
  @heaps[number].push(letter)
  @is_in_order[number] = false
  @places[letter] = number
}
