// What the clerks take up next: which letters go from the bags and bundles onto the sorting pile,
// and when. Of those on the pile, they always sort the oldest first.
import ./country { Town }
import ./mail { Letter, Mail }
import ./place { Spot, hole_count }
import ./route { Express }
import ./sorting { Waybill, has_only_sorted }

// It takes the clerks this many ticks to clear the net after a stop.
pub const clearing_ticks = 30

// The places where letters wait to go on the pile.
const tied_up = [Spot.bags, :bundle(:soon), :bundle(:later)]

// When a letter in one of those goes on the pile. `at_once` is straight after a stop, however much
// is there already, and `when_untied` is with the rest of its bag or bundle.
type Turn = at_once | when_untied | not_yet

// An overdue letter stays in its bundle until it has a hole. One that has no way would otherwise be
// sorted ahead of the rest, every time.
table turn_of(spot: Spot, is_overdue: Bool, has_hole: Bool) -> Turn {
  _          | true | true  => :at_once
  :bundle(_) | true | false => :not_yet
  _          | _    | _     => :when_untied
}

// Call this on each tick, `elapsed` ticks after the last stop. `is_caught_up` notes that nothing
// was worth untying, which saves looking again until the holes have changed.
pub fn take_up(
  edit mail: Mail,
  express: Express,
  waybill: Waybill,
  elapsed: Int,
  edit is_caught_up: Bool,
) {
  claim has_only_sorted(old mail, mail, express)

  if elapsed < clearing_ticks { return }

  // The pile can run out at any time, so this is asked on every tick.
  if mail.at(:aboard(express, :pile)).is_empty() and not is_caught_up {
    is_caught_up = not refill(edit mail, express, waybill)
  }

  // It's a stop that brings a new bag and relabels a hole, so this is done just once after each.
  if elapsed == clearing_ticks { fetch_overdue(edit mail, express, waybill) }
}

// Unties the bag or bundle that's most urgent. Returns false if there's nothing to do.
fn refill(edit mail: Mail, express: Express, waybill: Waybill) -> Bool {
  claim has_only_sorted(old mail, mail, express)

  near = near_drops(waybill)
  choices = tied_up.filter_map(spot => (spot, try urgency(mail, express, spot, near)))
  (chosen, _) = choices.min_by(choice => choice.1) else return false
  tip(edit mail, express, chosen, near, turn => turn != :not_yet)
  true
}

fn fetch_overdue(edit mail: Mail, express: Express, waybill: Waybill) {
  claim has_only_sorted(old mail, mail, express)

  near = near_drops(waybill)
  for spot in tied_up {
    tip(edit mail, express, spot, near, turn => turn == :at_once)
  }
}

// For each address whose drop has a hole, how many other drops come before it.
fn near_drops(waybill: Waybill) -> List<Int?> {
  Town.all.map(address => {
    drops = try waybill.drops_before(address)
    if drops < hole_count { drops } else { none }
  })
}

// The least is the most urgent. Older mail comes first, or busy clerks would never get back to it.
data Urgency { postmark: Size, drops_before: Int }
Urgency is Ordered

// A bundle isn't worth untying until something in it has a hole, but a bag is always worth opening.
// Its distant mail counts as being for the last stop that has one.
fn urgency(mail: Mail, express: Express, spot: Spot, near: [Int?]) -> Urgency? {
  distant: Int? = if spot == :bags { hole_count - 1 } else { none }
  mail.at(:aboard(express, spot))
    .filter_map(letter => Urgency {
      postmark: mail.postmark_of(letter),
      drops_before: near[Int(mail.address_of(letter))] else try distant,
    })
    .min()
}

// Moves the letters whose turn it is from a bag or a bundle onto the pile.
fn tip(edit mail: Mail, express: Express, spot: Spot, near: [Int?], is_due: fn(Turn) -> Bool) {
  proved require spot is not :hole(_)
  claim has_only_sorted(old mail, mail, express)

  letters = mail.at(:aboard(express, spot)).filter(letter => {
    has_hole = near[Int(mail.address_of(letter))] is not none
    is_due(turn_of(spot, mail.is_overdue(letter), has_hole))
  })

  for letter in reverse letters { mail.hand_over(letter, :aboard(express, :pile)) }
}
