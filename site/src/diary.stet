// The story of one letter, written down as it goes.
import ./rules/country { Town }
import ./rules/mail { Envelope, Letter }
import ./rules/place { Place }
import ./rules/railway { Railway }
import ./rules/route { Express }
import ./rules/standing { Lot }

const subjects: List<Text> = [
  "A proposal of marriage",
  "An overdue bill for coal",
  "News of a new baby",
  "A seed catalog",
  "An apology, much rewritten",
  "The next move in a game of chess",
  "A postal order for ten shillings",
  "A recipe for damson jam",
  "A complaint about geese",
  "An offer of work",
  "A pressed violet, and no note",
  "The results of an examination",
  "An invitation to stay",
  "Gossip, four pages of it",
]

const kept_entries = 6

// `time` is the railway's time when it happened.
pub data Entry { time: Int, text: Text }

pub data Diary {
  letter: Letter,
  envelope: Envelope,
  place: Place,
  lot: Lot,
  is_reply: Bool = false,
  entries: List<Entry> = [],
}

// Picks a letter whose story is about to get going, if there is one: in this train's next bag, or
// else anywhere on its way. `luck` chooses among them.
pub fn Diary.begin(railway: Railway, express: Express, luck: Size) -> Diary? {
  mail = railway.mail
  var letters = Town.all.flat_map(town => mail.at(:hook(town, express)))
  if letters.is_empty() {
    for letter in 0..mail.size() {
      if mail.place_of(letter) is not :doormat(_) { letters.push(letter) }
    }
  }

  if letters.is_empty() { return none }
  letter = letters[luck % letters.size]
  var diary = Diary {
    letter,
    envelope: mail.envelopes[letter],
    place: mail.place_of(letter),
    lot: Lot.of(mail, letter),
  }

  diary.write(railway, describe(diary.place, railway))
  diary
}

pub fn Diary.subject(self) -> Text {
  if @is_reply { "A reply, by return of post" } else { subjects[@letter % subjects.size] }
}

// Call this after each of the railway's ticks.
pub fn Diary.keep(edit self, railway: Railway) {
  now = railway.mail.place_of(@letter)
  if railway.mail.envelopes[@letter] != @envelope {
    (@envelope, @is_reply, @entries) = (railway.mail.envelopes[@letter], true, [])
  }

  if now != @place { @write(railway, describe(now, railway)) }
  (@place, @lot) = (now, Lot.of(railway.mail, @letter))

  :aboard(express, _) = now else return
  train = railway.train(express)
  if train.just_missed.has(@letter) and train.last_exchange is some(last) {
    @write(railway, "Missed its drop at {last.stop.town.title}, and rides on")
  }
}

fn Diary.write(edit self, railway: Railway, text: Str) {
  @entries.push(Entry { time: railway.time, text })
  if @entries.size > kept_entries { _ = @entries.remove(0) }
}

fn describe(place: Place, railway: Railway) -> Text {
  match place {
    :office(town) => "Waiting in {town.title} post office"
    :doormat(town) => "Delivered in {town.title}"
    :hook(town, _) => "Hung on the hook at {town.title}"
    :aboard(express, :bags) => "Snatched by the {express.title}"
    :aboard(_, :pile) => "Tipped on the sorting pile"
    :aboard(_, :bundle(_)) => "Tied into a mixed bundle"
    :aboard(express, :hole(hole)) =>
      "Sorted for {railway.train(express).rack.labels[hole]?.title else "later"}"
  }
}
