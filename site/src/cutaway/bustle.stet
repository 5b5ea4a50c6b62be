// The motion inside one carriage. The rules sort a letter in an instant, and this draws it out.
import shading { Vec2, mix, random, vec2 }
import ../rules/country { Town }
import ../rules/mail { Letter }
import ../rules/railway { Railway }
import ../rules/route { Express }
import ./stage { clerk_xs, hole_center, pigeonholes, table_y }

const flight_ticks = 24

// A letter that's flying from a clerk's hand to its hole.
pub data Toss { letter: Letter, address: Town, from: Vec2, to: Vec2, age: Int = 0 }

// `pile` follows the number of letters on the table. `effort` goes from 0 at rest to 1 at work.
pub type Bustle {
  pub readonly express: Express,
  pub readonly tosses: List<Toss> = [],
  pub readonly pile: F32 = 0,
  pub readonly effort: F32 = 0,
}

pub fn Bustle.new(express: Express, railway: Railway) -> Bustle {
  pile = railway.mail.at(:aboard(express, :pile)).size
  Bustle { express, pile: F32(pile), effort: F32(min(pile, 1)) }
}

pub fn Bustle.tick(edit self, railway: Railway) {
  train = railway.train(@express)
  @pile = mix(@pile, F32(railway.mail.at(:aboard(@express, :pile)).size), 0.12)
  @effort = mix(@effort, F32(min(train.just_sorted.size, 1)), 0.06)

  for edit toss in @tosses { toss.age += 1 }
  @tosses.retain(toss => toss.age < flight_ticks)
  for turn, letter in train.just_sorted {
    // A letter that was sorted at the last moment may have left the train already.
    :aboard(_, spot) = railway.mail.place_of(letter) else continue
    column = pigeonholes.find(spot) else continue
    @tosses.push(Toss {
      letter,
      address: railway.mail.address_of(letter),
      from: vec2(clerk_xs[turn % train.clerks] + F32(letter % 2) * 5 - 2.5, table_y - 4),
      to: hole_center(column) + vec2(random(letter) * 6 - 3, 1),
    })
  }
}

// Where the letter is, and how far it has flown, from 0 to 1. A longer throw has a higher arc.
pub fn Toss.flight(self, fraction: F32) -> (Vec2, F32) {
  flown = (F32(@age) + fraction) / F32(flight_ticks)
  arc = (1 + (@to.x - @from.x).abs() * 0.1) * (0.4 + random(@letter + 1) * 0.8)
  (@from.mix(@to, flown) - vec2(0, 4 * arc * flown * (1 - flown)), flown)
}
