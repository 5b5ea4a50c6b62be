// Each of the hundred thousand letters is a mote of light, which the GPU flies toward the place
// where the rules have put it. Waiting mail circles its town, and a train's mail streams behind it.
import gpu
import graphics { RenderPass }
import math { tau }
import shading { Rgb, Vec2, direction, exp, fract, mix, random, rgb, smoothstep, sqrt, vec2 }
import ../art/colors { envelope_color }
import ../rules/country { Town, town_count }
import ../rules/mail { Mail }
import ../rules/place { Place, place_count }
import ../rules/railway { Railway }
import ../rules/route { Express }
import ./lens { position_of }
import ./towns
import ./track

// A town's ring of waiting mail has this many square miles for each letter.
const room_per_letter: F32 = 0.035

const moonlit = rgb(0.25, 0.5, 1)

// The ring in which a place's motes settle. They shine at `resting` there, and brighter on the way.
// `lag` is roughly how many seconds they take to get there, and `spray` how far they stray.
pub data Roost {
  center: Vec2,
  inner: F32 = 0,
  outer: F32,
  resting: F32 = 0,
  lag: F32 = 1,
  spray: F32 = 0,
}

pub fn roost_for(place: Place, railway: Railway, fraction: F32) -> Roost {
  match place {
    :office(town) => round_town(town, railway.mail.at(place).size)
    :doormat(town) => Roost { center: position_of(town), outer: towns.radius_of(town), spray: 2 }
    :hook(town, express) => Roost {
      center: track.halt(express, town) + vec2(-2, -2),
      outer: 0.7,
      resting: 0.04,
      lag: 0.7,
    }
    :aboard(express, _) => behind_train(express, railway, fraction)
  }
}

fn round_town(town: Town, letters: Int) -> Roost {
  inner = towns.radius_of(town) * 1.1 + 0.3
  outer = 0.6 + sqrt(inner * inner + F32(letters) * room_per_letter * 2 / tau)
  Roost { center: position_of(town), inner, outer, resting: 0.075, lag: 0.9 }
}

fn behind_train(express: Express, railway: Railway, fraction: F32) -> Roost {
  route = railway.network.route(express)
  if not route.is_running() {
    return Roost { center: track.siding(express), outer: 2, resting: 0.05 }
  }

  last_coach = track.behind(railway.train(express), route, 70 - fraction)
  Roost { center: last_coach, outer: 0.3, resting: 0.1, lag: 2.4, spray: 2.6 }
}

pub data Mote { at: Vec2, color: Rgb, shine: F32 }

// A letter's place and its address share one of the `words`, since all of them are sent to the GPU
// for each frame. The address takes the lowest byte.
const address_span = 256

expect town_count <= address_span

pub type Motes {
  motes: gpu.Buffer<Mote>,
  colors: gpu.Buffer<Rgb>,
  words: List<u32>,
  is_placed: Bool = false,
}

pub fn Motes.new(count: Size) -> Motes {
  unlit = Mote { at: Vec2.zero(), color: moonlit, shine: 0 }
  Motes {
    motes: gpu.Buffer.filled_by(count, _ => unlit),
    colors: gpu.Buffer.of(Town.all.map(envelope_color)),
    words: List.filled(count, 0),
  }
}

fn pack(edit words: List<u32>, mail: Mail) {
  for letter, envelope in mail.envelopes {
    words[letter] = u32(mail.places[letter] * address_span + Int(envelope.address))
  }
}

// `seconds` have passed since the last call, and `now` is the time in all.
pub fn Motes.fly(edit self, railway: Railway, fraction: F32, seconds: F32, now: F32) {
  roosts = gpu.Buffer.of(
    List.filled_by(place_count, number => roost_for(Place.numbered(number), railway, fraction))
  )
  pack(edit @words, railway.mail)
  words = gpu.Buffer.of(@words)

  // New motes start where they belong.
  step: F32 = if replace(edit @is_placed, true) { seconds } else { 1000 }
  @motes.each((letter, edit mote) => {
    word = words.items()[letter]
    roost = roosts.items()[word / address_span]

    // Some letters lag more than others and stray further, which draws a crowd out into a plume.
    lag = 0.15 + random(letter *% 3 +% 2)
    stray = direction(F32(letter % 1000)) * (random(letter) * lag * roost.spray)
    goal = roost.perch(letter, now) + stray
    mote.at = goal.mix(mote.at, exp(-step / (lag * roost.lag)))

    // Mail that's at rest is moonlit, and twinkles. Mail on the move shows its envelope's color.
    movement = smoothstep(0.5, 3, (goal - mote.at).length())
    twinkle = 0.6 + fract(random(letter) + now * 0.05).powi(40) * 9
    mote.shine = mix(roost.resting * twinkle, 0.3, movement)
    mote.color = moonlit.mix(@colors.items()[word % address_span], 0.2 + movement * 0.8)
  })
}

// The letter's own spot in the ring, which turns slowly. It lies along one of three spiral arms.
fn Roost.perch(self, letter: Int, now: F32) -> Vec2 {
  (along, across) = (random(letter *% 3), random(letter *% 3 +% 1) - 0.5)
  angle = F32(letter % 3) * tau / 3 - along * 3.4 + now * 0.12 + @center.x
  outward = along + across * across * across * 4 * (0.3 + along)
  @center + direction(angle) * vec2(1, 0.8) * mix(@inner, @outer, outward)
}

// A mote is never much smaller than a pixel. It's dimmed to make up for that, so that the map is
// as bright on any screen.
pub fn Motes.draw(self, edit pass: RenderPass, pixel_size: F32) {
  true_radius: F32 = 0.1
  radius = max(true_radius, pixel_size * 0.9)
  camera = pass.camera

  // One triangle round each mote is much quicker to draw than a hundred thousand quads.
  pass.draw(
    :triangles,
    @motes.size * 3,
    1,
    :add,
    (corner, _) => {
      mote = @motes.items()[corner / 3]
      if mote.shine < 0.002 { return none }
      offset = direction(F32(corner % 3) * tau / 3) * 2
      light = mote.color * (mote.shine * 2 * (true_radius / radius).powi(2))
      (camera.project(mote.at + offset * radius), Speck { offset, light })
    },
    (_, speck, _) => speck.light.with_alpha(smoothstep(1, 0.45, speck.offset.length())),
  )
}

// What's blended across a mote's triangle. `offset` is from its middle, in radii.
data Speck { offset: Vec2, light: Rgb }
