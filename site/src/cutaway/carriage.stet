// The inside of the sorting carriage. Bags come in at the right, and work their way left.
import shading { Rgb, Vec2, exp, mix, random, rgb, saturate, sin, smoothstep, sqrt, vec2 }
import ../art/colors { envelope_color }
import ../art/sketch { Sketch }
import ../rules/mail { Mail }
import ../rules/place { Place }
import ../rules/postmaster { bag_capacity }
import ../rules/railway { Railway }
import ../rules/train { Train }
import ./bustle { Bustle }
import ./clerks { Clerk }
import ./lineside
import ./stage {
  carriage_left, ceiling_y, door_x, floor_y, hole_center, hole_size, pigeonholes, table_y,
}

const oak = rgb(0.3, 0.14, 0.05)
const boards = rgb(0.25, 0.16, 0.08)
const paper = rgb(0.85, 0.8, 0.66)
const lamp = vec2(2, -25.5)

// A full pigeonhole shows this many envelopes, in three stacks.
const stack_size = 42
const stack_spacing: F32 = 3.05
const envelope_thickness: F32 = 0.45

// The door is open, so the wall stops short of it on each side.
const door_half_width: F32 = 4.3

// The lamps hang over the table, and the corners fall away into shadow.
pub fn light_at(at: Vec2) -> Rgb {
  over_table = exp(((at - vec2(-33, -19)) / vec2(38, 11)).length_squared() * -1)
  rgb(1, 0.8, 0.58) * (0.36 + over_table * 0.85 + exp((at - lamp).length_squared() / -130) * 0.9)
}

pub fn sketch(railway: Railway, bustle: Bustle, seconds: F32, fraction: F32) -> Sketch {
  train = railway.train(bustle.express)
  staff = List.filled_by(train.clerks, number => Clerk { number, effort: bustle.effort, seconds })

  var inside = Sketch()
  add_walls(edit inside)
  add_lamp(edit inside, seconds)
  add_rack(edit inside, train, railway.mail)
  add_bags(edit inside, train, railway.mail, fraction)
  add_tosses(edit inside, bustle, fraction)
  for clerk in staff { clerk.add_body(edit inside) }
  add_table(edit inside, bustle, railway.mail)
  for clerk in staff { clerk.add_arms(edit inside) }
  inside
}

fn add_walls(edit inside: Sketch) {
  (door_left, door_right) = (door_x - door_half_width, door_x + door_half_width)
  inside.panel(carriage_left, ceiling_y, door_left, floor_y, boards)
  inside.panel(door_left - 1, ceiling_y, door_right + 2, -23, boards)
  inside.panel(carriage_left, -13.5, door_left, floor_y, rgb(0.05, 0.11, 0.08), shade: 0.5)
  for plank in 0..30 {
    inside.box(vec2(-66 + F32(plank) * 2.5, -18.2), vec2(0.12, 23.4), oak * 0.2, alpha: 0.3)
  }

  inside.panel(carriage_left, -13.8, door_left, -13.3, oak)

  inside.panel(door_left - 0.7, -23.6, door_left, floor_y, oak)
  inside.panel(door_right, -23.6, door_right + 2, floor_y, oak)
  inside.panel(door_left - 0.7, -23.6, door_right + 2, -22.8, oak)
  lineside.add_mesh(edit inside, vec2(door_x - 2, -16), vec2(4.4, 9))
}

fn add_lamp(edit inside: Sketch, seconds: F32) {
  bulb = lamp + vec2(sin(seconds * 2.3) * 0.5, 0)
  inside.line(vec2(lamp.x, ceiling_y), bulb, 0.2, oak * 0.1)
  inside.disc(bulb, 0.8, rgb(5, 4, 2.6))
  inside.gable(bulb, vec2(4.4, 1.7), rgb(0.02, 0.16, 0.07))
}

fn add_rack(edit inside: Sketch, train: Train, mail: Mail) {
  inside.panel(-66, ceiling_y, -2.3, -19.2, oak, shade: 0.3)
  for column, spot in pigeonholes {
    center = hole_center(column)
    inside.box(center, hole_size, oak * 0.045, rounding: 0.3, shade: -2.5)
    add_stack(edit inside, center, mail, :aboard(train.express, spot))
    if spot is :bundle(_) {
      add_string(edit inside, center, mail.at(:aboard(train.express, spot)).size)
    }
  }
}

// Each envelope that's drawn is one of those that are really there. It stands for more of them as
// the hole fills, so that a handful shows and thousands still fit.
fn add_stack(edit inside: Sketch, center: Vec2, mail: Mail, place: Place) {
  letters = mail.at(place)
  for k in 0..stack_size {
    letter = letters.get(k * k) else return
    x = F32((k + 1) % 3 - 1) * stack_spacing + random(letter) * 0.4 - 0.2
    at = center + vec2(x, 3 - F32(k / 3) * envelope_thickness)
    inside.box(at, vec2(2.6, 0.38), envelope_color(mail.address_of(letter)))
  }
}

// Mixed mail is tied up in bundles.
fn add_string(edit inside: Sketch, center: Vec2, letters: Int) {
  if letters < 9 { return }
  height = min(sqrt(F32(letters)), F32(stack_size)) / 3 * envelope_thickness
  for column in -1..=1 {
    foot = center + vec2(F32(column) * stack_spacing, 3.1)
    inside.line(foot, foot - vec2(0, height), 0.25, rgb(0.3, 0.02, 0.01))
  }
}

fn add_tosses(edit inside: Sketch, bustle: Bustle, fraction: F32) {
  for toss in bustle.tosses {
    (at, flown) = toss.flight(fraction)
    size = vec2(1.15, 0.72) * smoothstep(1.1, 0.85, flown)
    inside.box(
      at,
      size,
      envelope_color(toss.address).mix(paper, random(toss.letter) * 0.6) * 1.4,
      shade: 0.55,
      angle: flown * 5 + F32(toss.letter % 7),
    )
  }
}

fn add_table(edit inside: Sketch, bustle: Bustle, mail: Mail) {
  for leg in 0..4 {
    inside.box(vec2(-61 + F32(leg) * 18, -8.5), vec2(0.9, 4), oak * 0.6)
  }

  // The pile lies in heaps between the clerks, and each heap grows from the bottom up.
  pile = mail.at(:aboard(bustle.express, :pile))
  for k in 0..(bustle.pile / 6).round().to_int_clamped(0, 520) {
    height = sqrt(F32(k / 4)) * 0.42 * (1 - (random(k) * 2 - 1).abs())
    x = -7.5 - F32(k % 4) * 13 + (random(k) * 2 - 1) * (1 + sqrt(F32(k / 4)) * 0.45)
    color = pile.get(k * 6).map(letter => envelope_color(mail.address_of(letter))) else paper
    inside.box(
      vec2(x, table_y - 0.2 - height),
      vec2(1.5, 0.9),
      color.mix(paper, 0.35),
      shade: 0.4,
      angle: random(k + 7) * 2 - 1,
    )
  }

  inside.panel(-63, table_y, -1.5, table_y + 1.2, oak * 1.3, rounding: 0.3, shade: 0.6)
}

// A bag that has just been snatched tumbles in from the door, and lands on any others.
fn add_bags(edit inside: Sketch, train: Train, mail: Mail, fraction: F32) {
  count = min(mail.at(:aboard(train.express, :bags)).size.ceil_div(bag_capacity), 8)
  is_fresh = (train.last_exchange?.snatched else 0) > 0
  fallen = if is_fresh { saturate((F32(train.elapsed) + fraction) / 22) } else { 1 }
  for k in 0..count {
    resting = vec2(1.4 + F32(k % 2) * 3.6, floor_y - 2.1 - F32(k / 2) * 3)
    t = if k == count - 1 { fallen } else { 1 }
    at = vec2(door_x, -16).mix(resting, t) - vec2(0, 12 * t * (1 - t))
    lineside.add_bag(edit inside, at, mix(0, random(k) - 0.6, t))
  }
}
