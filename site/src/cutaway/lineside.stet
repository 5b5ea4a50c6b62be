// What the train passes: towns, telegraph poles, and the hooks and nets where bags change hands.
import shading { Rgb, Vec2, mix, modulo, random, rgb, saturate, vec2 }
import ../art/colors { lamplight }
import ../art/sketch { Sketch }
import ../art/sky { Sky }
import ../rules/railway { Railway }
import ../rules/route { Express, Stop }
import ./stage { door_x, feet_per_tick }

const timber = rgb(0.3, 0.29, 0.27)
const rope = rgb(0.5, 0.4, 0.24)
const bag_height: F32 = -16

// The towns are further off, and go by at this fraction of the train's speed.
const town_parallax: F32 = 0.7

// A net stands this far beyond its hook, which gives a dropped bag the time to fall.
const net_offset: F32 = 15

// A stop that's `ahead` feet in front of the carriage door, or behind it if that's negative.
pub data Sighting { stop: Stop, ahead: F32, has_hanging_bag: Bool, has_netted_bag: Bool }

// The stop that the train has just passed, and the one that it's coming to.
pub fn sightings(railway: Railway, express: Express, fraction: F32) -> List<Sighting> {
  (train, route) = (railway.train(express), railway.network.route(express))
  if not route.is_running() { return [] }

  behind = (F32(train.elapsed) + fraction) * feet_per_tick
  next = route.stop_at(train.call)
  [
    Sighting {
      stop: route.stop_at(train.call - 1),
      ahead: -behind,
      has_hanging_bag: false,
      has_netted_bag: (train.last_exchange?.dropped else 0) > 0,
    },
    Sighting {
      stop: next,
      ahead: F32(route.leg_time(train.call)) * feet_per_tick - behind,
      has_hanging_bag: not railway.mail.at(:hook(next.town, express)).is_empty(),
      has_netted_bag: false,
    },
  ]
}

// The town climbs a hill behind the line. `lit` is the share of its mail that has come.
pub fn Sighting.add_town(self, edit sketch: Sketch, lit: F32, sky: Sky) {
  town = @stop.town
  for row in reverse 0..4 {
    count = 5 + town.size / 2 - row
    for k in 0..count {
      seed = Int(town) * 500 + row * 100 + k * 4
      x = (F32(k) - F32(count - 1) / 2) * 8.4 + random(seed) * 2
      foot =
        vec2(door_x + 14 + @ahead * town_parallax + x, -3 - F32(row) * 5.4 - random(seed + 1) * 1.6)
      if row == 3 and k == 0 { add_spire(edit sketch, foot + vec2(5, 0), sky) }
      add_house(edit sketch, foot, seed, lit, sky.light * (0.07 + F32(row) * 0.022))
    }
  }
}

fn add_spire(edit sketch: Sketch, foot: Vec2, sky: Sky) {
  sketch.box(foot - vec2(0, 4), vec2(3.2, 12), sky.light * 0.13)
  sketch.gable(foot - vec2(0, 10), vec2(3.8, 7), sky.light * 0.2)
}

fn add_house(edit sketch: Sketch, foot: Vec2, seed: Int, lit: F32, wall: Rgb) {
  sketch.box(foot + vec2(2, -7), vec2(0.9, 2.6), wall)
  sketch.panel(foot.x - 3.6, foot.y - 5, foot.x + 3.6, min(foot.y + 8, 0), wall, shade: 0.5)
  sketch.gable(foot - vec2(0, 5), vec2(8.6, 3), wall * 1.9)
  for side in 0..2 {
    pane = foot + vec2(F32(side) * 3.2 - 1.6, -3.2)
    is_lit = random(seed + 2 + side) < lit
    sketch.box(pane, vec2(1.1, 1.6), if is_lit { lamplight * 2.6 } else { wall * 0.3 })
    if is_lit { sketch.glow(pane, 4, lamplight * 0.16) }
  }
}

pub fn add_telegraph(edit sketch: Sketch, travelled: F32, sky: Sky) {
  spacing: F32 = 90
  for pole in -3..=3 {
    x = F32(pole) * spacing - modulo(travelled * 0.9, spacing)
    sketch.line(vec2(x, 0), vec2(x, -35), 0.6, sky.light * 0.03)
    for wire in 0..2 {
      y = -34 + F32(wire) * 2
      sketch.line(vec2(x - 1.8, y), vec2(x + 1.8, y), 0.4, sky.light * 0.03)
      for k in 0..10 {
        sketch.line(
          sag(x, y, spacing, F32(k) / 10),
          sag(x, y, spacing, F32(k + 1) / 10),
          0.1,
          sky.light * 0.04,
        )
      }
    }
  }
}

fn sag(x: F32, y: F32, span: F32, t: F32) -> Vec2 { vec2(x + span * t, y + t * (1 - t) * 14) }

pub fn Sighting.add_apparatus(self, edit sketch: Sketch) {
  if @stop.has_hook { @add_hook(edit sketch) }
  if @stop.has_net { @add_net(edit sketch) }
}

fn Sighting.add_hook(self, edit sketch: Sketch) {
  x = door_x + @ahead
  sketch.line(vec2(x + 4.5, 5), vec2(x + 4.5, -23), 0.9, timber)
  sketch.line(vec2(x + 4.5, -22), vec2(x, -22), 0.6, timber)
  sketch.line(vec2(x + 4.5, -18.5), vec2(x + 1.6, -22), 0.35, timber)
  sketch.line(vec2(x, -22), vec2(x, bag_height - 2.6), 0.25, rope)
  sketch.disc(vec2(x + 4.5, -24), 0.7, lamplight * 4)
  sketch.glow(vec2(x + 4.5, -24), 9, lamplight * 0.25)
  if @has_hanging_bag { add_bag(edit sketch, vec2(x, bag_height), 0) }
}

fn Sighting.add_net(self, edit sketch: Sketch) {
  x = door_x + @ahead + net_offset
  if @has_netted_bag {
    fallen = saturate(-@ahead / net_offset)
    add_bag(edit sketch, vec2(min(x, door_x), mix(-11, -0.6, fallen * fallen)), fallen * 1.3)
  }

  add_mesh(edit sketch, vec2(x, -0.2), vec2(9, 5))
  for side in [-4.5, 4.5] {
    sketch.line(vec2(x + F32(side), 5), vec2(x + F32(side), -3.4), 0.7, timber)
  }
}

pub fn add_mesh(edit sketch: Sketch, center: Vec2, size: Vec2) {
  for k in 0..=6 {
    sketch.box(center + vec2(size.x * (F32(k) / 6 - 0.5), 0), vec2(0.16, size.y), rope)
  }

  for k in 0..=4 {
    sketch.box(center + vec2(0, size.y * (F32(k) / 4 - 0.5)), vec2(size.x, 0.16), rope)
  }
}

// A canvas mailbag with a red band, tied at the neck.
pub fn add_bag(edit sketch: Sketch, center: Vec2, tilt: F32) {
  canvas = rgb(0.72, 0.56, 0.32)
  up = shading.direction(tilt).perpendicular() * -1
  sketch.box(center + up * 2.5, vec2(1.7, 1.3), canvas, rounding: 0.4, angle: tilt)
  sketch.box(center, vec2(3.7, 4.4), canvas, rounding: 1.5, shade: 0.6, angle: tilt)
  sketch.box(center, vec2(3.7, 0.7), rgb(0.45, 0.03, 0.02), angle: tilt)
  sketch.box(center + up * 2.1, vec2(1.6, 0.35), rope * 0.2, angle: tilt)
}
