// The engine, and the outside of the carriage.
import math { tau }
import shading { Rgb, Vec2, direction, fract, noise, random, rgb, vec2, white }
import ../art/colors { lamplight }
import ../art/sketch { Sketch }
import ../art/sky { Sky }
import ./stage { carriage_left, carriage_right, ceiling_y, floor_y }

const iron = rgb(0.012, 0.014, 0.022)
const steel = rgb(0.2, 0.24, 0.32)
const brass = rgb(0.62, 0.38, 0.1)
const chimney = vec2(64, -24.5)

// `paint` is the train's livery, as it looks under this sky.
pub fn add_engine(edit sketch: Sketch, paint: Rgb, travelled: F32, sky: Sky) {
  add_boiler(edit sketch, paint)
  add_cab(edit sketch, paint, sky)
  sketch.panel(20, -8.6, 70.5, -7.4, iron * 2)
  sketch.panel(69.5, -8.6, 71.6, -5.6, rgb(0.2, 0.015, 0.01), rounding: 0.3)
  add_motion(edit sketch, paint, travelled)

  lamp = vec2(70.4, -10.2)
  sketch.box(lamp, vec2(1.8, 2.4), iron, rounding: 0.5)
  sketch.beam(lamp, lamp + vec2(60, 3), 22, rgb(0.55, 0.45, 0.26))
  sketch.disc(lamp + vec2(0.7, 0), 0.75, rgb(6, 5, 3))
}

fn add_boiler(edit sketch: Sketch, paint: Rgb) {
  sketch.box(chimney + vec2(0, 3), vec2(2.6, 6), iron * 1.5)
  sketch.box(chimney, vec2(3.8, 1.1), brass * 0.7, rounding: 0.5, shade: 0.6)
  sketch.box(vec2(52, -19.5), vec2(4.4, 5), brass, rounding: 2.1, shade: 1)
  sketch.box(vec2(42, -19.8), vec2(1.4, 3.4), brass, rounding: 0.6, shade: 0.8)
  sketch.panel(58, -19.2, 69, -8.6, iron * 3.2, rounding: 2, shade: 0.85)
  sketch.panel(36, -19, 60.5, -8.6, paint, rounding: 0.5, shade: 0.9)
  sketch.line(vec2(38, -17.7), vec2(66.5, -17.7), 0.5, steel, alpha: 0.3)
  for band in 0..4 {
    sketch.box(vec2(42 + F32(band) * 6, -13.8), vec2(0.35, 10.4), brass * 0.8, shade: 0.9)
  }

  sketch.line(vec2(38, -14.6), vec2(66, -14.6), 0.22, steel)
}

// The driver stands against the glare of the firebox.
fn add_cab(edit sketch: Sketch, paint: Rgb, sky: Sky) {
  fire = rgb(1.5, 0.36, 0.05) * (0.6 + noise(vec2(sky.seconds * 7, 0)) * 0.9)
  for lump in 0..7 {
    sketch.disc(vec2(23.2 + F32(lump) * 0.8, -15.6 - random(lump) * 1.2), 1.1, iron)
  }

  sketch.panel(22, -15.5, 30, -8.6, paint * 0.8, rounding: 0.5, shade: 0.7)
  sketch.panel(28.5, -22.5, 38.5, -8.6, paint * 0.9, rounding: 0.5, shade: 0.7)
  sketch.panel(30, -21, 36.8, -15.4, fire, rounding: 0.9, shade: -0.8)
  sketch.disc(vec2(33.6, -18.3), 1.05, iron)
  sketch.line(vec2(32.9, -19.2), vec2(35.1, -19.1), 0.6, iron)
  sketch.panel(31.8, -17.3, 35, -15.3, iron, rounding: 0.8)
  sketch.panel(27.2, -23.6, 39.6, -22.2, iron * 3, rounding: 0.7, shade: 0.7)
  sketch.panel(30.8, -13.2, 36.2, -11.2, brass * 0.7, rounding: 0.9, shade: 0.5)
  sketch.glow(vec2(33, -18), 10, fire * 0.2)
  sketch.glow(vec2(35, -2), 9, fire * 0.3, flatten: 2)
}

// The driving wheels and the rods that turn them.
fn add_motion(edit sketch: Sketch, paint: Rgb, travelled: F32) {
  radius: F32 = 5
  for x in [25.5, 65.5] { add_wheel(edit sketch, F32(x), 2.6, travelled, paint) }
  for x in [35, 45.5, 56] { add_wheel(edit sketch, F32(x), radius, travelled, paint) }

  crank = vec2(0, -radius) + direction(travelled / radius) * 2.3
  crosshead = vec2(crank.x + 59, -6)
  sketch.line(crank + vec2(35, 0), crank + vec2(56, 0), 0.7, steel)
  sketch.line(crank + vec2(45.5, 0), crosshead, 0.8, steel * 1.6)
  sketch.line(crosshead, vec2(64, -6), 0.5, steel * 1.6)
  sketch.panel(62.2, -8, 68, -4.2, paint * 0.7, rounding: 0.8, shade: 0.8)
}

fn add_wheel(edit sketch: Sketch, x: F32, radius: F32, travelled: F32, paint: Rgb) {
  hub = vec2(x, -radius)
  sketch.disc(hub, radius, steel * 0.7, shade: 0.6)
  sketch.disc(hub, radius - 0.45, iron * 0.4)

  // A small wheel spins so fast that more spokes would seem to turn backward.
  pairs = if radius < 3 { 3 } else { 5 }
  for spoke in 0..pairs {
    reach = direction(travelled / radius + F32(spoke) * tau / F32(2 * pairs)) * (radius - 0.6)
    sketch.line(hub - reach, hub + reach, 0.32, paint * 0.6)
  }

  sketch.disc(hub, radius * 0.2, steel)
}

// Puffs leave the chimney at a steady rate, and are swept back over the roof.
pub fn add_steam(edit sketch: Sketch, is_running: Bool, sky: Sky) {
  count = 46
  sweep: F32 = if is_running { 150 } else { 6 }
  for k in 0..count {
    age = fract(sky.seconds * 0.36 + F32(k) / F32(count))
    rise = age.sqrt().sqrt() * (9 + random(k) * 5)
    color = sky.light * (0.7 + random(k + 99) * 0.7) + lamplight * ((1 - age).powi(14) * 0.4)
    sketch.puff(
      chimney - vec2(age * age.sqrt().sqrt() * sweep, rise),
      1.8 + age.sqrt() * 6,
      color,
      (1 - age) * 0.5,
    )
  }
}

// The roof, the ends and the running gear. The near side has been cut away.
pub fn add_coachwork(edit sketch: Sketch, paint: Rgb, travelled: F32, sky: Sky) {
  for end in [carriage_left, carriage_right - 1.6] {
    sketch.panel(end, ceiling_y, end + 1.6, floor_y, paint, shade: 0.5)
  }

  for vent in 0..8 {
    sketch.box(vec2(-62 + F32(vent) * 11, ceiling_y - 2.6), vec2(1.8, 1.4), iron * 2, rounding: 0.6)
  }

  sketch.panel(
    carriage_left - 0.8,
    ceiling_y - 2.5,
    carriage_right + 0.8,
    ceiling_y,
    sky.light * 0.5,
    rounding: 1.2,
    shade: 0.85,
  )

  for bogie in [carriage_left + 13, carriage_right - 13] {
    for side in [-4.5, 4.5] {
      add_wheel(edit sketch, bogie + F32(side), 2.6, travelled, steel * 0.4)
    }

    sketch.line(vec2(bogie - 6, -3.1), vec2(bogie + 6, -3.1), 1, iron * 2)
  }

  sketch.panel(-36, -5, -12, -2.4, iron * 1.5, rounding: 0.4)
  sketch.panel(
    carriage_left,
    floor_y,
    carriage_right,
    floor_y + 2.1,
    paint * 1.2,
    rounding: 0.3,
    shade: 0.6,
  )
  sketch.line(
    vec2(carriage_left + 1, floor_y + 0.8),
    vec2(carriage_right - 1, floor_y + 0.8),
    0.18,
    brass,
  )
  sketch.disc(vec2(carriage_left - 0.7, -9.5), 0.7, rgb(5, 0.12, 0.06))
  sketch.glow(vec2(carriage_left - 0.7, -9.5), 6, rgb(0.5, 0.01, 0))
}
