// The light of the sky, which colors both the map and the view from the lineside.
import shading { Rgb, Vec2, noise, rgb, smoothstep }
import ../rules/railway { day_ticks, night_ticks }

// `dawn` is 0 in the dead of night and 1 by day. `seconds` drives whatever drifts or twinkles.
pub data Sky { seconds: F32, dawn: F32, light: Rgb, zenith: Rgb, horizon: Rgb }

// `time` is the number of ticks since dusk.
pub fn Sky.at(time: Int, seconds: F32) -> Sky {
  (now, six, dusk) = (F32(time), F32(night_ticks), F32(night_ticks + day_ticks))
  dawn = smoothstep(six - 2000, six + 300, now) * smoothstep(dusk, dusk - 300, now)
  Sky {
    seconds,
    dawn,
    light: rgb(0.1, 0.16, 0.3).mix(rgb(0.62, 0.44, 0.42), dawn * dawn),
    zenith: rgb(0.003, 0.007, 0.026).mix(rgb(0.07, 0.13, 0.3), dawn),
    horizon: rgb(0.022, 0.05, 0.11).mix(rgb(0.95, 0.4, 0.2), dawn * dawn),
  }
}

// Noise at four scales, from 0 to 1. Each is turned against the last, which hides their grid.
pub fn rough_noise(at: Vec2) -> F32 {
  var sum: F32 = 0, weight: F32 = 0.533, point = at
  for _ in 0..4 {
    sum += noise(point) * weight
    (point, weight) = (point.rotate(Vec2 { x: 1.7, y: 1.2 }), weight / 2)
  }

  sum
}
