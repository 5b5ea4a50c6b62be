// The sky, the hills and the track bed. The further off a thing is, the slower it goes by.
import shading { Rgb, Vec2, abs, exp, floor, fract, noise, rgb, saturate, smoothstep, vec2 }
import ../art/colors { lamplight }
import ../art/sky { Sky, rough_noise }

const moon = vec2(78, -31)

// `travelled` is how many feet the train has run.
pub fn color_at(at: Vec2, travelled: F32, sky: Sky, pixel_size: F32) -> Rgb {
  haze = sky.horizon.mix(sky.zenith, 0.35)
  peaks = -12 - rough_noise(vec2((at.x + travelled * 0.03) * 0.022, 3)) * 22
  along = at.x + travelled * 0.14
  woods = -7
    - noise(vec2(along * 0.025, 9)) * 13
    - noise(vec2(along * 0.7, 1)) * noise(vec2(along * 0.06, 5)) * 2.6
  hedge_at = at.x + travelled * 0.5
  hedge = -3 - noise(vec2(hedge_at * 0.05, 2)) * 4 - noise(vec2(hedge_at * 0.5, 7))

  heavens(at, sky)
    .mix(haze * (0.62 + saturate((at.y - peaks) * 0.05) * 0.4), below(peaks, at, pixel_size))
    .mix(haze * (0.26 + saturate((at.y - woods) * 0.07) * 0.3), below(woods, at, pixel_size))
    .mix(sky.light * rgb(0.025, 0.045, 0.035), below(hedge, at, pixel_size))
    .mix(track_bed(at, travelled, sky), below(0, at, pixel_size))
}

fn below(skyline: F32, at: Vec2, pixel_size: F32) -> F32 {
  saturate((at.y - skyline) / pixel_size + 0.5)
}

fn heavens(at: Vec2, sky: Sky) -> Rgb {
  cell = (at * 0.5).map(floor)
  luck = fract(noise(cell * 13.7) * 57)
  from_star = ((at * 0.5).map(fract) - vec2(luck * 7, luck * 31).map(fract) * 0.6 - 0.2).length()
  star =
    smoothstep(0.11, 0, from_star) * smoothstep(0.72, 1, luck) * (0.4 + noise(cell + sky.seconds))

  from_moon = (at - moon).length()
  disc =
    smoothstep(2.7, 2.5, from_moon) * (1.2 + noise(at * 0.8) * 1.3) + exp(from_moon * -0.16) * 0.16
  cloud = smoothstep(0.5, 0.8, rough_noise(vec2(at.x * 0.016 + sky.seconds * 0.03, at.y * 0.12)))
  clear = sky.zenith.mix(sky.horizon * 1.05, smoothstep(-48, -14, at.y))
    + rgb(0.8, 0.88, 1) * ((star + disc) * (1 - sky.dawn * 0.9))
  clear.mix(sky.horizon * 1.1 + sky.light * exp(from_moon * -0.07), cloud * 0.55)
}

// The ballast is smeared by speed, and lit by what spills from the carriage.
fn track_bed(at: Vec2, travelled: F32, sky: Sky) -> Rgb {
  if at.y < 0.55 { return sky.light * (0.9 - at.y * 1.3) }
  stones = noise(vec2((at.x + travelled) * 0.22, at.y * 3.5))
  sleeper =
    smoothstep(0.3, 0.2, abs(fract((at.x + travelled) / 5) - 0.5)) * smoothstep(1.6, 1.4, at.y)
  spill = lamplight * (smoothstep(56, 30, abs(at.x + 24)) * smoothstep(0.5, 3.5, at.y) * 0.5)
  (sky.light + spill) * ((0.05 + stones * 0.07) * (1 - sleeper * 0.7))
}
