// The land and the sea, by moonlight.
import gpu
import graphics { Texture }
import shading {
  Camera2d, Rgb, Rgba, Vec2, abs, direction, exp, floor, fract, ln, noise, rgb, rgba, sin,
  smoothstep, vec2,
}
import ../art/sky { Sky, rough_noise }
import ../rules/country { Town }
import ./lens { position_of }

const surveyed = Camera2d { top_left: vec2(-25, -22), size: vec2(250, 145) }

// The land's shape is worked out once, and kept in a texture.
pub fn survey() -> Texture {
  towns = gpu.Buffer.of(Town.all.map(position_of))
  land = graphics.create_writable_texture(1500, 870)
  land.fill((column, row) => {
    uv = (vec2(F32(column), F32(row)) + 0.5) / vec2(1500, 870)
    terrain_at(surveyed.top_left + uv * surveyed.size, towns.items())
  })

  land
}

// How far inland a place is, how high, how wooded, and how far from a river.
fn terrain_at(at: Vec2, towns: [Vec2]) -> Rgba {
  var nearest: F32 = 1000, crowding: F32 = 1e-9
  for town in towns {
    nearest = min(nearest, (at - town).length())
    crowding += exp((at - town).length() / -4)
  }

  // The coast keeps its distance from the towns, and the hills and woods lie between them.
  inland = max(11 + ln(crowding) * 4 + (rough_noise(at * 0.085 + 3) - 0.45) * 24, 7.5 - nearest)
  wildness = smoothstep(4, 13, nearest) * smoothstep(0, 5, inland)
  upland = 0.35 + smoothstep(0.3, 0.7, noise(at * 0.02 + 5) + (70 - at.x * 0.3 - at.y) * 0.007)
  hills = (1 - abs(rough_noise(at * 0.09) * 2 - 1)).powi(3) * wildness * upland
  woods = rough_noise(at * 0.11 + 40) + wildness * 0.2 - hills * 0.3
  river = (noise(at * 0.028 + 11) - 0.5 + (rough_noise(at * 0.17) - 0.5) * 0.13) * 40
  rgba(inland, hills * smoothstep(0, 4, abs(river)), woods, river)
}

pub fn color_at(at: Vec2, land: Texture, sky: Sky, pixel_size: F32) -> Rgb {
  uv = (at - surveyed.top_left) / surveyed.size
  here = land.sample(uv)
  (inland, height, woods, river) = (here.r, here.g, here.b, here.a)

  // The moon is in the northeast, so a slope that falls away toward it is lit.
  facing = height - land.sample(uv + vec2(0.4, -0.3) / surveyed.size).g
  ground = fields(at, pixel_size)
    .mix(rgb(0.2, 0.2, 0.21), smoothstep(0.05, 0.5, height))
    .mix(trees(at), smoothstep(0.66, 0.68, woods + noise(at * 1.7) * 0.05))
    .mix(rgb(0.45, 0.42, 0.34), smoothstep(0.7, 0.1, inland))
  lit = ground * sky.light * max(0.25, 0.8 + facing * 5 + height * 0.3)

  stream = smoothstep(pixel_size, -pixel_size, abs(river) - 0.12 - smoothstep(9, 0, inland) * 0.25)
  color = lit
    .mix(sky.zenith * 0.5 + sky.horizon * 0.22 + sky.light * 0.14, stream)
    .mix(sea(at, inland, sky), smoothstep(pixel_size, -pixel_size, inland))
  under_clouds(color, at, sky)
}

// A patchwork of fields, with hedges between them.
fn fields(at: Vec2, pixel_size: F32) -> Rgb {
  bent = at.rotate(direction(0.4)) * 0.36 + vec2(noise(at * 0.09), noise(at * 0.09 + 7)) * 2.2
  staggered = vec2(bent.x + floor(bent.y) * 0.37, bent.y)
  crop = noise(staggered.map(floor) * 7.3)
  from_hedge = 0.5 - (staggered.map(fract) - 0.5).max_abs_component()
  rgb(0.075, 0.15, 0.1).mix(rgb(0.16, 0.2, 0.12), crop)
    * (0.65 + 0.35 * smoothstep(0.02, 0.03 + pixel_size * 0.4, from_hedge))
}

fn trees(at: Vec2) -> Rgb {
  moonward = noise(at * 1.7) - noise(at * 1.7 + vec2(0.3, -0.3))
  rgb(0.025, 0.075, 0.06) * (0.9 + moonward * 2.2)
}

// The sea is paler in the shallows, where lines of surf roll in, and it glitters under the moon.
fn sea(at: Vec2, inland: F32, sky: Sky) -> Rgb {
  drift = vec2(sky.seconds * 0.25, sky.seconds * 0.1)
  ripples = noise(at * vec2(0.45, 1.9) + drift) * noise(at * vec2(0.7, 2.6) - drift)
  moon_path = exp((at - vec2(196, 6)).length_squared() / -1500)
  surf = smoothstep(0.75, 1, sin(inland * 3.2 - sky.seconds * 0.9 + noise(at * 0.2) * 5))
    * exp(inland * 0.7)
  sky.zenith * 0.55
    + sky.horizon * (0.03 + exp(inland * 0.2) * 0.2 + ripples * 0.05)
    + sky.light * (surf * 0.16 + moon_path * (0.06 + smoothstep(0.4, 0.8, ripples) * 1.3))
}

fn under_clouds(color: Rgb, at: Vec2, sky: Sky) -> Rgb {
  cloud = smoothstep(0.5, 0.85, rough_noise(at * vec2(0.018, 0.04) - vec2(sky.seconds * 0.012, 0)))
  color.mix(sky.light * 0.24, cloud * 0.4)
}
