// The towns' houses. A town's windows light up in step with its share of the night's mail.
import gpu
import graphics { RenderPass }
import shading { Quad, Rgba, Vec2, abs, direction, fract, random, rgb, smoothstep, sqrt, vec2 }
import ../art/colors { lamplight }
import ../art/sky { Sky }
import ../rules/country { Town }
import ../rules/railway { Railway }
import ./lens { Lens, position_of }

// Turning by this much for each house spreads them evenly round the middle of a town.
const golden_angle: F32 = 2.39996

// `turn` is the share of the town's mail that has come when this house's windows light. `roof` is
// the height of its roof, compared with its walls.
pub data House { at: Vec2, size: Vec2, roof: F32, town: u32, turn: F32 }

fn house_count(town: Town) -> Int { 7 + town.size * 4 }

pub fn radius_of(town: Town) -> F32 { spiral_radius(house_count(town)) }

fn spiral_radius(number: Int) -> F32 { sqrt(F32(number) + 3) * 0.92 }

// The town that a pointer at this place is on. A small town still has room for a finger.
pub fn under(place: Vec2, lens: Lens) -> Town? {
  nearest = try Town.all.min_by(town => (position_of(town) - place).length())
  reach = max(radius_of(nearest), 14 / lens.pixels_per_mile())
  if (position_of(nearest) - place).length() <= reach { nearest } else { none }
}

// All the houses, from north to south, so that the nearer ones are drawn in front.
pub fn build() -> List<House> {
  Town.all
    .flat_map(town => List.filled_by(house_count(town), number => house(town, number)))
    .sorted_by(built => built.at.y)
}

// The first house is the church, and every seventh is a farm, out in the fields.
fn house(town: Town, number: Int) -> House {
  seed = Int(town) * 1000 + number * 5
  distance = if number % 7 == 6 {
    radius_of(town) + random(seed) * 2.5
  } else {
    spiral_radius(number)
  }

  offset = direction(F32(number) * golden_angle - 1.6 + random(seed + 1) * 0.3) * distance
  is_church = number == 0
  House {
    at: position_of(town) + offset * vec2(1.1, 0.8),
    size: if is_church {
      vec2(0.8, 1.7)
    } else {
      vec2(1.1 + random(seed + 2) * 0.5, 0.7 + random(seed + 3) * 0.4)
    },
    roof: if is_church { 1.1 } else { 0.6 },
    town: u32(Int(town)),
    turn: fract(F32(number) * 0.41421) * 0.96,
  }
}

// For each town, the share of tonight's mail that has arrived.
pub fn shares(railway: Railway) -> List<F32> {
  Town.all.map(town => F32(railway.arrived(town)) / F32(max(1, railway.expected_at(town))))
}

pub fn draw(
  edit pass: RenderPass,
  houses: gpu.Buffer<House>,
  lit: [F32],
  sky: Sky,
  pixel_size: F32,
) {
  by_town = gpu.Buffer.of(lit)

  // Light spills on the ground round each lit house.
  pass.draw_quads(
    houses,
    :add,
    home => Quad.square(home.at, 4),
    (pixel, home) => {
      nearness = smoothstep(4, 0, (pixel.position_2d() - home.at).length())
      lamplight.with_alpha(nearness.powi(3) * 0.06 * home.wakefulness(by_town.items()))
    },
  )

  pass.draw_quads(
    houses,
    :alpha,
    home => Quad.square(home.at - vec2(0, 1.3), 2.4),
    (pixel, home) => {
      home.color_at(
        pixel.position_2d() - home.at,
        home.wakefulness(by_town.items()),
        sky,
        pixel_size,
      )
    },
  )
}

fn House.wakefulness(self, lit: [F32]) -> F32 { smoothstep(@turn, @turn + 0.03, lit[@town]) }

// `at` is measured from the middle of the doorstep. Only the church's tall roof comes to a point.
fn House.color_at(self, at: Vec2, wakefulness: F32, sky: Sky, pixel_size: F32) -> Rgba {
  up_roof = (-at.y - @size.y) / (@size.y * @roof)
  taper: F32 = if @roof > 1 { 0.58 } else { 0.25 }
  half_width = @size.x * (if up_roof < 0 { 0.5 } else { 0.58 - up_roof * taper })
  outside = max(abs(at.x) - half_width, max(at.y, -at.y - @size.y * (1 + @roof)))

  slates = rgb(0.34, 0.36, 0.42) * sky.light * (0.8 + at.x * 0.5 + @turn * 0.4)
  wall = rgb(0.07, 0.07, 0.08) * sky.light + lamplight * (wakefulness * 0.035)
  pane = vec2(abs(abs(at.x) - (@size.x - 0.8) * 0.5), abs(at.y + @size.y * 0.5)) - vec2(0.13, 0.19)
  window = smoothstep(pixel_size * 0.6, pixel_size * -0.6, max(pane.x, pane.y))
  color = if up_roof < 0 { wall.mix(lamplight * (wakefulness * 4), window) } else { slates }
  color.with_alpha(smoothstep(pixel_size * 0.6, pixel_size * -0.6, outside))
}
