// The part of the country that the map shows. Places are in miles, and the screen is in CSS pixels.
import shading { Camera2d, Vec2, clamp, vec2 }
import extra/gestures { Motion }
import ../rules/country { Town }

const country_middle = vec2(100, 51)
const country_size = vec2(216, 112)
const closest_zoom: F32 = 5

// At a `zoom` of 1 the whole country just fits the screen.
pub data Lens { screen: Vec2 = vec2(1, 1), center: Vec2 = country_middle, zoom: F32 = 1 }

pub fn position_of(town: Town) -> Vec2 { vec2(F32(town.x), F32(town.y)) }

pub fn Lens.pixels_per_mile(self) -> F32 {
  min(@screen.x / country_size.x, @screen.y / country_size.y) * @zoom
}

pub fn Lens.camera(self) -> Camera2d {
  Camera2d { top_left: @to_miles(Vec2.zero()), size: @screen / @pixels_per_mile() }
}

pub fn Lens.to_miles(self, pixel: Vec2) -> Vec2 {
  @center + (pixel - @screen / 2) / @pixels_per_mile()
}

pub fn Lens.to_pixels(self, place: Vec2) -> Vec2 {
  (place - @center) * @pixels_per_mile() + @screen / 2
}

// Pans and zooms so that what was under the gesture stays under it, as far as the coast allows.
pub fn Lens.follow(edit self, motion: Motion) {
  pointer = vec2(F32(motion.x), F32(motion.y))
  held = @to_miles(pointer - vec2(F32(motion.dx), F32(motion.dy)))
  @zoom = clamp(@zoom * F32(motion.scale), 1, closest_zoom)
  reach = country_size * (0.5 - 0.5 / @zoom)
  @center =
    (@center + held - @to_miles(pointer)).max(country_middle - reach).min(country_middle + reach)
}
