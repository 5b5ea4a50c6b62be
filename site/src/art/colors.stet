// The colors that tell one train or one town from another, in the pictures and on the page.
import math { tau }
import shading { Rgb, cos, rgb, srgb }
import ../rules/country { Town }
import ../rules/route { Express }

pub const lamplight = rgb(1, 0.56, 0.16)

pub table livery(express: Express) -> Rgb {
  :highlander => srgb(0xf0605a)
  :westerner  => srgb(0x52cf94)
  :fenman     => srgb(0x56b4f5)
  :midlander  => srgb(0xc58af5)
  :night_owl  => srgb(0xe9e26a)
  :moonraker  => srgb(0xf78fc1)
}

// The color of the envelopes that are addressed to a town. Stepping round the color wheel by
// this much for each town keeps neighbors well apart.
pub fn envelope_color(address: Town) -> Rgb {
  hue = F32(Int(address)) * 0.283 * tau
  (rgb(cos(hue), cos(hue - tau / 3), cos(hue + tau / 3)) * 0.29 + 0.69).map(level => level * level)
}

// The color's red, green and blue, from 0 to 255, as CSS takes them.
pub fn to_bytes(color: Rgb) -> (Int, Int, Int) {
  level = color.to_srgb() * 255
  (level.r.to_int_clamped(), level.g.to_int_clamped(), level.b.to_int_clamped())
}
