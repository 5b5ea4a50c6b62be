// The colors that tell one train or one town from another, in the pictures and on the page.
import colors as css
import math { tau }
import shading { Rgb, cos, rgb, srgb }
import ../rules/country { Town }
import ../rules/route { Express }

pub const lamplight = rgb(1, 0.56, 0.16)

pub table livery(express: Express) -> Rgb {
  :highlander => srgb(0xf0605a)
  :westerner  => srgb(0x52cf94)
  :fenman     => srgb(0x56b4f5)
  :midlander  => srgb(0xc58af5)
  :night_owl  => srgb(0xe9e26a)
  :moonraker  => srgb(0xf78fc1)
}

// The color of the envelopes that are addressed to a town. Stepping round the color wheel by
// this much for each town keeps neighbors well apart.
pub fn envelope_color(address: Town) -> Rgb {
  hue = F32(Int(address)) * 0.283 * tau
  (rgb(cos(hue), cos(hue - tau / 3), cos(hue + tau / 3)) * 0.29 + 0.69).map(level => level * level)
}

// The color as a style on the page takes it.
pub fn to_css(color: Rgb) -> css.Color {
  level = color.to_srgb() * 255
  css.rgb(to_byte(level.r), to_byte(level.g), to_byte(level.b))
}

fn to_byte(level: F32) -> u8 { u8(level.to_int_clamped(0, 255)) }
