// Threads from the open card's town to the addresses that it lists. Track is solid and has
// sleepers, so a thread is a row of stitches that ends in an arrowhead.
import shading { Rgb, Vec2, black, rgb, sqrt }
import ../art/sketch { Sketch }
import ../rules/census { Backlog }
import ../rules/country { Town }
import ./lens { Lens, position_of }
import ./towns

const linen = rgb(0.8, 0.8, 0.75)

// On film this comes out as the color that the page gives a missed drop.
const missed = rgb(1.7, 0.3, 0.16)

// The distance from one stitch to the next, in pixels.
const stitch_pitch: F32 = 14

// A curve between the edges of two towns.
pub data Thread { from: Vec2, bend: Vec2, to: Vec2 }

// It bows to one side, so that the threads to two towns in a row don't lie on each other.
pub fn Thread.between(town: Town, address: Town) -> Thread {
  (start, end) = (position_of(town), position_of(address))
  bend = start.mix(end, 0.5) + (end - start).perpendicular() * 0.14
  Thread {
    from: start + (bend - start).normalize_or_zero() * towns.radius_of(town),
    bend,
    to: end + (bend - end).normalize_or_zero() * towns.radius_of(address),
  }
}

// `t` runs from 0 to 1 along the thread.
pub fn Thread.at(self, t: F32) -> Vec2 { @from.mix(@bend, t).mix(@bend.mix(@to, t), t) }

// In miles. Even one letter's thread can be seen, and none grows as the map is zoomed.
fn width_for(letters: Int, lens: Lens) -> F32 {
  0.8 / lens.pixels_per_mile() + sqrt(F32(letters)) * 0.018 / lens.zoom
}

pub fn add_thread(edit sketch: Sketch, town: Town, backlog: Backlog, lens: Lens) {
  (thread, width) = (Thread.between(town, backlog.address), width_for(backlog.letters, lens))
  pixel = 1 / lens.pixels_per_mile()
  count =
    ((thread.to - thread.from).length() / (stitch_pitch * pixel + width)).to_int_clamped(1, 400)
  var strokes = List.filled_by(count, stitch => {
    (thread.at(F32(stitch) / F32(count)), thread.at((F32(stitch) + 0.45) / F32(count)))
  })

  back = (thread.bend - thread.to).normalize_or_zero() * (4 * pixel + width * 1.5)
  for side in [back.perpendicular(), -back.perpendicular()] {
    strokes.push((thread.to, thread.to + back + side * 0.6))
  }

  color = if backlog.no_way > 0 { missed } else { linen }
  for (from, to) in strokes { sketch.line(from, to, width + 2 * pixel, black, alpha: 0.6) }
  for (from, to) in strokes { sketch.line(from, to, width, color) }
}
