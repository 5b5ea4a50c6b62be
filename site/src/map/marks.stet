// What the map shows of the person's own doings.
import shading { Vec2, white }
import ../art/colors { livery }
import ../art/sketch { Sketch }
import ../rules/country { Town }
import ../rules/route { Express }
import ./lens { Lens, position_of }
import ./towns
import ./track

// `drawing_from` is the end of the route that's being drawn.
pub data Marks { pointer: Vec2?, drawing_from: Town? }

pub fn Marks.add_to(self, edit sketch: Sketch, chosen: Express, lens: Lens) {
  pointer = @pointer else return
  if towns.under(pointer, lens) is some(town) {
    sketch.ring(position_of(town), towns.radius_of(town) + 1.5, 0.2, white * 0.5)
  }

  if @drawing_from is some(end) {
    from = track.halt(chosen, end)
    dots = ((pointer - from).length() / 1.3).to_int_clamped(1, 400)
    for dot in 0..=dots {
      sketch.disc(from.mix(pointer, F32(dot) / F32(dots)), 0.3, livery(chosen) * 1.6)
    }
  }
}
