// What the map shows of the person's own doings.
import shading { Vec2, vec2, white }
import ../art/colors { lamplight, livery }
import ../art/sketch { Sketch }
import ../diary { Diary }
import ../rules/census { Backlog }
import ../rules/country { Town }
import ../rules/railway { Railway }
import ../rules/route { Express }
import ./lens { Lens, position_of }
import ./motes
import ./threads
import ./towns
import ./track

// `drawing_from` is the end of the route that's being drawn. `inspected` is the town whose card is
// open, and `backlogs` are what that lists.
pub data Pointing { pointer: Vec2?, drawing_from: Town?, inspected: Town?, backlogs: List<Backlog> }

pub fn Pointing.add_to(self, edit sketch: Sketch, chosen: Express, lens: Lens) {
  if @inspected is some(town) {
    for backlog in @backlogs { threads.add_thread(edit sketch, town, backlog, lens) }
  }

  pointer = @pointer else return
  if towns.under(pointer, lens) is some(town) {
    sketch.ring(position_of(town), towns.radius_of(town) + 1.5, 0.2, white * 0.5)
  }

  if @drawing_from is some(end) {
    from = track.halt(chosen, end)
    dots = ((pointer - from).length() / 1.3).to_int_clamped(1, 400)
    for dot in 0..=dots {
      sketch.disc(from.mix(pointer, F32(dot) / F32(dots)), 0.3, livery(chosen) * 1.6)
    }
  }
}

// The followed letter floats over the place where it is, and its address is ringed.
pub fn add_letter(edit sketch: Sketch, diary: Diary, railway: Railway, fraction: F32, lens: Lens) {
  address = diary.envelope.address
  sketch.ring(position_of(address), towns.radius_of(address) + 2.4, 0.22, lamplight * 1.2)

  here = motes.roost_for(diary.place, railway, fraction).center
  width = 17 / lens.pixels_per_mile()
  above = here - vec2(0, width * 1.5)
  sketch.line(here, above, width * 0.06, lamplight * 2)
  sketch.shining_letter(above, width)
}
