// The routes, their hooks and nets, and the trains, as the map shows them.
import shading { Rgb, Vec2, black, rgb, vec2, white }
import ../art/colors { livery }
import ../art/sketch { Sketch }
import ../art/sky { Sky }
import ../rules/route { Express, Route }
import ../rules/train { Train }
import ./track { Leg }

const pieces_per_leg = 18

// A train is drawn as an engine and three coaches, each this many ticks behind the last.
const coach_spacing: F32 = 27

pub fn add_route(edit sketch: Sketch, route: Route, express: Express, is_chosen: Bool) {
  color = livery(express) * (if is_chosen { 0.8 } else { 0.36 })
  points = points_along(route, express)
  for k in 1..points.size {
    sketch.line(points[k - 1], points[k], 0.75, black, alpha: 0.3)
  }

  for k in 1..points.size {
    sketch.line(points[k - 1], points[k], if is_chosen { 0.36 } else { 0.27 }, color)
  }

  for stop in route.stops { sketch.disc(track.halt(express, stop.town), 0.5, color) }
}

// A hook stands to the left of its stop, and a net to the right.
pub fn add_apparatus(edit sketch: Sketch, route: Route, express: Express) {
  color = livery(express).mix(white, 0.3) * 0.9
  for stop in route.stops {
    halt = track.halt(express, stop.town)
    if stop.has_hook { add_strokes(edit sketch, halt, hook_strokes, color) }
    if stop.has_net { add_strokes(edit sketch, halt, net_strokes, color) }
  }
}

const hook_strokes = [vec2(-0.7, -0.6), vec2(-0.7, -3.4), vec2(-2, -3.4), vec2(-2, -2.6)]

const net_strokes = [
  vec2(1.5, -0.6), vec2(1.5, -1.8), vec2(0.5, -3.2), vec2(2.5, -3.2), vec2(1.5, -1.8),
]

fn add_strokes(edit sketch: Sketch, origin: Vec2, points: [Vec2], color: Rgb) {
  for k in 1..points.size {
    sketch.line(origin + points[k - 1], origin + points[k], 0.7, black, alpha: 0.5)
  }

  for k in 1..points.size {
    sketch.line(origin + points[k - 1], origin + points[k], 0.26, color)
  }
}

fn points_along(route: Route, express: Express) -> List<Vec2> {
  var points = List<Vec2>()
  for call in 0..route.call_count() {
    leg = Leg.ending_at(call, route, express)
    for k in 0..=pieces_per_leg { points.push(leg.at(F32(k) / F32(pieces_per_leg))) }
  }

  points
}

// `fraction` is the part of a tick that the train has run since its last one.
pub fn add_train(edit sketch: Sketch, train: Train, route: Route, fraction: F32, sky: Sky) {
  if not route.is_running() { return }
  for coach in reverse 0..4 {
    ago = F32(coach) * coach_spacing - fraction
    (front, back) =
      (track.behind(train, route, ago), track.behind(train, route, ago + coach_spacing * 0.55))
    sketch.line(front, back, 1.35, rgb(0.004, 0.004, 0.008))
    if coach == 0 {
      add_engine(edit sketch, front, back, livery(train.express))
    } else {
      sketch.line(front, back, 0.95, livery(train.express) * 0.75)
      sketch.line(front, back, 0.36, rgb(3.2, 2.3, 1.1))
    }
  }

  add_steam(edit sketch, train, route, fraction, sky)
}

fn add_engine(edit sketch: Sketch, front: Vec2, back: Vec2, color: Rgb) {
  ahead = (front - back).normalize_or_zero()
  sketch.line(front, back, 0.95, color * 0.5)
  sketch.glow(back, 2.4, rgb(1.4, 0.3, 0.04))
  sketch.beam(front, front + ahead * 12, 6, rgb(1.1, 0.95, 0.6))
  sketch.disc(front + ahead * 0.4, 0.36, white * 5)
}

// Each puff stays where the engine left it, and swells as the wind takes it.
fn add_steam(edit sketch: Sketch, train: Train, route: Route, fraction: F32, sky: Sky) {
  (interval, count) = (9, 14)
  for k in 0..count {
    age = F32(k * interval + train.elapsed % interval) + fraction
    faded = age / F32(count * interval)
    at = track.behind(train, route, age - fraction) + vec2(0.6, -2.6) * faded.sqrt()
    sketch.puff(at, 0.6 + faded * 1.7, sky.light * 1.3 + 0.08, 0.4 * (1 - faded).powi(2))
  }
}
