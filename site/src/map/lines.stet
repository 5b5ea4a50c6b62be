// The routes, their hooks and nets, and the trains, as the map shows them.
import shading { Rgb, Vec2, black, rgb, vec2, white }
import ../art/colors { livery }
import ../art/sketch { Sketch }
import ../art/sky { Sky }
import ../rules/network { Network }
import ../rules/route { Express, Route }
import ../rules/train { Train }
import ./track { Leg }

const pieces_per_leg = 20

// A train is drawn as an engine and three coaches, each this many ticks behind the last.
const coach_spacing: F32 = 27

pub fn add_route(edit sketch: Sketch, route: Route, express: Express, is_chosen: Bool) {
  color = livery(express) * (if is_chosen { 0.8 } else { 0.36 })
  for call in 0..route.call_count() {
    // The way back is the same track, except round the loops at its ends.
    if route.stops.size < call { continue }
    add_leg(
      edit sketch,
      Leg.ending_at(call, route, express),
      if is_chosen { 0.34 } else { 0.26 },
      color,
    )
  }

  for stop in route.stops { sketch.disc(track.halt(express, stop.town), 0.5, color) }
}

// A leg is a rail, with a sleeper under each of its pieces.
fn add_leg(edit sketch: Sketch, leg: Leg, width: F32, color: Rgb) {
  var from = leg.from
  for piece in 1..=pieces_per_leg {
    to = leg.at(F32(piece) / F32(pieces_per_leg))
    (middle, across) = ((from + to) / 2, (to - from).normalize_or_zero().perpendicular() * 0.42)
    sketch.line(middle - across, middle + across, 0.17, color * 0.7)
    sketch.line(from, to, width, color)
    from = to
  }
}

// A hook stands to the left of its stop, and a net to the right.
pub fn add_apparatus(edit sketch: Sketch, route: Route, express: Express) {
  color = livery(express).mix(white, 0.3) * 0.9
  for stop in route.stops {
    halt = track.halt(express, stop.town)
    if stop.has_hook { add_strokes(edit sketch, halt, hook_strokes, color) }
    if stop.has_net { add_strokes(edit sketch, halt, net_strokes, color) }
  }
}

const hook_strokes = [vec2(-0.7, -0.6), vec2(-0.7, -3.4), vec2(-2, -3.4), vec2(-2, -2.6)]

const net_strokes = [
  vec2(1.5, -0.6), vec2(1.5, -1.8), vec2(0.5, -3.2), vec2(2.5, -3.2), vec2(1.5, -1.8),
]

fn add_strokes(edit sketch: Sketch, origin: Vec2, points: [Vec2], color: Rgb) {
  for k in 1..points.size {
    sketch.line(origin + points[k - 1], origin + points[k], 0.7, black, alpha: 0.5)
  }

  for k in 1..points.size {
    sketch.line(origin + points[k - 1], origin + points[k], 0.26, color)
  }
}

// The trains that have no route stand in sidings, beside the shed.
pub fn add_shed(edit sketch: Sketch, network: Network, sky: Sky) {
  for express in Express.all {
    (siding, reach) = (track.siding(express), vec2(1.6, 0))
    sketch.line(siding - reach * 1.5, siding + reach * 1.5, 0.12, sky.light * 0.5)
    if not network.route(express).is_running() {
      sketch.line(siding - reach, siding + reach * 0.6, 0.55, livery(express) * 0.5)
    }
  }

  door = track.siding(:moonraker) + vec2(3.2, 0.6)
  sketch.box(door - vec2(0, 2.2), vec2(2.6, 4.6), sky.light * 0.3, shade: 0.6)
  sketch.gable(door - vec2(0, 4.5), vec2(3.2, 1), sky.light * 0.45)
}

// `fraction` is the part of a tick that the train has run since its last one.
pub fn add_train(edit sketch: Sketch, train: Train, route: Route, fraction: F32, sky: Sky) {
  if not route.is_running() { return }
  for coach in reverse 0..4 {
    ago = F32(coach) * coach_spacing - fraction
    (front, back) =
      (track.behind(train, route, ago), track.behind(train, route, ago + coach_spacing * 0.55))
    sketch.line(front, back, 1.35, rgb(0.004, 0.004, 0.008))
    if coach == 0 {
      add_engine(edit sketch, front, back, livery(train.express))
    } else {
      sketch.line(front, back, 0.95, livery(train.express) * 0.75)
      sketch.line(front, back, 0.36, rgb(3.2, 2.3, 1.1))
    }
  }

  add_steam(edit sketch, train, route, fraction, sky)
}

fn add_engine(edit sketch: Sketch, front: Vec2, back: Vec2, color: Rgb) {
  ahead = (front - back).normalize_or_zero()
  sketch.line(front, back, 0.95, color * 0.5)
  sketch.glow(back, 2.4, rgb(1.4, 0.3, 0.04))
  sketch.beam(front, front + ahead * 12, 6, rgb(1.1, 0.95, 0.6))
  sketch.disc(front + ahead * 0.4, 0.36, white * 5)
}

// Each puff stays where the engine left it, and swells as the wind takes it.
fn add_steam(edit sketch: Sketch, train: Train, route: Route, fraction: F32, sky: Sky) {
  (interval, count) = (9, 14)
  for k in 0..count {
    age = F32(k * interval + train.elapsed % interval) + fraction
    faded = age / F32(count * interval)
    at = track.behind(train, route, age - fraction) + vec2(0.6, -2.6) * faded.sqrt()
    sketch.puff(at, 0.6 + faded * 1.7, sky.light * 1.3 + 0.08, 0.4 * (1 - faded).powi(2))
  }
}
