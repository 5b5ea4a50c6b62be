// The curves that the routes follow across the map.
import math { tau }
import shading { Vec2, direction, vec2 }
import ../rules/country { Town }
import ../rules/route { Express, Route, express_count }
import ../rules/train { Train }
import ./lens { position_of }

// How hard the track swings sideways at each end of a route, to make a loop for turning round.
const loop_swing: F32 = 19

// Each route has its own way through a town, so that two which share a leg run side by side.
pub fn halt(express: Express, town: Town) -> Vec2 {
  position_of(town) + direction(F32(Int(express)) * tau / F32(express_count) * 2.5 + 0.8) * 1.3
}

// Where a train waits while it has no route. The sidings are south of Crewdon.
pub fn siding(express: Express) -> Vec2 { vec2(91, 68 + F32(Int(express)) * 0.75) }

fn halt_at(route: Route, express: Express, call: Int) -> Vec2 {
  halt(express, route.stop_at(call).town)
}

// Which way the track runs through a stop. Its length is how far the track holds that course.
fn course(route: Route, express: Express, call: Int, leg_length: F32) -> Vec2 {
  here = halt_at(route, express, call)
  arriving = (here - halt_at(route, express, call - 1)).normalize_or_zero()
  leaving = (halt_at(route, express, call + 1) - here).normalize_or_zero()
  if route.ends_at(route.stop_at(call).town) { return arriving.perpendicular() * loop_swing }
  ((arriving + leaving).normalize() else arriving.perpendicular()) * leg_length
}

// One leg, as a cubic curve.
pub data Leg { from: Vec2, from_course: Vec2, to: Vec2, to_course: Vec2 }

pub fn Leg.ending_at(call: Int, route: Route, express: Express) -> Leg {
  (from, to) = (halt_at(route, express, call - 1), halt_at(route, express, call))
  length = (to - from).length()
  Leg {
    from,
    to,
    from_course: course(route, express, call - 1, length),
    to_course: course(route, express, call, length),
  }
}

// `t` runs from 0 to 1 along the leg.
pub fn Leg.at(self, t: F32) -> Vec2 {
  @from.mix(@to, t * t * (3 - 2 * t)) + (@from_course * (1 - t) - @to_course * t) * (t * (1 - t))
}

// Where the train's engine was this many ticks ago, had it always been on this route.
pub fn behind(train: Train, route: Route, ticks_ago: F32) -> Vec2 {
  var call = train.call, elapsed = F32(train.elapsed) - ticks_ago
  while elapsed < 0 {
    call -= 1
    elapsed += F32(route.leg_time(call))
  }

  Leg.ending_at(call, route, train.express).at(elapsed / F32(route.leg_time(call)))
}
