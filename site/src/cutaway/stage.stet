// Where things are in the view from the lineside. Lengths are in feet, and the rails are at y = 0.
// The train keeps still, facing right, and the country runs past it.
import shading { Camera2d, Vec2, mix, saturate, vec2 }
import ../rules/place { Spot }

pub const carriage_left: F32 = -68
pub const carriage_right: F32 = 20
pub const floor_y: F32 = -6.5
pub const ceiling_y: F32 = -30

// Bags come and go by this door.
pub const door_x: F32 = 12.5

pub const feet_per_tick: F32 = 0.9

// A narrow screen keeps the whole carriage, and loses the engine.
pub fn camera(screen: Vec2) -> Camera2d {
  size = screen * max(42 / screen.y, 94 / screen.x)
  middle = mix(-24, 4, saturate((size.x - 94) / 56))
  Camera2d { top_left: vec2(middle - size.x / 2, 4.5 - size.y), size }
}

pub fn to_pixels(place: Vec2, screen: Vec2) -> Vec2 {
  shown = camera(screen)
  (place - shown.top_left) / shown.size * screen
}

pub const table_y: F32 = -10.8
pub const hole_size = vec2(9.6, 6.6)

// The pigeonholes are in a row above the clerks' heads, with the two for mixed bundles at the back.
pub const pigeonholes: List<Spot> = [
  :bundle(:later), :bundle(:soon), :hole(0), :hole(1), :hole(2), :hole(3),
]

pub fn hole_center(column: Int) -> Vec2 {
  vec2(-60.4 + F32(column) * 10.3 + (if column >= 2 { 1 } else { 0 }), -23.2)
}

// Where each clerk stands, in the order that they're taken on.
pub const clerk_xs: [F32; 4] = [-27, -40, -14, -53]

// Where a place in the carriage is shown.
pub fn center_of(spot: Spot) -> Vec2 {
  match spot {
    :bags => vec2(1.5, -9)
    :pile => vec2(-20.5, table_y - 2)
    :hole(_) | :bundle(_) =>
      hole_center(pigeonholes.find(spot) else panic("every hole has a column")) + vec2(0, 1.2)
  }
}
