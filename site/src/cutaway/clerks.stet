// The clerks, who sort with both hands and drink tea when there's nothing on the table.
import shading { Rgb, Vec2, abs, fract, rgb, sin, smoothstep, vec2, white }
import ../art/sketch { Sketch }
import ./stage { clerk_xs, floor_y, table_y }

const serge = rgb(0.012, 0.02, 0.06)
const shirt = rgb(0.8, 0.78, 0.7)

const skins: [Rgb; 4] = [
  rgb(0.8, 0.45, 0.3), rgb(0.3, 0.14, 0.07), rgb(0.85, 0.55, 0.4), rgb(0.55, 0.3, 0.16),
]

const hair: [Rgb; 4] = [
  rgb(0.5, 0.5, 0.5), rgb(0.01, 0.01, 0.01), rgb(0.4, 0.1, 0.02), rgb(0.04, 0.02, 0.01),
]

// `effort` goes from 0 at rest to 1 at work.
pub data Clerk { number: Int, effort: F32, seconds: F32 }

// Everyone sways with the train, each a little out of step.
fn Clerk.neck(self) -> Vec2 {
  phase = @seconds + F32(@number) * 1.7
  vec2(clerk_xs[@number] + sin(phase * 2.3) * 0.35, -16.2 + sin(phase * 13) * 0.1 * @effort)
}

// The part of the clerk that's behind the table.
pub fn Clerk.add_body(self, edit sketch: Sketch) {
  (neck, x) = (@neck(), clerk_xs[@number])
  for side in [vec2(-0.8, 0), vec2(0.8, 0)] {
    sketch.line(vec2(x, table_y) + side, vec2(x, floor_y - 0.6) + side * 1.3, 1.4, serge)
  }

  sketch.box(neck + vec2(0, 3.2), vec2(4.2, 6.4), serge * 1.6, rounding: 1.3, shade: 0.4)
  sketch.box(neck + vec2(0, 1.1), vec2(1.3, 2.2), shirt, rounding: 0.6)
  sketch.line(neck + vec2(0, 0.6), neck + vec2(0, 2), 0.4, rgb(0.4, 0.02, 0.02))
  for button in 0..3 {
    sketch.disc(neck + vec2(0, 2.9 + F32(button) * 0.8), 0.17, rgb(0.9, 0.6, 0.15))
  }

  @add_head(edit sketch, neck - vec2(0, 1.35))
}

fn Clerk.add_head(self, edit sketch: Sketch, head: Vec2) {
  face = head + vec2(sin(@seconds * 3.1 + F32(@number) * 2) * 0.35 * @effort, 0)
  sketch.box(head, vec2(3.2, 1.8), hair[@number], rounding: 0.8)
  sketch.disc(head, 1.4, skins[@number], shade: 0.2)
  for eye in [vec2(-0.5, -0.05), vec2(0.5, -0.05)] { sketch.disc(face + eye, 0.17, serge) }
  if @number % 3 == 0 {
    sketch.box(face + vec2(0, 0.6), vec2(1.4, 0.42), hair[@number], rounding: 0.2)
  }

  sketch.box(head - vec2(0, 1.35), vec2(3.1, 1.2), serge * 1.5, rounding: 0.45)
  sketch.box(head - vec2(0, 0.95), vec2(2.9, 0.3), rgb(0.5, 0.03, 0.02))
  sketch.box(face - vec2(0, 0.65), vec2(3.2, 0.3), serge, rounding: 0.15)
}

pub fn Clerk.add_arms(self, edit sketch: Sketch) {
  neck = @neck()
  sip = smoothstep(0.2, 0.1, abs(fract(@seconds * 0.17 + F32(@number) * 0.37) - 0.5))
  (left_rest, mug) = (neck + vec2(-2.4, 5), neck + vec2(1.9, 3.4).mix(vec2(1.2, -0.4), sip))
  @add_arm(edit sketch, -1, left_rest)
  @add_arm(edit sketch, 1, mug)
  sketch.box(
    mug - vec2(0.7, 0.2),
    vec2(1.1, 1.3),
    white,
    rounding: 0.25,
    alpha: smoothstep(0.3, 0.1, @effort),
  )
}

// At work, the hands take turns to fly between the table and the rack.
fn Clerk.add_arm(self, edit sketch: Sketch, side: F32, resting: Vec2) {
  shoulder = @neck() + vec2(side * 1.9, 1)
  lift = sin(@seconds * 15 + F32(@number) * 2.1) * side
  hand = resting.mix(shoulder + vec2(side * (1.5 + lift * 0.7), 0.8 - lift * 2.6), @effort)
  elbow = shoulder.mix(hand, 0.4) + vec2(side * 0.8, 1.2)
  sketch.line(shoulder, elbow, 1.15, shirt * 0.85)
  sketch.line(elbow, hand, 1, shirt)
  sketch.disc(hand, 0.6, skins[@number])
}
