// A list of simple shapes, which the CPU makes afresh for each frame and the GPU draws in one call.
import gpu
import graphics { RenderPass }
import math { tau }
import shading { Quad, Rgb, Rgba, Vec2, abs, rgb, saturate, smoothstep, vec2, white }

// A `slab` is a rounded box, and a `gable` is a triangle that points up. A `puff` covers softly.
// A `glow` and a `beam` add light, and the beam fans out along its axis.
type Form = slab | gable | puff | glow | beam

// `axis` is the direction of the shape's own x. `shade` is how much darker it is at its foot.
data Shape {
  form: Form,
  center: Vec2,
  half: Vec2,
  color: Rgb,
  axis: Vec2 = vec2(1, 0),
  rounding: F32 = 0,
  alpha: F32 = 1,
  shade: F32 = 0,
}

pub type Sketch { shapes: List<Shape> = [] }

pub fn Sketch.new() -> Sketch { Sketch {} }

pub fn Sketch.box(
  edit self,
  center: Vec2,
  size: Vec2,
  color: Rgb,
  rounding: F32 = 0,
  shade: F32 = 0,
  angle: F32 = 0,
  alpha: F32 = 1,
) {
  axis = shading.direction(angle)
  @shapes.push(Shape { form: :slab, center, half: size / 2, color, axis, rounding, shade, alpha })
}

// A box, by its four edges.
pub fn Sketch.panel(
  edit self,
  left: F32,
  top: F32,
  right: F32,
  bottom: F32,
  color: Rgb,
  rounding: F32 = 0,
  shade: F32 = 0,
) {
  (from, to) = (vec2(left, top), vec2(right, bottom))
  @box((from + to) / 2, (to - from).abs(), color, rounding: rounding, shade: shade)
}

pub fn Sketch.disc(
  edit self,
  center: Vec2,
  radius: F32,
  color: Rgb,
  shade: F32 = 0,
  alpha: F32 = 1,
) {
  @box(center, vec2(radius, radius) * 2, color, rounding: radius, shade: shade, alpha: alpha)
}

// A line with round ends.
pub fn Sketch.line(edit self, from: Vec2, to: Vec2, width: F32, color: Rgb, alpha: F32 = 1) {
  half = vec2((to - from).length() + width, width) / 2
  axis = (to - from).normalize() else vec2(1, 0)
  @shapes.push(Shape {
    form: :slab,
    center: (from + to) / 2,
    half,
    color,
    axis,
    rounding: width / 2,
    alpha,
  })
}

pub fn Sketch.gable(edit self, foot: Vec2, size: Vec2, color: Rgb) {
  @shapes.push(Shape { form: :gable, center: foot - vec2(0, size.y / 2), half: size / 2, color })
}

pub fn Sketch.puff(edit self, center: Vec2, radius: F32, color: Rgb, alpha: F32) {
  @shapes.push(Shape { form: :puff, center, half: vec2(radius, radius), color, alpha })
}

pub fn Sketch.glow(edit self, center: Vec2, radius: F32, color: Rgb, flatten: F32 = 1) {
  @shapes.push(Shape { form: :glow, center, half: vec2(radius, radius / flatten), color })
}

pub fn Sketch.beam(edit self, from: Vec2, to: Vec2, width: F32, color: Rgb) {
  half = vec2((to - from).length(), width) / 2
  axis = (to - from).normalize() else return
  @shapes.push(Shape { form: :beam, center: (from + to) / 2, half, color, axis })
}

// A circle's outline.
pub fn Sketch.ring(edit self, center: Vec2, radius: F32, width: F32, color: Rgb) {
  for k in 0..32 {
    (from, to) = (shading.direction(F32(k) * tau / 32), shading.direction(F32(k + 1) * tau / 32))
    @line(center + from * radius, center + to * radius, width, color)
  }
}

// The letter that's being followed, which shines so that it can be found among the rest.
pub fn Sketch.shining_letter(edit self, center: Vec2, width: F32) {
  (corner, ink) = (vec2(0.5, -0.32) * width, rgb(0.25, 0.1, 0.02))
  @glow(center, width * 2.6, rgb(1.2, 0.8, 0.25))
  @box(center, vec2(1.16, 0.82) * width, ink, rounding: width * 0.08)
  @box(center, vec2(1, 0.66) * width, rgb(1.7, 1.4, 0.8))
  for side in [corner, corner * vec2(-1, 1)] { @line(center + side, center, width * 0.07, ink) }
  @disc(center, width * 0.13, rgb(0.8, 0.02, 0.01))
}

pub fn Sketch.draw(self, edit pass: RenderPass, pixel_size: F32) {
  @draw_lit(edit pass, pixel_size, _ => white)
}

// Each pixel's color is multiplied by the light that falls on that place.
pub fn Sketch.draw_lit(self, edit pass: RenderPass, pixel_size: F32, light: pure fn(Vec2) -> Rgb) {
  pass.draw_quads(
    gpu.Buffer.of(@shapes),
    :premultiplied,
    shape => shape.quad(pixel_size),
    (pixel, shape) => {
      shape.color_at(pixel.position_2d(), pixel_size) * light(pixel.position_2d()).opaque()
    },
  )
}

// The quad is a pixel larger than the shape, to leave room for a smooth edge.
fn Shape.quad(self, pixel_size: F32) -> Quad {
  reach = @half + pixel_size
  Quad { center: @center, across: @axis * reach.x, down: @axis.perpendicular() * reach.y }
}

fn Shape.color_at(self, place: Vec2, pixel_size: F32) -> Rgba {
  at = vec2((place - @center).dot(@axis), (place - @center).dot(@axis.perpendicular()))
  unit = at / @half
  match @form {
    :glow => (@color * smoothstep(1, 0, unit.length()).powi(3)).with_alpha(0)
    :beam => {
      along = saturate(unit.x * 0.5 + 0.5)
      fan = smoothstep(along * 0.95 + 0.05, along * 0.3, abs(unit.y))
      (@color * (fan * (1 - along).powi(2))).with_alpha(0)
    }
    :puff => @color.opaque() * (@alpha * smoothstep(1, 0.15, unit.length()))
    :slab | :gable => {
      coverage = saturate(0.5 - @distance_to(at) / pixel_size)
      (@color * (1 - @shade * saturate(unit.y * 0.5 + 0.5))).opaque() * (@alpha * coverage)
    }
  }
}

// The distance to a solid shape's outline, which is negative inside it.
fn Shape.distance_to(self, at: Vec2) -> F32 {
  if @form == :gable {
    outward = vec2(2 * @half.y, -@half.x).normalize_or_zero()
    return max(at.y - @half.y, vec2(abs(at.x), at.y + @half.y).dot(outward))
  }

  corner = at.abs() - @half + @rounding
  corner.max(Vec2.zero()).length() + min(max(corner.x, corner.y), 0) - @rounding
}
