// Puts a scene on a canvas, with a halo round every lamp.
import browser
import graphics { Frame, RenderPass, Texture }
import shading { Camera2d, Rgb, Vec2, black, exp, fract, sin, smoothstep, transparent, vec2 }

// `draw` is given the width of one pixel, in the camera's units.
pub fn expose(canvas: HTMLCanvasElement, camera: Camera2d, draw: fn(edit RenderPass, F32)) {
  var frame = Frame.new(canvas)
  pixel_size = camera.size.y / F32(frame.height)
  scene = frame.render_to_texture(frame.width, frame.height, transparent, (edit pass) => {
    pass.camera = camera
    draw(edit pass, pixel_size)
  })

  // The halo is worked out at a fixed size, so that it looks the same on any screen.
  width = 360
  height = (width * frame.height / frame.width).clamp(1, 1000)
  bright = frame.render_to_texture(width * 2, height * 2, transparent, (edit pass) => {
    pass.fill(pixel => highlights(pixel.sample(scene, pixel.uv).rgb()))
  })

  smeared = blur(edit frame, bright, width, height, vec2(1 / F32(width), 0))
  halo = blur(edit frame, smeared, width, height, vec2(0, 1 / F32(height)))
  frame.render_to_screen(black, (edit pass) => pass.fill(pixel => {
    light = pixel.sample(scene, pixel.uv).rgb() + pixel.sample(halo, pixel.uv).rgb() * 0.5
    vignette = 1.1 - (pixel.uv - 0.5).length_squared() * 0.7

    // A little grain keeps the dark gradients from showing bands.
    grain = 1 + (fract(sin(pixel.x * 0.731 + pixel.y * 0.377) * 913.7) - 0.5) * 0.04
    (light * (vignette * grain)).map(amount => 1 - exp(amount * -1.25))
  }))
}

fn highlights(color: Rgb) -> Rgb { color * smoothstep(0.9, 2.6, color.r + color.g + color.b) }

fn blur(edit frame: Frame, source: Texture, width: Int, height: Int, step: Vec2) -> Texture {
  frame.render_to_texture(width, height, transparent, (edit pass) => pass.fill(pixel => {
    var sum = black
    for k in -5..=5 {
      sum += pixel.sample(source, pixel.uv + step * F32(k)).rgb() * exp(F32(k * k) * -0.12)
    }

    sum / 5
  }))
}
