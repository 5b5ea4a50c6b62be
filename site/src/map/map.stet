// The map of the country, drawn from the ground up.
import browser
import gpu
import graphics { Texture }
import ../art/film
import ../world { World }
import ./land
import ./lens { Lens }
import ./towns { House }

// What the map keeps on the GPU. It's made again if the browser takes the GPU away.
pub type MapPainter { land: Texture, houses: gpu.Buffer<House> }

pub fn MapPainter.new() -> MapPainter {
  MapPainter { land: land.survey(), houses: gpu.Buffer.of(towns.build()) }
}

pub fn MapPainter.draw(edit self, canvas: HTMLCanvasElement, world: World, lens: Lens) {
  sky = world.sky()
  film.expose(canvas, lens.camera(), (edit pass, pixel_size) => {
    pass.fill(pixel => land.color_at(pixel.position_2d(), @land, sky, pixel_size))
    towns.draw(edit pass, @houses, world.lit, sky, pixel_size)
  })
}
