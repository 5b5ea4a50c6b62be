// The map of the country, drawn from the ground up.
import browser
import gpu
import graphics { Texture }
import ../art/film
import ../art/sketch { Sketch }
import ../rules/railway { letter_count }
import ../rules/route { Express }
import ../world { World }
import ./land
import ./lens { Lens }
import ./lines
import ./marks { Pointing }
import ./motes { Motes }
import ./towns { House }

// What the map keeps on the GPU. It's made again if the browser takes the GPU away.
pub type MapPainter { land: Texture, houses: gpu.Buffer<House>, motes: Motes, drawn_at: F64 = 0.0 }

pub fn MapPainter.new() -> MapPainter {
  MapPainter {
    land: land.survey(),
    houses: gpu.Buffer.of(towns.build()),
    motes: Motes(letter_count),
  }
}

pub fn MapPainter.draw(
  edit self,
  canvas: HTMLCanvasElement,
  world: World,
  lens: Lens,
  pointing: Pointing,
) {
  sky = world.sky()
  seconds = world.seconds - replace(edit @drawn_at, world.seconds)
  @motes.fly(world.railway, F32(world.fraction), F32(seconds), sky.seconds)
  film.expose(canvas, lens.camera(), (edit pass, pixel_size) => {
    pass.fill(pixel => land.color_at(pixel.position_2d(), @land, sky, pixel_size))
    towns.draw(edit pass, @houses, world.lit, sky, pixel_size)
    @motes.draw(edit pass, pixel_size)
    sketch_railway(world, pointing, lens).draw(edit pass, pixel_size)
  })
}

fn sketch_railway(world: World, pointing: Pointing, lens: Lens) -> Sketch {
  (network, chosen) = (world.railway.network, world.bustle.express)
  (sky, fraction) = (world.sky(), F32(world.fraction))

  var sketch = Sketch()
  lines.add_shed(edit sketch, network, sky)
  for express in Express.all {
    lines.add_route(edit sketch, network.route(express), express, express == chosen)
  }

  lines.add_apparatus(edit sketch, network.route(chosen), chosen)
  for train in world.railway.trains {
    lines.add_train(edit sketch, train, network.route(train.express), fraction, sky)
  }

  pointing.add_to(edit sketch, chosen, lens)
  if world.diary is some(diary) {
    marks.add_letter(edit sketch, diary, world.railway, fraction, lens)
  }

  sketch
}
