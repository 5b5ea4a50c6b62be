// The chosen train, seen from the lineside, with the side of its carriage cut away.
import browser
import shading { Vec2 }
import ../art/colors { livery }
import ../art/film
import ../art/sketch { Sketch }
import ../world { World, ticks_per_second }
import ./backdrop
import ./carriage
import ./engine
import ./lineside
import ./stage { feet_per_tick }

pub fn draw(canvas: HTMLCanvasElement, screen: Vec2, world: World) {
  express = world.bustle.express
  sky = world.sky()
  is_running = world.railway.network.route(express).is_running()
  travelled = if is_running { sky.seconds * ticks_per_second * feet_per_tick } else { 0 }
  sightings = lineside.sightings(world.railway, express, F32(world.fraction))
  paint = livery(express) * (sky.light.g * 0.5 + 0.16)

  var behind = Sketch(), in_front = Sketch()
  for seen in sightings {
    seen.add_town(edit behind, world.lit[Int(seen.stop.town)], sky)
  }

  lineside.add_telegraph(edit behind, travelled, sky)
  engine.add_steam(edit behind, is_running, sky)
  engine.add_engine(edit behind, paint, travelled, sky)
  engine.add_coachwork(edit in_front, paint, travelled, sky)
  for seen in sightings { seen.add_apparatus(edit in_front) }
  if world.diary?.place is some(:aboard(train, spot)) and train == express {
    in_front.shining_letter(stage.center_of(spot), 2.8)
  }

  inside = carriage.sketch(world.railway, world.bustle, sky.seconds, F32(world.fraction))

  film.expose(canvas, stage.camera(screen), (edit pass, pixel_size) => {
    pass.fill(pixel => backdrop.color_at(pixel.position_2d(), travelled, sky, pixel_size))
    behind.draw(edit pass, pixel_size)
    inside.draw_lit(edit pass, pixel_size, carriage.light_at)
    in_front.draw(edit pass, pixel_size)
  })
}
