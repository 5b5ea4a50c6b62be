// The map's canvas, with the towns' names over it.
import browser
import shading { vec2 }
import extra/gestures
import ../map/lens { position_of }
import ../map/towns
import ../rules/country { Town }
import ./state

pub view MapView() {
  var pointers = gestures.Pointers.new()

  <section class="map" aria-label="Map">
    <canvas
      id="map"
      role="img"
      aria-label="An island by moonlight, where mail trains run between the towns."
      on.mount={state.show_map_on(element)}
      on.pointerdown={@pointers.press(event)}
      on.pointermove={if @pointers.move(event) is some(motion) { state.move_lens(motion) }}
      on.pointerup={@pointers.lift(event)}
      on.pointercancel={@pointers.cancel(event)}
      on.wheel.prevent={state.move_lens(gestures.wheel(event, always_zooms: true))}
    ></canvas>
    if state.has_gpu == true {
      for town in Town.all { <TownName town={town}/> }
    } else if state.has_gpu == false {
      <p class="no-gpu">"The Night Mail needs a browser that has WebGPU."</p>
    }
  </section>
}

view TownName(town: Town) {
  live at = state.lens.to_pixels(position_of(town) + vec2(0, towns.radius_of(town) * 0.88 + 1.2))

  <span class="town-name" class.city={town.size >= 7} style.left="{@at.x}px" style.top="{@at.y}px">
    {town.title}
  </span>
}
