// The map's canvas, with the towns' names over it.
import browser
import page
import shading { vec2 }
import extra/gestures
import ../map/lens { position_of }
import ../map/towns
import ../rules/country { Town }
import ./device
import ./hint { Hint }
import ./ledger { MorningNotice }
import ./planning
import ./state
import ./town_card { TownCard }

var pointers = gestures.Pointers.new()

// The town under a press that hasn't yet turned out to be a tap or a stroke.
var pressed: Town? = none

// The town whose name is under the pointer. Where two overlap, the later one is on top.
fn named_at(event: PointerEvent) -> Town? {
  Town.all.last_where(town => {
    box = page.rect("#name-{town.name}") else return false
    0.0 <= event.client_x - box.x <= box.width and 0.0 <= event.client_y - box.y <= box.height
  })
}

// Notes where the pointer is, and returns the town that it's on. A name stands for its town's
// middle.
fn locate(event: PointerEvent) -> Town? {
  place =
    named_at(event).map(position_of) else state.lens.to_miles(vec2(F32(event.x), F32(event.y)))
  state.point_at(place)
  towns.under(place, state.lens)
}

fn press(event: PointerEvent) {
  if event.button != 0 { return }
  @pointers.press(event)
  planning.end_stroke()
  @pressed = if @pointers.count() == 1 { locate(event) } else { none }
}

// A drag that starts on a town draws a route. Any other drag, or a pinch, moves the map.
fn drag(event: PointerEvent) {
  under = locate(event)
  motion = @pointers.move(event) else return
  if @pressed.take() is some(town) { planning.begin_stroke(town) }
  if planning.drawing_from is none {
    state.move_lens(motion)
  } else if under is some(town) {
    planning.draw_to(town)
  }
}

fn lift(event: PointerEvent) {
  if @pointers.lift(event) { state.inspect(@pressed) }
  let_go()
}

fn let_go() {
  @pressed = none
  planning.end_stroke()
}

fn steer(event: KeyEvent) {
  screen = state.lens.screen
  state.move_lens(gestures.key(event, F64(screen.x), F64(screen.y)) else return)
  event.prevent_default()
}

pub view MapView() {
  live is_on_town = state.pointer.map(place => towns.under(place, state.lens) is not none) == true

  <section class="map" aria-label="Map">
    // The names are inside this, so that a gesture is the same over them as over the canvas.
    <div
      class="ground"
      class.on-town={@is_on_town}
      on.pointerdown={press(event)}
      on.pointermove={drag(event)}
      on.pointerup={lift(event)}
      on.pointercancel={
        @pointers.cancel(event)
        let_go()
      }
      // `lift` has dealt with a finger. The browser's own click would come after a short drag too,
      // or land on the card that has just opened.
      on.touchend.prevent={}
      on.pointerleave={state.point_at(none)}
      on.wheel.prevent={state.move_lens(gestures.wheel(event, always_zooms: true))}
    >
      <canvas
        id="map"
        role="img"
        aria-label="An island by moonlight, where mail trains run between the towns."
        tabindex="0"
        on.keydown={steer(event)}
        on.mount={state.show_map_on(element)}
      ></canvas>
      if device.has_gpu == true {
        for town in Town.all { <TownName town={town}/> }
      }
    </div>
    if device.has_gpu == true {
      <Hint/>
      <MorningNotice/>
      if state.inspected is some(town) { <TownCard town={town} on.close={state.inspect(none)}/> }
    } else if device.has_gpu == false {
      <p class="no-gpu">"The Night Mail needs a browser that has WebGPU."</p>
    }
  </section>
}

view TownName(town: Town) {
  live at = state.lens.to_pixels(position_of(town) + vec2(0, towns.radius_of(town) * 0.88 + 1.2))

  <button
    id="name-{town.name}"
    class="town-name plain"
    class.city={town.size >= 7}
    style.left="{@at.x}px"
    style.top="{@at.y}px"
    on.click={state.inspect(town)}
  >
    {town.title}
  </button>
}
