// The cutaway's canvas, with the labels of its pigeonholes.
import browser
import shading { rgb, vec2 }
import ../art/colors { envelope_color, to_css }
import ../cutaway/stage
import ../rules/train { Exchange }
import ./device
import ./planning
import ./report { HoleReport }
import ./state

pub view CutawayView() {
  <section class="cutaway" aria-label="The sorting carriage">
    <canvas
      id="cutaway"
      role="img"
      aria-label="The {planning.chosen.title} from the lineside, with its sorting carriage cut away."
      on.mount={state.show_cutaway_on(element)}
    ></canvas>
    if device.has_gpu == true and state.report.trains.get(Int(planning.chosen)) is some(train) {
      for column, hole in train.pigeonholes key column { <HoleLabel column={column} hole={hole}/> }
      if train.last_exchange is some(exchange) { <Caption exchange={exchange}/> }
    }
  </section>
}

fn title_of(hole: HoleReport) -> Str {
  match hole.spot {
    :bundle(:soon) => "Near mix"
    :bundle(:later) => "Far mix"
    else => hole.town?.title else "Spare"
  }
}

// One em of the label is one foot of the carriage.
view HoleLabel(column: Int, hole: HoleReport) {
  live at = stage.to_pixels(stage.hole_center(column) - vec2(0, 6.2), state.cutaway_size)
  live foot = state.cutaway_size.y / stage.camera(state.cutaway_size).size.y
  live tint = to_css(hole.town.map(envelope_color) else rgb(0.5, 0.42, 0.3))

  <div class="hole-label" style.left="{@at.x}px" style.top="{@at.y}px" style.font-size="{@foot}px">
    // A new label is a new element, so that it flashes as it goes up.
    for title in [title_of(hole)] {
      <div class="plate" style.color={@tint}><b>{title}</b></div>
    }
    <span class="number">
      if hole.letters > 0 { {hole.letters.with_commas()} }
    </span>
  </div>
}

view Caption(exchange: Exchange) {
  <p class="caption">
    <b>"{exchange.stop.town.title}: "</b>
    if exchange.has_unloaded {
      "unloaded {exchange.dropped.with_commas()}"
    } else {
      if exchange.stop.has_net { "dropped {exchange.dropped.with_commas()}" } else { "no net" }
      if exchange.stop.has_hook {
        ", snatched {exchange.snatched.with_commas()}"
      } else {
        ", no hook"
      }
    }
    if exchange.left_behind > 0 {
      ", left {exchange.left_behind.with_commas()} behind."
    } else {
      "."
    }
    if exchange.missed > 0 { <span class="missed">" {riding_on(exchange.missed)}"</span> }
    if exchange.kept > 0 { <span class="missed">" {kept_aboard(exchange.kept)}"</span> }
  </p>
}

fn riding_on(missed: Int) -> Text {
  if missed == 1 { return "1 wasn't sorted in time, and rides on." }
  "{missed.with_commas()} weren't sorted in time, and ride on."
}

expect riding_on(1) == "1 wasn't sorted in time, and rides on."
expect riding_on(1795) == "1,795 weren't sorted in time, and ride on."

fn kept_aboard(letters: Int) -> Text {
  if letters == 1 { return "1 had no connection there, and rides on." }
  "{letters.with_commas()} had no connection there, and ride on."
}

expect kept_aboard(1) == "1 had no connection there, and rides on."
expect kept_aboard(1795) == "1,795 had no connection there, and ride on."
