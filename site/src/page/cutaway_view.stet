// The cutaway's canvas, with its labels.
import browser
import ./state

pub view CutawayView() {
  <section class="cutaway" aria-label="The sorting carriage">
    <canvas
      id="cutaway"
      role="img"
      aria-label="The {state.chosen.title} at speed, with clerks sorting letters in its carriage."
      on.mount={state.show_cutaway_on(element)}
    ></canvas>
  </section>
}
