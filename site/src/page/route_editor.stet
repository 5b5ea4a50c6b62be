// The chosen train's stops, order and clerks, with the controls that change them.
import icons { Icon }
import ../rules/plan { Plan }
import ../rules/route { Express, Stop }
import ../rules/train { Clerks }
import ./planning
import ./state

pub view RouteEditor() {
  live route = planning.current.route(planning.chosen)

  <section class="route" aria-label="Route">
    <header>
      <h2>"The {planning.chosen.title}"</h2>
      <button
        class="icon small ghost"
        aria-label="Undo"
        data-tip="Undo"
        disabled={not planning.can_undo}
        on.click={planning.undo_change()}
      >
        <Icon name={icons.undo_2}/>
      </button>
      <button
        class="icon small ghost"
        aria-label="Redo"
        data-tip="Redo"
        disabled={not planning.can_redo}
        on.click={planning.redo_change()}
      >
        <Icon name={icons.redo_2}/>
      </button>
      <button
        class="icon small ghost"
        aria-label="Send to the shed"
        data-tip="Rub out the route, and send the train to the shed"
        disabled={@route.stops.is_empty()}
        on.click={planning.change(planning.chosen, :clear)}
      >
        <Icon name={icons.eraser}/>
      </button>
    </header>
    if not @route.is_running() {
      <p class="muted">"Drag from town to town on the map to give it a route."</p>
    }
    <ol class="stops">
      for stop in @route.stops key stop.town {
        <li><span>{stop.town.title}</span><StopControls express={planning.chosen} stop={stop}/></li>
      }
    </ol>
    <UnloadButton/>
    <Staffing/>
    <small class="stock">
      "To spare: {planning.current.spare_hooks().with_noun("hook", "hooks")}, "
      "{planning.current.spare_nets().with_noun("net", "nets")}, "
      {planning.current.spare_clerks().with_noun("clerk", "clerks")}
    </small>
    <button
      class="small ghost"
      disabled={planning.current == Plan()}
      on.click={planning.start_over()}
    >
      "Back to the first routes"
    </button>
  </section>
}

pub view StopControls(express: Express, stop: Stop) {
  live whose = "{stop.town.title} for the {express.title}"

  <button
    class="toggle plain"
    aria-label="Hook at {@whose}"
    aria-pressed={stop.has_hook}
    data-tip="The train snatches a bag from a hook"
    on.click={planning.change(express, :switch_hook(stop.town))}
  >
    "Hook"
  </button>
  <button
    class="toggle plain"
    aria-label="Net at {@whose}"
    aria-pressed={stop.has_net}
    data-tip="The train drops a bag into a net"
    on.click={planning.change(express, :switch_net(stop.town))}
  >
    "Net"
  </button>
  <button
    class="remove plain"
    aria-label="Skip {@whose}"
    data-tip="Take this stop off the route"
    on.click={planning.change(express, :remove(stop.town))}
  >
    <Icon name={icons.x}/>
  </button>
}

view UnloadButton() {
  live train = state.report.trains.get(Int(planning.chosen))

  <button
    class="unload small"
    aria-pressed={@train?.has_order == true}
    disabled={@train?.next_net is none}
    on.click={state.switch_order(planning.chosen)}
  >
    if @train?.next_net is some(town) { "Unload at {town.title}" } else { "Unload" }
  </button>
}

view Staffing() {
  live clerks = planning.current.clerks_on(planning.chosen)

  fn hire(more: Int) { planning.staff(Clerks.of(@clerks + more) else return) }

  <div class="staffing">
    <span>{@clerks.with_noun("clerk", "clerks")}</span>
    <button
      class="icon small"
      aria-label="One clerk fewer"
      disabled={Clerks.of(@clerks - 1) is none}
      on.click={hire(-1)}
    >
      <Icon name={icons.minus}/>
    </button>
    <button
      class="icon small"
      aria-label="One clerk more"
      disabled={Clerks.of(@clerks + 1) is none}
      on.click={hire(1)}
    >
      <Icon name={icons.plus}/>
    </button>
  </div>
}
