// The column beside the map: the clock, the night's tally and the list of trains.
import icons { Icon }
import ../art/colors { livery, to_css }
import ../rules/railway { letter_count }
import ./letter_card { LetterCorner }
import ./planning
import ./report { TrainReport }
import ./route_editor { RouteEditor }
import ./state { Pace }

pub view Sidebar() {
  <aside>
    <header class="masthead">
      <h1>"The Night Mail"</h1>
      <button
        class="icon small ghost"
        aria-label="Ledger"
        data-tip="The ledger of towns"
        on.click={state.open(:ledger)}
      >
        <Icon name={icons.book_open}/>
      </button>
      <button
        class="icon small ghost"
        aria-label="How it works"
        data-tip="How it works"
        on.click={state.open(:help)}
      >
        <Icon name={icons.info}/>
      </button>
    </header>
    <Timepiece/>
    <Tally/>
    <LetterCorner/>
    <ul class="trains" aria-label="Trains">
      for train in state.report.trains { <li><TrainButton train={train}/></li> }
    </ul>
    <RouteEditor/>
  </aside>
}

view Timepiece() {
  <div class="timepiece">
    <p>
      <strong role="timer">{state.report.clock}</strong><small>"Night {state.report.night}"</small>
    </p>
    <div class="segmented" role="group" aria-label="Pace">
      for pace in Pace.all {
        <button
          class="icon small"
          aria-label={pace.label}
          data-tip={pace.label}
          aria-pressed={state.pace == pace}
          on.click={state.set_pace(pace)}
        >
          match pace {
            :paused => <Icon name={icons.pause}/>
            :slow => <Icon name={icons.snail}/>
            :usual => <Icon name={icons.play}/>
            :fast => <Icon name={icons.fast_forward}/>
          }
        </button>
      }
    </div>
  </div>
}

fn percent(letters: Int) -> F64 { F64(letters) * 100.0 / F64(letter_count) }

view Tally() {
  <div class="tally">
    <div class="bar" aria-hidden="true">
      <span class="delivered" style.width="{percent(state.report.delivered)}%"></span>
      <span class="aboard" style.width="{percent(state.report.aboard)}%"></span>
    </div>
    <dl>
      <div class="delivered">
        <dt>"Delivered"</dt><dd>{state.report.delivered.with_commas()}</dd>
      </div>
      <div class="aboard"><dt>"Aboard"</dt><dd>{state.report.aboard.with_commas()}</dd></div>
      <div class="waiting"><dt>"Waiting"</dt><dd>{state.report.waiting.with_commas()}</dd></div>
    </dl>
  </div>
}

fn stuck_warning(letters: Int) -> Text {
  "{letters.with_noun("letter is", "letters are")} stuck in the shed. Give it a route."
}

expect stuck_warning(1) == "1 letter is stuck in the shed. Give it a route."
expect stuck_warning(8141) == "8,141 letters are stuck in the shed. Give it a route."

fn missed_warning(letters: Int) -> Text { "{letters.with_noun("missed its", "missed their")} drop" }

expect missed_warning(1) == "1 missed its drop"
expect missed_warning(1795) == "1,795 missed their drop"

view TrainButton(train: TrainReport) {
  live tint = to_css(livery(train.express))
  live missed = train.last_exchange?.missed else 0
  live status: HtmlName = "status-{train.express.name}"

  // The label hides what's in the button from a screen reader, so that's given as its description.
  <button
    class="plain"
    aria-label={train.express.title}
    aria-describedby="load-{train.express.name} status-{train.express.name}"
    aria-pressed={planning.chosen == train.express}
    style.color={@tint}
    on.click={planning.choose(train.express)}
  >
    <b>{train.express.title}</b>
    <span class="number">
      if train.aboard > 0 { {train.aboard.with_commas()} }
    </span>
    <span id="load-{train.express.name}" class="sr-only">
      "{train.aboard.with_noun("letter", "letters")} aboard."
    </span>
    if train.has_order and train.next_net is some(town) {
      <small id={@status} class="unloading">"Unloading at {town.title}"</small>
    } else if @missed > 0 {
      <small id={@status} class="missed">{missed_warning(@missed)}</small>
    } else if train.next_stop is some(town) {
      <small id={@status}>"Next: {town.title}"</small>
    } else if train.aboard > 0 {
      <small id={@status} class="missed">{stuck_warning(train.aboard)}</small>
    } else {
      <small id={@status}>"In the shed, with no route"</small>
    }
  </button>
}
