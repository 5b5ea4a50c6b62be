// A card about one town: how its mail is doing, and which trains serve it.
import icons { Icon }
import ../art/colors { livery, to_css }
import ../rules/census { Backlog }
import ../rules/country { Town }
import ../rules/route { Express, Stop }
import ./planning
import ./route_editor { StopControls }
import ./state

pub view TownCard(town: Town, on.close) {
  // The card keeps to the other side of the map, so that it doesn't cover its town. Kingsmere
  // counts as eastern, since its threads lead that way.
  <section class="map-card town-card" class.left={town.x > 130} aria-label={town.title}>
    <header>
      <h2>{town.title}</h2>
      <button class="remove plain" aria-label="Close {town.title}" on.click={on.close()}>
        <Icon name={icons.x}/>
      </button>
    </header>
    if state.report.towns.get(Int(town)) is some(figures) {
      <p>
        "{figures.arrived.with_commas()} of its {figures.expected.with_commas()} letters have come."
      </p>
      <p>{no_way_to(town, state.report.census.addressed_to(town, :no_way, planning.network))}</p>
      <p>"{figures.waiting.with_noun("is", "are")} waiting here for a train."</p>
    }
    if not state.backlogs.is_empty() {
      <ol class="backlogs" aria-label="The addresses for which most mail waits here">
        for backlog in state.backlogs { <BacklogRow backlog={backlog}/> }
      </ol>
    }
    if not planning.current.can_deliver_to(town) {
      <p class="missed">"No train has a net here, so its windows stay dark."</p>
    }
    <ul class="stops">
      for express in Express.all {
        if planning.current.route(express).stops.first_where(stop => stop.town == town)
            is some(stop) {
          <Service express={express} stop={stop}/>
        }
      }
    </ul>
    if planning.current.route(planning.chosen).find(town) is none {
      <Promise town={town}/>
      <button class="small" on.click={planning.change(planning.chosen, :add(town))}>
        "Send the {planning.chosen.title} here"
      </button>
      <RunOn town={town}/>
    }
  </section>
}

fn no_way_to(town: Town, letters: Int) -> Text {
  match letters {
    0 => "Every letter for {town.title} has a way."
    1 => "1 letter for {town.title} has no way."
    else => "{letters.with_commas()} letters for {town.title} have no way."
  }
}

expect no_way_to(:tarn, 0) == "Every letter for Tarn has a way."
expect no_way_to(:tarn, 1) == "1 letter for Tarn has no way."

// The letters for one address either all have a way from here, or all lack one.
view BacklogRow(backlog: Backlog) {
  <li>
    "{backlog.address.title} {backlog.letters.with_commas()}"
    if backlog.no_way > 0 {
      <small class="missed">" ({backlog.no_way.with_commas()} with no way)"</small>
    } else if backlog.left_behind > 0 {
      <small class="left-behind">" ({backlog.left_behind.with_commas()} left behind)"</small>
    }
  </li>
}

view Promise(town: Town) {
  live proposed = planning.network_with_stop(town)

  if @proposed is some(network)
      and state.report.census.promise(planning.network, network) is some(letters) {
    <p class="promise">
      "A stop here would give {letters.with_noun("letter", "letters")} a way home."
    </p>
  }
}

// Carries the chosen route on to the town from either of its ends, as a drag does.
view RunOn(town: Town) {
  live route = planning.current.route(planning.chosen)

  for stop in @route.stops key stop.town {
    if @route.is_running() and @route.ends_at(stop.town) {
      <button
        class="small ghost"
        on.click={planning.change(planning.chosen, :lay(stop.town, town))}
      >
        "Run on from {stop.town.title}"
      </button>
    }
  }
}

view Service(express: Express, stop: Stop) {
  <li>
    <span style.color={to_css(livery(express))}>{express.title}</span>
    <StopControls express={express} stop={stop}/>
  </li>
}
