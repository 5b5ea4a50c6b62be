// A card about one town: how its mail is doing, and which trains serve it.
import icons { Icon }
import ../art/colors { livery, to_bytes }
import ../rules/country { Town }
import ../rules/route { Express, Stop }
import ./planning
import ./route_editor { StopControls }
import ./state

pub view TownCard(town: Town, on.close) {
  // The card keeps to the other side of the map, so that it doesn't cover its town.
  <section class="map-card town-card" class.left={town.x > 140} aria-label={town.title}>
    <header>
      <h2>{town.title}</h2>
      <button class="remove plain" aria-label="Close {town.title}" on.click={on.close()}>
        <Icon name={icons.x}/>
      </button>
    </header>
    if state.report.towns.get(Int(town)) is some(figures) {
      <p>
        "{figures.arrived.with_commas()} of its {figures.expected.with_commas()} letters have come."
      </p>
      <p>"{figures.waiting.with_commas()} are waiting here for a train."</p>
    }
    if not planning.current.can_deliver_to(town) {
      <p class="missed">"No train has a net here, so its windows stay dark."</p>
    }
    <ul class="stops">
      for express in Express.all {
        if planning.current.route(express).stops.first_where(stop => stop.town == town)
            is some(stop) {
          <Service express={express} stop={stop}/>
        }
      }
    </ul>
    if planning.current.route(planning.chosen).find(town) is none {
      <button class="small" on.click={planning.change(planning.chosen, :add(town))}>
        "Send the {planning.chosen.title} here"
      </button>
      <RunOn town={town}/>
    }
  </section>
}

// Carries the chosen route on to the town from either of its ends, as a drag does.
view RunOn(town: Town) {
  live route = planning.current.route(planning.chosen)

  for stop in @route.stops key stop.town {
    if @route.is_running() and @route.ends_at(stop.town) {
      <button
        class="small ghost"
        on.click={planning.change(planning.chosen, :lay(stop.town, town))}
      >
        "Run on from {stop.town.title}"
      </button>
    }
  }
}

view Service(express: Express, stop: Stop) {
  live tint = to_bytes(livery(express))

  <li>
    <span style.color="rgb({@tint.0} {@tint.1} {@tint.2})">{express.title}</span>
    <StopControls express={express} stop={stop}/>
  </li>
}
