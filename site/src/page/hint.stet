// The line in the map's corner, which names the mail's worst trouble.
import ../rules/census { Census }
import ../rules/country { Town }
import ../rules/network { Network }
import ../rules/route { Express }
import ../rules/standing { Standing }
import ./planning
import ./state

pub view Hint() {
  // Full bags change the figures every few seconds, which is too often to be read out unasked.
  <p class="hint" aria-live={if state.pace == :paused { "polite" } else { "off" }}>
    if planning.drawing_from is not none {
      "Drag on to the next town, or back to rub one out."
    } else {
      {advice(state.report.census, planning.network)}
    }
  </p>
}

fn advice(census: Census, network: Network) -> Text {
  if trouble(:no_way, census, network) is some((letters, whereabouts)) {
    stranded = letters.with_noun("letter has", "letters have")
    return "{stranded} no way home, {whereabouts}. Drag from town to town to draw a route."
  }

  if trouble(:left_behind, census, network) is some((letters, whereabouts)) {
    return "Full bags have left {letters.with_noun("letter", "letters")} behind, {whereabouts}."
  }

  "Every letter has a way home. How many windows can you light by six?"
}

// The letters that one town or train has.
data Share { name: Text, place: Text, letters: Int }

// How many letters have this standing, if any do, and where most of them are.
fn trouble(standing: Standing, census: Census, network: Network) -> (Int, Text)? {
  towns = Town.all.map(town => Share {
    name: town.title,
    place: "in {town.title}",
    letters: census.held_by(:town(town), standing, network),
  })

  trains = Express.all.map(express => Share {
    name: express.title,
    place: "aboard the {express.title}",
    letters: census.held_by(:train(express), standing, network),
  })

  shares = (towns + trains).filter(share => share.letters > 0)
  most = try shares.min_by(share => (-share.letters, share.name[..]))
  letters = shares.sum(share => share.letters)
  (
    letters,
    if letters == 1 { most.place } else { "{most.letters.with_commas()} of them {most.place}" },
  )
}
