// The letter that's being followed, or a button that picks one.
import icons { Icon }
import ../diary { Diary }
import ./planning
import ./report { clock }
import ./state

pub view LetterCorner() {
  if state.diary is some(diary) {
    <LetterCard diary={diary}/>
  } else {
    <button class="follow small" on.click={state.follow_a_letter()}>
      <Icon name={icons.mail}/>"Follow a letter"
    </button>
  }
}

view LetterCard(diary: Diary) {
  live standing = diary.lot.standing(planning.network)

  <section class="letter" aria-label="The letter that you're following">
    <header>
      <h2>"{diary.envelope.sender.title} to {diary.envelope.address.title}"</h2>
      <button class="remove plain" aria-label="Stop following" on.click={state.stop_following()}>
        <Icon name={icons.x}/>
      </button>
    </header>
    <p><i>{diary.subject()}</i></p>
    <p
      class="standing"
      role="status"
      class.missed={@standing is :no_way | :missed_drop}
      class.left-behind={@standing == :left_behind}
    >
      "Standing: " <b>{@standing.title}</b>
    </p>
    <ol>
      for index, entry in diary.entries key index {
        <li><small>{clock(entry.time)}</small><span>{entry.text}</span></li>
      }
    </ol>
    if diary.place is :aboard(express, _) | :hook(_, express) and express != planning.chosen {
      <button class="small" on.click={planning.choose(express)}>
        "Ride with it on the {express.title}"
      </button>
    }
  </section>
}
