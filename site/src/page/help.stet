// The keyboard's shortcuts, and a sheet that explains the world.
import icons { Icon }
import widgets/dialog
import widgets/shortcuts { Command }
import ../rules/route { Express }
import ./planning
import ./state

type Action = pause | follow | undo | redo | ledger | help | next_train

const commands: List<Command<Action>> = [
  Command { id: :pause, label: "Pause or play", keys: "p" },
  Command { id: :next_train, label: "Ride the next train", keys: "t" },
  Command { id: :follow, label: "Follow a letter", keys: "f" },
  Command { id: :ledger, label: "Open the ledger", keys: "l" },
  Command { id: :undo, label: "Undo", keys: "mod+z" },
  Command { id: :redo, label: "Redo", keys: "mod+shift+z" },
  Command { id: :help, label: "Show this sheet", keys: "?" },
]

var listener = shortcuts.Listener()

pub fn press(key: KeyEvent) {
  wanted = @listener.press(key, commands) else return
  match wanted {
    :pause => state.set_pace(if state.pace == :paused { :usual } else { :paused })
    :next_train => planning.choose(Express.all[(Int(planning.chosen) + 1) % Express.all.size])
    :follow => state.follow_a_letter()
    :ledger => state.open(:ledger)
    :undo => planning.undo_change()
    :redo => planning.redo_change()
    :help => state.open(:help)
  }
}

pub view Help() {
  <dialog.Dialog class="help" aria-label="How it works" on.close={state.close()}>
    <header>
      <h2>"How it works"</h2>
      <button class="icon ghost" aria-label="Close" on.click={state.close()}>
        <Icon name={icons.x}/>
      </button>
    </header>
    <p>
      "A hundred thousand letters swirl round the towns where they were posted. The trains never "
      "stop: they snatch bags from hooks and drop them into nets. Windows light as the post arrives."
    </p>
    <p>
      "The clerks have four pigeonholes for the nearest stops. They tie the rest into mixed bundles, "
      "and sort those again later. A letter that isn't sorted in time rides on to another connection."
    </p>
    <p>
      "Drag from town to town to draw a route, and tap a town to place its hooks and nets. Mail "
      "changes trains where one has a net and another has a hook. Scroll or pinch to look closer, "
      "or tab to the map and press +, -, 0 or an arrow."
    </p>
    <shortcuts.Sheet commands={commands}/>
  </dialog.Dialog>
}
