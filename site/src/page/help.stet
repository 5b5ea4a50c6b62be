// The keyboard's shortcuts, and a sheet that explains the world.
import icons { Icon }
import widgets/dialog
import widgets/shortcuts { Command }
import ../rules/route { Express }
import ../rules/standing { Standing }
import ./planning
import ./state

type Action = pause | follow | undo | redo | ledger | help | next_train

const commands: List<Command<Action>> = [
  Command { id: :pause, label: "Pause or play", keys: "p" },
  Command { id: :next_train, label: "Ride the next train", keys: "t" },
  Command { id: :follow, label: "Follow a letter", keys: "f" },
  Command { id: :ledger, label: "Open the ledger", keys: "l" },
  Command { id: :undo, label: "Undo", keys: "mod+z" },
  Command { id: :redo, label: "Redo", keys: "mod+shift+z" },
  Command { id: :help, label: "Show this sheet", keys: "?" },
]

var listener = shortcuts.Listener()

pub fn press(key: KeyEvent) {
  wanted = @listener.press(key, commands) else return
  match wanted {
    :pause => state.set_pace(if state.pace == :paused { :usual } else { :paused })
    :next_train => planning.choose(Express.all[(Int(planning.chosen) + 1) % Express.all.size])
    :follow => state.follow_a_letter()
    :ledger => state.open(:ledger)
    :undo => planning.undo_change()
    :redo => planning.redo_change()
    :help => state.open(:help)
  }
}

pub view Help() {
  <dialog.Dialog class="help" aria-label="How it works" on.close={state.close()}>
    <header>
      <h2>"How it works"</h2>
      <button class="icon ghost" aria-label="Close" on.click={state.close()}>
        <Icon name={icons.x}/>
      </button>
    </header>
    <p>
      "A hundred thousand letters swirl round the towns where they were posted. The trains never "
      "stop: they snatch bags from hooks and drop them into nets. Windows light as the post arrives."
    </p>
    <p>
      "The clerks have four pigeonholes for the nearest stops. They tie the rest into mixed bundles, "
      "and sort those again later. A letter that isn't sorted in time rides on to another connection."
    </p>
    <p>
      "Drag from town to town to draw a route, and tap a town to place its hooks and nets. Mail "
      "changes trains where one has a net and another has a hook. Scroll or pinch to look closer, "
      "or tab to the map and press +, -, 0 or an arrow."
    </p>
    <Unloading/>
    <Standings/>
    <shortcuts.Sheet commands={commands}/>
  </dialog.Dialog>
}

view Unloading() {
  <h3>"Unloading a train"</h3>
  <p>
    "The Unload button, below the chosen train's stops, orders it to put off its mail at its next "
    "net, sorted or not. Press it again to withdraw the order. The town's own letters are delivered, "
    "and others go into its post office, but those that no other train could carry on stay aboard. "
    "The train snatches no bag there, and then runs on as usual."
  </p>
  <p>
    "If you change the route, the order goes to whichever net is now next. A train in the shed, or "
    "with no nets, loses it. An order isn't saved or undone."
  </p>
}

table meaning_of(standing: Standing) -> Str {
  :delivered   => "It has come, even if late."
  :no_way      => "No chain of hooks and nets leads to its address, from its town or its train. It needs a route."
  :left_behind => "A full bag had no room for it, and it hasn't boarded since. It needs another train."
  :missed_drop => "It wasn't sorted in time for its stop, and is still aboard. It needs more clerks."
  :on_its_way  => "None of those."
}

view Standings() {
  <h3>"Why the mail isn't home"</h3>
  <p>
    "Each letter has one standing, the first of these that fits. Follow a letter to see its own."
  </p>
  <dl class="standings">
    for standing in Standing.all {
      <dt>{standing.title}</dt>
      <dd>{meaning_of(standing)}</dd>
    }
  </dl>
  <p>
    "The hint on the map counts the letters with no way, or else those left behind, and says where "
    "most are. The carriage's caption says how many the last snatch left behind. The ledger has the "
    "totals now and at six each morning, and the figures for each town and train."
  </p>
  <p>
    "A town's card lists the addresses for which most mail waits there, and counts the letters for "
    "the town that have no way. It also promises how many would gain a way if the chosen train "
    "stopped there. A stitched thread points to each listed address. It isn't track: it's thicker "
    "for more letters, and " <span class="missed">"orange"</span> " where they have no way."
  </p>
}
