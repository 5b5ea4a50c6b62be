// The sidebar works without a GPU, so most of these tests are quick.
import random
import shading { vec2 }
import test_tabs { BrowserTab, css, wait }
import ../map/lens { position_of }
import ../rules/route { Express }
import ../testing/pointing { draw_through, open_card, point_at }
import ../testing/reading { Row, heard_of, row_of, stops }
import ../testing/viewing { change_plan, open_paused, open_without_gpu }

with test_tabs

test "a route is still there after a reload" {
  tab = open_without_gpu()
  tab.click("Skip Glenorrin for the Highlander")
  tab.reload()
  expect stops(tab) == ["Inverloy", "Ravenby", "Millbeck", "Elmstead", "Kingsmere", "Ryemouth"]
}

// All that the sidebar says of the plan, train by train.
fn plan_shown(tab: BrowserTab) -> List<Text> {
  var shown = List<Text>()
  for express in Express.all {
    tab.click(express.title)
    shown.append(tab.texts(css(".staffing span")))
    for town in stops(tab) {
      for part in ["Hook", "Net"] {
        label = "{part} at {town} for the {express.title}"
        shown.push("{label}: {tab.attribute(label, "aria-pressed") else "missing"}")
      }
    }
  }

  shown
}

// Presses one of the buttons that change the plan.
fn tinker(tab: BrowserTab, seed: Int) {
  var rng = random.new(seed)
  title = Express.all[rng.below(Express.all.size)].title
  tab.click(title)
  var buttons: List<Text> = ["One clerk more", "One clerk fewer", "Send to the shed"]
  for town in stops(tab) {
    for verb in ["Hook at", "Net at", "Skip"] { buttons.push("{verb} {town} for the {title}") }
  }

  button = buttons[rng.below(buttons.size)]
  if not tab.is_disabled(button) { tab.click(button) }
}

test "whatever has been changed or undone, a reload shows the same plan" {
  set_time_limit(5m)
  (tab, seed) = (open_without_gpu(), each(0..4))
  for step in 0..12 {
    tinker(tab, seed * 100 + step)
    if step % 4 == seed and not tab.is_disabled("Undo") { tab.click("Undo") }
  }

  before = plan_shown(tab)
  tab.reload()
  wait(100ms)
  expect plan_shown(tab) == before
}

test "the night opens on the saved routes, so a train in the shed has no mail" {
  tab = open_without_gpu()
  tab.click("Send to the shed")
  tab.reload()
  wait(100ms)
  expect row_of(tab, :highlander) == Row { status: "In the shed, with no route" }
  expect not row_of(tab, :westerner).load.is_empty()
}

test "the first routes can be brought back, and that can be undone" {
  tab = open_without_gpu()
  expect tab.is_disabled("Back to the first routes")
  tab.click("Send to the shed")
  tab.click("Back to the first routes")
  expect stops(tab).size == 7
  tab.click("Undo")
  expect stops(tab).is_empty()
}

test "two tabs share the plan, and neither undoes the other's work" {
  (first, second) = (open_without_gpu(), open_without_gpu())
  first.click("Skip Glenorrin for the Highlander")
  second.click("Skip Ryemouth for the Highlander")
  wait(100ms)
  expect stops(first)
    == stops(second)
    == ["Inverloy", "Ravenby", "Millbeck", "Elmstead", "Kingsmere"]
  expect first.is_disabled("Undo") and not second.is_disabled("Undo")
}

test "a saved plan that's damaged or breaks a limit gives way to the first routes" {
  tab = open_without_gpu()
  tab.click("Skip Glenorrin for the Highlander")
  text = tab.stored(:local, "plan") else panic("the plan is saved")
  (good, bad) = each(("[3,2,2,2,1,1]", "[4,4,4,4,4,4]"), ("ravenby", "inverloy"), ("routes", "\""))
  tab.store(:local, "plan", text.replace(good, bad))
  tab.reload()
  expect stops(tab)[0] == "Glenorrin"
}

test "the plan can still be changed when it can't be saved" {
  tab = open_without_gpu()
  tab.set_storage_full(true)
  tab.click("Skip Glenorrin for the Highlander")
  tab.click("Skip Inverloy for the Highlander")
  expect stops(tab)[0] == "Ravenby"
}

test "a change that's undone by mistake can be brought back" {
  tab = open_without_gpu()
  tab.click("Skip Glenorrin for the Highlander")
  tab.press("control+z")
  expect stops(tab)[0] == "Glenorrin"
  tab.press("control+shift+z")
  expect stops(tab)[0] == "Inverloy"
}

test "whatever has been changed, undoing it all and redoing it all loses nothing" {
  set_time_limit(5m)
  (tab, seed) = (open_without_gpu(), each(0..3))
  first = plan_shown(tab)
  for step in 0..12 { tinker(tab, seed * 100 + step) }
  last = plan_shown(tab)
  while not tab.is_disabled("Undo") { tab.click("Undo") }
  expect plan_shown(tab) == first and first != last
  while not tab.is_disabled("Redo") { tab.click("Redo") }
  expect plan_shown(tab) == last
}

test "a fifteenth clerk is refused, which is no step to undo" {
  set_time_limit(5m)
  tab = open_paused()
  tab.click("Night Owl")
  for _ in 0..3 { tab.click("One clerk more") }
  expect tab.texts(css(".staffing span")) == ["4 clerks"]
  tab.click("Moonraker")
  tab.click("One clerk more")
  expect tab.is_visible("Every clerk is at work. Take one off another train.")
  expect tab.texts(css(".staffing span")) == ["1 clerk"]

  tab.click("Undo")
  tab.click("Night Owl")
  expect tab.texts(css(".staffing span")) == ["3 clerks"]
}

test "a stop that's drawn when the stock has run out is bare, and can't be given a hook or a net" {
  set_time_limit(5m)
  tab = open_paused()
  draw_through(tab, [
    :skerrow, :glenorrin, :inverloy, :tarn, :coldfell, :whitsea, :holme, :yarrow, :eastness,
    :dovering,
  ])
  tab.click("Moonraker")
  draw_through(tab, [:penhallow, :trewin, :saltley, :ashwick, :lydport, :oakhurst])
  expect tab.is_visible("There wasn't enough apparatus for Oakhurst. Take some down elsewhere.")

  for (part, parts) in [("Hook", "hooks"), ("Net", "nets")] {
    button = "{part} at Oakhurst for the Moonraker"
    expect tab.attribute(button, "aria-pressed") == "false"
    tab.click(button)
    expect tab.is_visible("There are no {parts} left. Take one down somewhere else.")
    expect tab.attribute(button, "aria-pressed") == "false"
  }
}

test "when every train has a route, a drag draws nothing, and is no step to undo" {
  set_time_limit(5m)
  tab = open_paused()
  draw_through(tab, [:skerrow, :kilbrack])
  draw_through(tab, [:eastness, :dovering])
  draw_through(tab, [:wexcombe, :ashwick])
  expect tab.is_visible(
    "Every train has a route. Draw on from the end of one, or send a train to the shed."
  )
  expect tab.texts(css(".route h2")) == ["The Moonraker"] and stops(tab) == ["Eastness", "Dovering"]

  tab.click("Undo")
  expect stops(tab).is_empty()
  tab.click("Night Owl")
  expect stops(tab) == ["Skerrow", "Kilbrack"]
}

test "a skipped stop, Undo and Redo each leave the train near where it was, with its mail" {
  set_time_limit(5m)
  tab = open_paused()
  expect row_of(tab, :highlander) == Row { load: "2,910", status: "Next: Kingsmere" }
  change_plan(tab, "Skip Kingsmere for the Highlander")
  expect row_of(tab, :highlander) == Row { load: "2,910", status: "Next: Elmstead" }
  change_plan(tab, "Undo")
  expect row_of(tab, :highlander) == Row { load: "2,910", status: "Next: Kingsmere" }
  change_plan(tab, "Redo")
  expect row_of(tab, :highlander) == Row { load: "2,910", status: "Next: Elmstead" }
}

// The night begins with the Highlander leaving Elmstead for Kingsmere, and opens 900 ticks later.
// That's time to reach Ryemouth, in 654, and not to come back.
test "on a saved plan that lacks its first leg, a train starts on the most similar one" {
  tab = open_without_gpu()
  tab.click("Skip Kingsmere for the Highlander")
  tab.reload()
  wait(500ms)
  expect row_of(tab, :highlander).status == "Next: Elmstead"
}

test "a train in the shed says that its letters are stuck, until it has a route again" {
  set_time_limit(5m)
  tab = open_paused()
  change_plan(tab, "Send to the shed")
  stuck = Row {
    load: "2,910",
    status: "2,910 letters are stuck in the shed. Give it a route.",
    is_warning: true,
  }

  expect row_of(tab, :highlander) == stuck
  expect row_of(tab, :moonraker).status == "In the shed, with no route"
  change_plan(tab, "Undo")
  expect row_of(tab, :highlander) == Row { load: "2,910", status: "Next: Inverloy" }

  // One stop isn't a route.
  for town in stops(tab)[1..] { change_plan(tab, "Skip {town} for the Highlander") }
  expect row_of(tab, :highlander) == stuck
}

test "a drag gives a route to the chosen train that has one stop, as one step to undo" {
  set_time_limit(5m)
  tab = open_paused()
  for town in stops(tab) {
    if town != "Kingsmere" { tab.click("Skip {town} for the Highlander") }
  }

  draw_through(tab, [:skerrow, :kilbrack])
  expect tab.texts(css(".route h2")) == ["The Highlander"] and stops(tab) == ["Skerrow", "Kilbrack"]
  wait(250ms)
  expect row_of(tab, :highlander) == Row { load: "2,910", status: "Next: Kilbrack" }
  expect row_of(tab, :night_owl).status == "In the shed, with no route"
  tab.click("Undo")
  expect stops(tab) == ["Kingsmere"]
  expect tab.is_visible("Drag from town to town on the map to give it a route.")

  draw_through(tab, [:kingsmere, :elmstead])
  expect stops(tab) == ["Kingsmere", "Elmstead"]
}

// The Night Owl has just a stop at Tarn, and the Fenman is chosen.
fn open_with_lone_stop() -> BrowserTab {
  tab = open_paused()
  tab.click("Night Owl")
  open_card(tab, :tarn)
  tab.click("Send the Night Owl here")
  tab.click("Close Tarn")
  tab.click("Fenman")
  tab
}

test "a train with one stop is spare, and takes its turn before a later one that has none" {
  set_time_limit(5m)
  tab = open_with_lone_stop()
  draw_through(tab, [:wexcombe, :ashwick])
  expect tab.texts(css(".route h2")) == ["The Night Owl"] and stops(tab) == ["Wexcombe", "Ashwick"]
  tab.click("Moonraker")
  expect stops(tab).is_empty()
}

test "a drag that gives no route leaves a lone stop elsewhere as it was, and is no step to undo" {
  set_time_limit(5m)
  tab = open_with_lone_stop()
  point_at(tab, position_of(:wexcombe))
  tab.pointer_down()
  point_at(tab, position_of(:wexcombe) - vec2(12, 8))
  tab.pointer_up()
  expect tab.texts(css(".route h2")) == ["The Night Owl"] and stops(tab) == ["Tarn"]
  draw_through(tab, [:wexcombe, :ashwick, :wexcombe])
  expect stops(tab) == ["Tarn"]
  tab.click("Undo")
  expect stops(tab).is_empty() and tab.is_disabled("Undo")
}

test "a screen reader hears each train's load and status" {
  set_time_limit(5m)
  tab = open_paused()
  expect heard_of(tab, :highlander) == ["2,910 letters aboard.", "Next: Kingsmere"]
  expect heard_of(tab, :fenman) == ["3,123 letters aboard.", "30 missed their drop"]
  expect heard_of(tab, :night_owl) == ["0 letters aboard.", "In the shed, with no route"]
  change_plan(tab, "Send to the shed")
  expect heard_of(tab, :highlander)[1] == "2,910 letters are stuck in the shed. Give it a route."
}
