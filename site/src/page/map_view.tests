// These work the map by mouse and by finger. They read no pictures, so the GPU draws nothing.
import test_tabs { BrowserTab, css, wait }
import ../map/lens { position_of }
import ../rules/country { Town }
import ../viewing { map, on_map, open_undrawn, stops }

with test_tabs

type Hand = mouse | finger

// A place on the page, in pixels from the top left corner of an element.
data Aim { target: Text, x: F64, y: F64 }

fn name_of(town: Town) -> Text { css(".town-name", text: town.title) }

fn at_name(tab: BrowserTab, town: Town) -> Aim {
  box = tab.bounding_box(name_of(town))
  Aim { target: name_of(town), x: box.width / 2.0, y: box.height / 2.0 }
}

fn at_houses(tab: BrowserTab, town: Town) -> Aim {
  pixel = on_map(tab, position_of(town))
  Aim { target: css(map), x: F64(pixel.x), y: F64(pixel.y) }
}

// Presses at the first place, moves through the rest and lets go.
fn trace_out(tab: BrowserTab, hand: Hand, path: [Aim]) {
  for index, Aim { target, x, y } in path {
    match hand {
      :mouse => {
        tab.point_at(target, x, y)
        if index == 0 { tab.pointer_down() }
      }
      :finger if index == 0 => tab.finger_down(target, x, y)
      :finger => tab.finger_move(target, x, y)
    }
  }

  if hand == :mouse { tab.pointer_up() } else { tab.finger_up() }
}

fn open_cards(tab: BrowserTab) -> List<Text> { tab.texts(css(".town-card h2")) }

test "a drag from name to name draws a route, as one step, and opens no card" {
  set_time_limit(5m)
  (tab, hand) = (open_undrawn(1440, 900), each(Hand.all))
  trace_out(tab, hand, [at_name(tab, :skerrow), at_name(tab, :kilbrack)])
  expect tab.texts(css(".route h2")) == ["The Night Owl"]
  expect stops(tab) == ["Skerrow", "Kilbrack"] and open_cards(tab).is_empty()
  tab.click("Undo")
  expect stops(tab).is_empty() and tab.is_disabled("Undo")
}

test "the wheel over a name zooms the map about that point" {
  set_time_limit(5m)
  tab = open_undrawn(1440, 900)
  (millbeck, tarn) = (tab.bounding_box(name_of(:millbeck)), tab.bounding_box(name_of(:tarn)))
  tab.scroll_by(name_of(:millbeck), 0.0, -200.0)
  expect tab.bounding_box(name_of(:tarn)).x < tarn.x - 20.0

  // The pointer is straight below the town, and half a line below the place that its name hangs
  // from.
  zoomed = tab.bounding_box(name_of(:millbeck))
  expect (zoomed.x - millbeck.x).abs() < 1.0 and 0.0 < millbeck.y - zoomed.y < millbeck.height / 2.0
}

test "a click, a tap or Enter on a name opens its town's card" {
  set_time_limit(5m)
  tab = open_undrawn(1440, 900)
  tab.click(name_of(:millbeck))
  expect open_cards(tab) == ["Millbeck"]
  tab.tap(name_of(:skerrow))
  expect open_cards(tab) == ["Skerrow"]
  tab.press_in(name_of(:millbeck), "enter")
  expect open_cards(tab) == ["Millbeck"] and tab.is_disabled("Undo")
}
