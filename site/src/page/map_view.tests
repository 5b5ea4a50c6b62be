// These work the map by mouse and by finger. They read no pictures, so the GPU draws nothing.
import random
import test_tabs { BrowserTab, css, wait }
import ../rules/country { Town }
import ../testing/pointing { Aim, Hand, at_houses, name_of, trace_out }
import ../testing/reading { stops }
import ../testing/viewing { desktop, map, open_page }

with test_tabs

// `across` and `down` run from 0 to 1 over the name. A test's tab measures a city's name in
// capitals, but points at it in small letters, which are narrower.
fn at_name(tab: BrowserTab, town: Town, across: F64 = 0.5, down: F64 = 0.5) -> Aim {
  box = tab.bounding_box(name_of(town))
  width = if town.size >= 7 { box.width * 0.7 } else { box.width }
  Aim { target: name_of(town), x: 1.0 + (width - 2.0) * across, y: 1.0 + (box.height - 2.0) * down }
}

fn open_cards(tab: BrowserTab) -> List<Text> { tab.texts(css(".town-card h2")) }

test "a drag from name to name draws a route, as one step, and opens no card" {
  set_time_limit(5m)
  (tab, hand) = (open_page(), each(Hand.all))
  trace_out(tab, hand, [at_name(tab, :skerrow), at_name(tab, :kilbrack)])
  expect tab.texts(css(".route h2")) == ["The Night Owl"]
  expect stops(tab) == ["Skerrow", "Kilbrack"] and open_cards(tab).is_empty()
  tab.click("Undo")
  expect stops(tab).is_empty() and tab.is_disabled("Undo")
}

test "the wheel over a name zooms the map about that point" {
  set_time_limit(5m)
  tab = open_page()
  (millbeck, tarn) = (tab.bounding_box(name_of(:millbeck)), tab.bounding_box(name_of(:tarn)))
  tab.scroll_by(name_of(:millbeck), 0.0, -200.0)
  expect tab.bounding_box(name_of(:tarn)).x < tarn.x - 20.0

  // The pointer is straight below the town, and half a line below the place that its name hangs
  // from.
  zoomed = tab.bounding_box(name_of(:millbeck))
  expect (zoomed.x - millbeck.x).abs() < 1.0 and 0.0 < millbeck.y - zoomed.y < millbeck.height / 2.0
}

test "a click, a tap or Enter on a name opens its town's card" {
  set_time_limit(5m)
  tab = open_page()
  tab.click(name_of(:millbeck))
  expect open_cards(tab) == ["Millbeck"]
  tab.tap(name_of(:skerrow))
  expect open_cards(tab) == ["Skerrow"]
  tab.press_in(name_of(:millbeck), "enter")
  expect open_cards(tab) == ["Millbeck"] and tab.is_disabled("Undo")
}

// A desktop and a phone, whose names have different sizes.
const windows = [desktop, (390, 800)]

// Every town is in one of these, next to its neighbors, so a stroke crosses no others on its way.
const chains: List<List<Town>> = [
  [:skerrow, :glenorrin, :inverloy, :tarn],
  [:coldfell, :whitsea, :holme, :yarrow],
  [:eastness, :dovering, :ryemouth, :dunwold],
  [:fenwick, :thornby, :millbeck, :ravenby],
  [:kingsmere, :elmstead, :oakhurst, :lydport],
  [:kilbrack, :carrick, :crewdon, :ashwick],
  [:wexcombe, :saltley, :trewin, :penhallow],
]

test "a stroke can begin, pass and end anywhere on a name, as it can on the houses" {
  set_time_limit(10m)
  (size, hand) = (each(windows), each(Hand.all))
  tab = open_page(size: size)
  tab.click("Night Owl")
  var rng = random.new(size.0 + Int(hand))
  for turn, towns in chains {
    var path = towns.map(town => at_name(tab, town, across: rng.float(), down: rng.float()))
    if towns.get(turn) is some(town) { path[turn] = at_houses(tab, town) }
    trace_out(tab, hand, path)
    expect stops(tab) == towns.map(town => Text(town.title)) and open_cards(tab).is_empty()
    tab.press("control+z")
    expect tab.is_disabled("Undo")
  }
}

// How far apart two names are, which grows as the map is zoomed.
fn spread(tab: BrowserTab) -> F64 {
  tab.bounding_box(name_of(:eastness)).x - tab.bounding_box(name_of(:skerrow)).x
}

test "a scroll or a pinch on a name zooms the map, and does nothing else" {
  set_time_limit(10m)
  tab = open_page(size: each(windows))
  whole = spread(tab)
  for town in [Town.tarn, :millbeck, :dovering] {
    tab.scroll_by(name_of(town), 0.0, -200.0)
    expect spread(tab) > whole * 1.2
    tab.press_in(css(map), "0")

    // One finger stays on the name, and the other doubles its distance from it.
    Aim { target, x, y } = at_name(tab, town)
    tab.finger_down(target, x - 8.0, y)
    tab.finger_down(target, x + 8.0, y, finger: 2)
    tab.finger_move(target, x + 24.0, y, finger: 2)
    tab.finger_up(finger: 2)
    tab.finger_up()
    expect spread(tab) > whole * 1.8
    tab.press_in(css(map), "0")
    expect open_cards(tab).is_empty() and tab.is_disabled("Undo")
  }
}

test "a drag opens no card, even one so short that the browser takes it for a click" {
  set_time_limit(10m)
  tab = open_page()
  for hand in Hand.all {
    for aim in [at_name(tab, :skerrow), at_name(tab, :millbeck), at_houses(tab, :tarn)] {
      trace_out(tab, hand, [aim, Aim { ..aim, x: aim.x + 12.0 }])
      expect open_cards(tab).is_empty()
    }
  }
}

// On a phone, a card may open under the finger, which mustn't then press one of its buttons.
test "a tap on any name or houses opens that town's card, and leaves the plan alone" {
  set_time_limit(10m)
  tab = open_page(size: (390, 800))
  for town in Town.all {
    for aim in [at_name(tab, town), at_houses(tab, town)] {
      trace_out(tab, :finger, [aim])
      expect open_cards(tab) == [town.title] and tab.is_disabled("Undo")
      tab.press_in("Close {town.title}", "enter")
    }
  }
}
