import shading { vec2 }
import test_tabs { BrowserTab, css }
import ../map/lens { position_of }
import ../testing/pointing { draw_through, open_card, point_at }
import ../testing/viewing { open_paused }

with test_tabs

fn says(tab: BrowserTab, sentence: Str) -> Bool { tab.texts(css(".town-card p")).has(sentence) }

test "a card lists the addresses for which most mail waits, and what keeps it there" {
  set_time_limit(5m)
  tab = open_paused()
  open_card(tab, :kingsmere)
  expect tab.texts(css(".backlogs li")) == [
    "Crewdon 1,020",
    "Millbeck 775 (619 left behind)",
    "Fenwick 752",
    "Yarrow 584",
    "Dovering 568 (568 with no way)",
  ]
  expect says(tab, "1,737 letters for Kingsmere have no way.")
}

test "a card counts the letters that can't reach its town, though it has a net" {
  set_time_limit(5m)
  tab = open_paused()
  draw_through(tab, [:skerrow, :tarn])
  for town in ["Skerrow", "Tarn"] { tab.click("Hook at {town} for the Night Owl") }
  expect tab.has_text(css(".hint"), "27,594 letters")
  open_card(tab, :tarn)
  expect says(tab, "1,755 letters for Tarn have no way.")
}

fn promises(tab: BrowserTab) -> List<Text> { tab.texts(css(".promise")) }

test "a card promises what a stop for the chosen train would do, and the promise is kept" {
  set_time_limit(5m)
  tab = open_paused()
  open_card(tab, :wexcombe)
  expect promises(tab) == ["A stop here would give 6,626 letters a way home."]
  tab.click("Night Owl")
  expect promises(tab).is_empty()

  tab.click("Highlander")
  tab.click("Send the Highlander here")
  expect promises(tab).is_empty()
  expect tab.has_text(css(".hint"), "20,968 letters have no way home, 3,406 of them in Dovering.")
  open_card(tab, :crewdon)
  expect promises(tab).is_empty() and tab.is_visible("Send the Highlander here")
}

test "a stop that joins two networks promises a way to all of their mail" {
  set_time_limit(5m)
  tab = open_paused()
  draw_through(tab, [:skerrow, :tarn, :coldfell, :eastness, :dovering, :wexcombe])
  open_card(tab, :kingsmere)
  expect promises(tab) == ["A stop here would give 25,927 letters a way home."]
}

test "a promise counts the mail aboard, but not on a route that a stroke is about to rub out" {
  set_time_limit(5m)
  tab = open_paused()
  tab.click("Send to the shed")
  open_card(tab, :kingsmere)
  tab.click("Send the Highlander here")
  open_card(tab, :millbeck)
  expect promises(tab) == ["A stop here would give 2,101 letters a way home."]

  point_at(tab, position_of(:kingsmere))
  tab.pointer_down()
  point_at(tab, position_of(:kingsmere) + vec2(0, 12))
  expect promises(tab).is_empty() and tab.is_visible("Send the Highlander here")
}
