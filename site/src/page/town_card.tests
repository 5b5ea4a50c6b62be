import test_tabs { BrowserTab, css }
import ../viewing { draw_through, open_card, open_paused }

with test_tabs

fn says(tab: BrowserTab, sentence: Str) -> Bool { tab.texts(css(".town-card p")).has(sentence) }

test "a card lists the addresses for which most mail waits, and what keeps it there" {
  set_time_limit(5m)
  tab = open_paused()
  open_card(tab, :kingsmere)
  expect tab.texts(css(".backlogs li")) == [
    "Crewdon 1,020",
    "Millbeck 775 (619 left behind)",
    "Fenwick 752",
    "Yarrow 584",
    "Dovering 568 (568 with no way)",
  ]
  expect says(tab, "1,737 letters for Kingsmere have no way.")
}

test "a card counts the letters that can't reach its town, though it has a net" {
  set_time_limit(5m)
  tab = open_paused()
  draw_through(tab, [:skerrow, :tarn])
  for town in ["Skerrow", "Tarn"] { tab.click("Hook at {town} for the Night Owl") }
  expect tab.has_text(css(".hint"), "27,594 letters")
  open_card(tab, :tarn)
  expect says(tab, "1,755 letters for Tarn have no way.")
}
