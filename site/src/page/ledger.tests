import test_tabs { BrowserTab, css, wait }
import ../testing/pointing { open_card }
import ../testing/reading { caption, read_ledger, row_of, troubles }
import ../testing/viewing { open_paused, play_through }

with test_tabs

fn totals(tab: BrowserTab) -> List<Text> { read_ledger(tab, ".totals dd") }

const first_totals: List<Text> = ["642", "27,594", "10,030", "64", "61,670"]

test "the ledger has the five totals, and the troubles of each town and train" {
  set_time_limit(5m)
  tab = open_paused()
  expect read_ledger(tab, ".totals dt")
    == ["Delivered", "No way", "Left behind", "Missed its drop", "On its way"]
  expect totals(tab) == first_totals
  expect read_ledger(tab, ".by-town thead th")[5..] == ["No way", "Left behind"]
  expect troubles(tab, ".by-town", "Crewdon") == ["1,156", "3,926"]
  expect read_ledger(tab, ".by-train thead th") == ["Train", "No way", "Missed its drop"]
  expect troubles(tab, ".by-train", "Fenman") == ["0", "30"]
  expect troubles(tab, ".by-train", "Midlander") == ["0", "34"]
  expect read_ledger(tab, ".by-morning").is_empty()

  // Equals go alphabetically, whichever way a column is sorted.
  tab.click("Ledger")
  for _ in 0..2 {
    tab.click(css(".by-train th:nth-child(2) button"))
    expect tab.texts(css(".by-train tbody tr > :first-child"))[..3]
      == ["Fenman", "Highlander", "Midlander"]
  }
}

test "L opens the ledger, which begins with the towns that have most to come" {
  set_time_limit(5m)
  tab = open_paused()
  tab.press("l")
  wait(250ms)
  expect tab.texts(css(".ledger h2")) == ["The ledger for night 1"]
  expect tab.texts(css(".by-town tbody tr > :first-child"))[..3]
    == ["Kingsmere", "Millbeck", "Crewdon"]
  expect tab.texts(css(".by-town thead th"))
    == ["Town", "Lit, %", "Arrived", "To come", "Outgoing", "No way", "Left behind"]
  expect tab.texts(css(".by-town tbody tr > *"))[..7]
    == ["Kingsmere", "2", "266", "10,349", "8,611", "1,652", "2,333"]
}

test "the ledger follows a train to the shed and back, while the night is paused" {
  set_time_limit(5m)
  tab = open_paused()
  tab.click("Send to the shed")
  shed_totals: List<Text> = ["642", "54,796", "7,027", "64", "37,471"]
  expect totals(tab) == shed_totals and troubles(tab, ".by-train", "Highlander") == ["2,910", "0"]

  open_card(tab, :kingsmere)
  tab.click("Send the Highlander here")
  expect totals(tab) == shed_totals
  for _ in 0..2 { tab.click("Undo") }
  expect totals(tab) == first_totals
}

fn hurry(tab: BrowserTab, time: Duration) {
  tab.click("Fast forward")
  wait(time)
  tab.click("Pause")
}

const first_morning: List<Text> = ["64,513", "27,594", "4,585", "0", "3,308"]

test "the notice and the ledger keep each morning's totals, and fit a phone" {
  set_time_limit(15m)
  tab = open_paused(size: (360, 740))
  hurry(tab, 26s)
  expect totals(tab) == ["38,972", "27,594", "15,675", "2,734", "15,025"]
  expect troubles(tab, ".by-train", "Westerner") == ["0", "1,795"]

  hurry(tab, 30s)
  expect totals(tab) == first_morning
  expect troubles(tab, ".by-town", "Kingsmere")[1] == "2,820"
  expect troubles(tab, ".by-town", "Millbeck")[1] == "1,765"
  expect not tab.bounding_box(css(".morning")).overlaps(tab.bounding_box(css("#map")))

  // The labels are much further apart than their words, whose spaces are three pixels wide.
  labels = tab.bounding_boxes(css(".morning dt"))
  for at in 1..5 {
    expect labels[at].x - (labels[at - 1].x + labels[at - 1].width) > 9.0
  }

  // The second night begins with the letters that the first left behind.
  hurry(tab, 3750ms)
  expect totals(tab) == ["0", "27,594", "3,353", "0", "69,053"]

  hurry(tab, 60s)
  second_morning: List<Text> = ["63,967", "27,594", "6,394", "0", "2,045"]
  expect tab.texts(css(".morning dd")) == second_morning
  expect read_ledger(tab, ".by-morning tbody tr > *")
    == [Text("1")] + first_morning + [Text("2")] + second_morning

  tab.click("See each town")
  for table in tab.bounding_boxes(css(".ledger table")) {
    expect 0.0 <= table.x and table.x + table.width <= 360.0
  }

  expect not tab.overflows_horizontally(css("html"))
}

test "each of six mornings' notices has its count, and compares it with the best so far" {
  set_time_limit(30m)
  tab = open_paused()
  for earlier, (count, remark) in [
    ("64,513", "Each of them will be answered tonight."),
    ("63,967", "Your best is 64,513."),
    ("63,964", "Your best is 64,513."),
    ("64,031", "Your best is 64,513."),
    ("64,533", "That's your best night yet."),
    ("62,587", "Your best is 64,533."),
  ] {
    hurry(tab, if earlier == 0 { 56s } else { 63750ms })
    expect tab.texts(css(".morning p")) == ["{count} of 100,000 letters arrived by six.", remark]
  }
}

test "a change of plan in the morning alters neither the notice nor that morning's line" {
  set_time_limit(15m)
  tab = open_paused()
  hurry(tab, 56s)
  tab.click("Send to the shed")
  hurry(tab, 1s)
  expect totals(tab)[1] != first_morning[1] and tab.texts(css(".morning dd")) == first_morning
  expect read_ledger(tab, ".by-morning tbody tr > *")[1..] == first_morning
}

test "letters that a new stop finds in another hole are counted in the caption, row and ledger" {
  set_time_limit(5m)
  tab = open_paused()
  play_through(tab, "10:45")
  open_card(tab, :thornby)
  tab.click("Send the Highlander here")
  play_through(tab, "10:57")
  expect caption(tab)
    == "Thornby: dropped 981, snatched 503. 393 weren't sorted in time, and ride on."
  expect row_of(tab, :highlander).status == "393 missed their drop"

  // Three more have been aboard since they missed Elmstead.
  expect troubles(tab, ".by-train", "Highlander") == ["0", "396"]
}
