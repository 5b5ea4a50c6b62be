// These give orders to unload, and read back what the page then says.
import test_tabs { BrowserTab, css, wait }
import ../rules/country { Town }
import ../rules/testing/probes { letters_aboard }
import ../testing/pointing { draw_through }
import ../testing/reading { caption, heard_of, row_of, troubles }
import ../testing/viewing { change_plan, open_paused, play_through, world_after }

with test_tabs

const unload = ".route .unload"

// The button's words, and whether it's pressed.
fn button(tab: BrowserTab) -> (Text, Bool) {
  (tab.texts(css(unload))[0], tab.attribute(css(unload), "aria-pressed") == "true")
}

fn open_with_relief() -> BrowserTab {
  tab = open_paused()
  tab.click("Night Owl")
  draw_through(tab, [:crewdon, :millbeck, :kingsmere])
  wait(250ms)
  tab
}

test "a train unloads at the net that its button names, and then runs on as usual" {
  set_time_limit(5m)
  tab = open_with_relief()
  play_through(tab, "10:50")
  expect heard_of(tab, :night_owl)[0] == "1,600 letters aboard."
  expect button(tab) == ("Unload at Kingsmere", false)
  tab.click("Unload at Kingsmere")
  expect button(tab) == ("Unload at Kingsmere", true)

  play_through(tab, "11:05")
  expect caption(tab) == "Kingsmere: unloaded 1,600."
  expect row_of(tab, :night_owl).status == "Next: Millbeck"
  expect button(tab) == ("Unload at Millbeck", false)
  play_through(tab, "11:25")
  expect caption(tab).starts_with("Millbeck: dropped 0, snatched 1,600")
}

test "an order is its own train's, takes the place of its status, and clears its missed drops" {
  set_time_limit(5m)
  tab = open_with_relief()
  play_through(tab, "11:10")
  expect heard_of(tab, :night_owl)[0] == "2,014 letters aboard."
  expect row_of(tab, :night_owl).status == "414 missed their drop"
  tab.click("Unload at Millbeck")
  expect row_of(tab, :night_owl).status == heard_of(tab, :night_owl)[1] == "Unloading at Millbeck"
  tab.click("Fenman")
  expect not button(tab).1
  tab.click("Night Owl")
  expect button(tab) == ("Unload at Millbeck", true)

  play_through(tab, "11:25")
  expect caption(tab) == "Millbeck: unloaded 2,014."
  expect troubles(tab, ".by-train", "Night Owl") == ["0", "0"]
}

test "a letter on the hook of a train that unloads goes back, with the standing that it had" {
  set_time_limit(5m)
  tab = open_with_relief()
  tab.click("Follow a letter")
  wait(250ms)
  expect tab.texts(css(".letter li span")) == ["Hung on the hook at Millbeck"]
  standing = tab.texts(css(".letter .standing b"))
  tab.click("Unload at Millbeck")

  play_through(tab, "10:44")
  expect caption(tab) == "Millbeck: unloaded 0."
  expect tab.texts(css(".letter li span"))[1..] == ["Waiting in Millbeck post office"]
  expect tab.texts(css(".letter .standing b")) == standing
  play_through(tab, "11:05")
  expect caption(tab) == "Kingsmere: dropped 0, snatched 1,600, left 899 behind."
}

test "an order goes to the next net when its own is taken down" {
  set_time_limit(5m)
  tab = open_with_relief()
  tab.click("Unload at Millbeck")
  change_plan(tab, "Net at Millbeck for the Night Owl")
  expect row_of(tab, :night_owl).status == "Unloading at Kingsmere"
  play_through(tab, "10:44")
  expect caption(tab) == "Millbeck: no net, snatched 1,600, left 2,059 behind."
  play_through(tab, "11:05")
  expect caption(tab) == "Kingsmere: unloaded 1,600."
}

test "a train with no nets loses its order, and can't be given one" {
  set_time_limit(5m)
  tab = open_with_relief()
  tab.click("Unload at Millbeck")
  for town in ["Crewdon", "Millbeck", "Kingsmere"] {
    change_plan(tab, "Net at {town} for the Night Owl")
  }

  for train in ["Moonraker", "Night Owl"] {
    tab.click(train)
    expect button(tab) == ("Unload", false) and tab.is_disabled("Unload")
  }

  change_plan(tab, "Net at Kingsmere for the Night Owl")
  expect button(tab) == ("Unload at Kingsmere", false)
}

test "an order is no step to undo, and one that's withdrawn changes nothing" {
  set_time_limit(15m)
  tab = open_paused()
  tab.click("Unload at Kingsmere")
  wait(250ms)
  expect row_of(tab, :highlander).status == "Unloading at Kingsmere" and tab.is_disabled("Undo")
  tab.click("Unload at Kingsmere")
  expect row_of(tab, :highlander).status == "Next: Kingsmere"
  play_through(tab, "10:36")
  expect caption(tab) == "Kingsmere: dropped 811, snatched 1,600, left 2,154 behind."

  tab.click("Fast forward")
  wait(56s)
  expect tab.texts(css(".morning p"))[0] == "64,513 of 100,000 letters arrived by six."
}

test "a train that's sent to the shed keeps its mail and loses its order, which Undo leaves lost" {
  set_time_limit(5m)
  tab = open_paused()
  tab.click("Unload at Kingsmere")
  change_plan(tab, "Send to the shed")
  expect row_of(tab, :highlander).status == "2,910 letters are stuck in the shed. Give it a route."
  change_plan(tab, "Undo")
  expect button(tab) == ("Unload at Inverloy", false)
}

test "the caption counts the letters that had no connection, and they stay aboard" {
  set_time_limit(5m)
  tab = open_paused()
  tab.click("Unload at Kingsmere")
  play_through(tab, "10:36")
  expect caption(tab) == "Kingsmere: unloaded 2,101. 809 had no connection there, and ride on."
  expect heard_of(tab, :highlander)[0] == "809 letters aboard."

  // No other train goes to these towns.
  its_own = [Town.glenorrin, :inverloy, :ravenby, :elmstead, :ryemouth]
  mail = world_after(0s).railway.mail
  letters = letters_aboard(mail, :highlander)
  expect letters.count(letter => its_own.has(mail.address_of(letter))) == 809
}

test "an order isn't saved, or shared with another tab" {
  set_time_limit(5m)
  (first, second) = (open_paused(), open_paused())
  first.click("Unload at Kingsmere")
  change_plan(first, "One clerk more")
  expect second.texts(css(".staffing span")) == ["4 clerks"]
  expect button(first).1 and not button(second).1
  first.reload()
  wait(500ms)
  expect button(first) == ("Unload at Kingsmere", false)
}

test "on a phone, a finger or a keyboard works the button, which keeps the focus" {
  set_time_limit(5m)
  tab = open_paused(size: (360, 740))
  for is_given in [true, false] {
    tab.tap("Unload at Kingsmere")
    expect button(tab).1 == is_given
  }

  tab.press_in("Unload at Kingsmere", "enter")
  expect button(tab).1 and not tab.overflows_horizontally(css("html"))
  tab.press("p")
  wait(3s)
  expect button(tab) == ("Unload at Elmstead", false) and tab.is_focused("Unload at Elmstead")
  tab.press("space")
  expect row_of(tab, :highlander).status == "Unloading at Elmstead"
}
