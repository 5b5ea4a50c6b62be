// These open the page in a tab that has a GPU, and look for things in its pictures.
import shading { direction, vec2 }
import test_tabs { BrowserTab, TestColor, css, wait }
import ./cutaway/lineside
import ./cutaway/stage { clerk_xs, door_x, hole_center, table_y }
import ./map/lens { position_of }
import ./map/motes
import ./map/towns
import ./map/track { Leg }
import ./rules/country { Town }
import ./rules/place { Place }
import ./rules/plan { first_routes }
import ./rules/route { Express }
import ./rules/testing/probes { letters_aboard }
import ./testing/pointing { draw_through, name_of, open_card, point_at }
import ./testing/reading { Row, caption, row_of, stops }
import ./testing/viewing {
  color_at, laptop, map, map_color, on_map, open_page, open_paused, open_without_gpu, play_through,
  skip, stage_color, world_after,
}

with test_tabs

// How many of the town's first six houses glow with lamplight.
fn lit_houses(tab: BrowserTab, town: Town) -> Int {
  houses = towns.build().filter(house => house.town == Int(town))
  houses[..6].count(house => {
    color = map_color(tab, house.at - vec2(house.size.x - 0.8, house.size.y) / 2)
    color.r > 110 and color.r > color.b + 15
  })
}

test "without a GPU, the page says what it needs" {
  tab = open_without_gpu()
  expect tab.is_visible("The Night Mail needs a browser that has WebGPU.")
}

test "the map shows a dark island in a blue sea, and names its towns" {
  set_time_limit(15m)
  tab = open_page(size: laptop, is_drawn: true)
  (sea, field) = (map_color(tab, vec2(8, 55)), map_color(tab, vec2(118, 63)))
  expect sea.b > sea.g + 12 and sea.b < 90
  expect field.g > sea.g + 8 and field.b < field.g + 15 and field.g < 90
  expect tab.texts(css(".town-name")) == Town.all.map(town => Text(town.title))
}

test "by morning, windows are lit where the post has come, and the ledger has the count" {
  set_time_limit(15m)
  tab = open_page(size: laptop, is_drawn: true)
  expect lit_houses(tab, :yarrow) <= 1
  night_sky = stage_color(tab, vec2(45, -27))

  tab.click("Fast forward")
  skip(tab, 57500ms)
  expect lit_houses(tab, :yarrow) >= 4 and lit_houses(tab, :dovering) == 0
  expect stage_color(tab, vec2(45, -27)).r > night_sky.r + 60

  // Ravenby is going by behind the engine, and the windows of its top street are lit.
  expect List
    .filled_by(18, k => stage_color(tab, vec2(42 + F32(k), -23.2)))
    .any(color => color.g > 205)

  tab.set_gpu_drawing(false)
  railway = world_after(230s).railway
  expect tab.texts(css(".morning p"))[0]
    == "{railway.mornings[0].of(:delivered).with_commas()} of 100,000 letters arrived by six."
  expect tab.texts(css(".morning dd")) == ["64,513", "27,594", "4,585", "0", "3,308"]
  tab.click("See each town")
  wait(10s)
  dovering = tab.texts(css(".ledger tbody tr")).first_where(row => row.contains("Dovering")) else ""
  expect dovering.contains(railway.expected_at(:dovering).with_commas())

  // The world waited while the ledger was open.
  tab.click("Close")
  expect tab.is_visible("Good morning")
  wait(4s)
  expect not tab.is_visible("Good morning") and tab.is_visible("Night 2")
}

test "each route is drawn in its own color, with a lit train on it" {
  set_time_limit(15m)
  tab = open_page(size: laptop, is_drawn: true)
  red = map_color(tab, Leg.ending_at(2, first_routes[0], :highlander).at(0.5))
  green = map_color(tab, Leg.ending_at(2, first_routes[1], :westerner).at(0.5))
  expect red.r > red.g + 40 and green.g > green.r + 25

  railway = world_after(0s).railway
  for train in railway.trains[..4] {
    coach = map_color(tab, track.behind(train, railway.network.route(train.express), 62))
    expect coach.r + coach.g + coach.b > 480
  }

  // The Night Owl is yellow, and waits in its siding.
  parked = map_color(tab, track.siding(:night_owl) - vec2(0.5, 0))
  expect parked.r > parked.b + 25 and parked.g > parked.b + 25

  // The Highlander's hook and net stand at Inverloy.
  halt = track.halt(:highlander, :inverloy)
  expect map_color(tab, halt + vec2(-1.4, -3.4)).r > 130
    and map_color(tab, halt + vec2(1.5, -3.2)).r > 130
}

test "waiting mail swirls round its town, and a train's mail streams behind it" {
  set_time_limit(15m)
  tab = open_page(size: laptop, is_drawn: true)
  roost = motes.roost_for(:office(:dovering), world_after(0s).railway, 0)
  middle = (roost.inner + roost.outer) / 2
  around = List.filled_by(16, k => roost.center + direction(F32(k) * 0.39) * vec2(1, 0.8) * middle)
  expect around.count(place => map_color(tab, place).b > 90) >= 4

  skip(tab, 4s)
  railway = world_after(4s).railway
  wake = track.behind(railway.train(:midlander), first_routes[3], 150)
  beside = List.filled_by(8, k => wake + direction(F32(k) * 0.785) * 0.9)
  expect beside.count(place => brightness(map_color(tab, place)) > 330) >= 4
}

test "the tally accounts for every letter, at the pace that's chosen" {
  set_time_limit(15m)
  tab = open_page(size: laptop)
  expect tab.texts(css("[role=timer]")) == ["10:32 pm"]

  tab.click("Fast forward")
  wait(5s)
  tab.click("Pause")
  wait(2s)
  expect tab.texts(css("[role=timer]")) == ["11:12 pm"]

  mail = world_after(20s).railway.mail
  places = mail.places.map(number => Place.numbered(number))
  delivered = places.count(place => place is :doormat(_))
  aboard = places.count(place => place is :aboard(_, _))
  expect delivered > 1000 and aboard > 1000
  expect tab.texts(css(".tally dd"))
    == [delivered, aboard, 100_000 - delivered - aboard].map(n => n.with_commas())

  on_highlander = letters_aboard(mail, :highlander).size
  expect row_of(tab, :highlander).load == on_highlander.with_commas()
  expect tab.count(css(".trains li")) == 6
  for spare in [Express.night_owl, :moonraker] {
    expect row_of(tab, spare) == Row { status: "In the shed, with no route" }
  }
}

test "in slow motion, twelve seconds take the Highlander just past Kingsmere" {
  set_time_limit(5m)
  tab = open_paused()
  tab.click("Slow motion")
  wait(12s)
  expect tab.texts(css("[role=timer]")) == ["10:36 pm"]
  expect caption(tab) == "Kingsmere: dropped 811, snatched 1,600, left 2,154 behind."
}

test "the cutaway shows the chosen train under the moon" {
  set_time_limit(15m)
  tab = open_page(size: laptop, is_drawn: true)
  (boiler, moon) = (vec2(45, -16), vec2(78, -31))
  expect stage_color(tab, boiler).r > stage_color(tab, boiler).g + 30
  expect stage_color(tab, moon).b > 180 and stage_color(tab, moon - vec2(0, 6)).b < 160

  tab.click("Westerner")
  wait(250ms)
  expect stage_color(tab, boiler).g > stage_color(tab, boiler).r + 30
}

fn is_canvas_colored(color: TestColor) -> Bool {
  color.r > 130 and color.r > color.g > color.b + 15
}

test "a bag comes up on its hook, and another is left in the net" {
  set_time_limit(15m)
  tab = open_page(size: laptop, is_drawn: true)
  skip(tab, 1500ms)
  coming = lineside.sightings(world_after(1500ms).railway, :highlander, 0)[1]
  expect coming.has_hanging_bag and 15 < coming.ahead < 60
  expect is_canvas_colored(stage_color(tab, vec2(door_x + coming.ahead, -17.2)))

  skip(tab, 1s)
  expect is_canvas_colored(stage_color(tab, stage.center_of(:bags) + vec2(0, -0.8)))

  skip(tab, 500ms)
  gone = lineside.sightings(world_after(3s).railway, :highlander, 0)[0]
  expect gone.has_netted_bag and -80 < gone.ahead < -20
  expect is_canvas_colored(stage_color(tab, vec2(door_x + gone.ahead + 16, -1.4)))
}

fn brightness(color: TestColor) -> Int { color.r + color.g + color.b }

test "the pigeonholes are labeled for the nearest stops, and fill with their towns' letters" {
  set_time_limit(15m)
  tab = open_page(size: laptop, is_drawn: true)
  labels = css(".hole-label b")
  expect tab.texts(labels)
    == ["Far mix", "Near mix", "Kingsmere", "Ravenby", "Elmstead", "Millbeck"]

  // Kingsmere goes by, and its hole is given to Inverloy.
  skip(tab, 5s)
  expect tab.texts(labels) == ["Far mix", "Near mix", "Inverloy", "Ravenby", "Elmstead", "Millbeck"]
  expect caption(tab) == "Kingsmere: dropped 811, snatched 1,600, left 2,154 behind."

  mail = world_after(5s).railway.mail
  counts = stage.pigeonholes.map(spot => mail.at(:aboard(:highlander, spot)).size)
  expect tab.texts(css(".hole-label .number")) == counts.map(count => count.with_commas())

  // Elmstead's envelopes are orange and Millbeck's are green, against the dark of the hole.
  (elmstead, millbeck) =
    (stage_color(tab, hole_center(4) + vec2(0, 3)), stage_color(tab, hole_center(5) + vec2(0, 3)))
  expect elmstead.r > elmstead.b + 50
    and millbeck.g > millbeck.r + 10
    and brightness(millbeck) > 330
}

test "a short route leaves holes spare, and the caption says when a stop has no hook" {
  set_time_limit(5m)
  tab = open_paused()
  draw_through(tab, [:skerrow, :kilbrack])
  tab.click("Hook at Kilbrack for the Night Owl")
  wait(250ms)
  expect tab.texts(css(".hole-label b"))
    == ["Far mix", "Near mix", "Kilbrack", "Skerrow", "Spare", "Spare"]

  play_through(tab, "10:44")
  expect caption(tab) == "Kilbrack: dropped 0, no hook."
}

test "clerks stand at a heaped table, and letters fly from their hands" {
  set_time_limit(15m)
  tab = open_page(size: laptop, is_drawn: true)
  skip(tab, 3s)
  legs = clerk_xs.map(x => stage_color(tab, vec2(x + 0.9, -8.3)))

  // Three pairs of navy trousers show against the green wall.
  expect legs.map(color => color.b > color.g) == [true, true, true, false]
  expect brightness(stage_color(tab, vec2(-7.5, table_y - 1))) > 300

  tosses = world_after(3s).bustle.tosses
  expect tosses[30..60].count(toss => brightness(stage_color(tab, toss.flight(0).0)) > 400) >= 20
}

test "a drag draws a route for a spare train, and its towns light up" {
  set_time_limit(15m)
  tab = open_page(size: laptop)
  draw_through(tab, [:dunwold, :dovering, :eastness, :dovering])
  expect tab.texts(css(".route h2")) == ["The Night Owl"]
  expect stops(tab) == ["Dunwold", "Dovering"]
  expect tab.texts(css(".stock")) == ["To spare: 13 hooks, 13 nets, 3 clerks"]

  tab.click("Fast forward")
  skip(tab, 30s)
  expect lit_houses(tab, :dovering) >= 2 and lit_houses(tab, :eastness) == 0

  // A dotted line runs from the end of the route to the pointer, here out at sea.
  point_at(tab, position_of(:dovering))
  tab.pointer_down()
  point_at(tab, vec2(204, 76))
  wait(250ms)
  expect map_color(tab, vec2(204, 76)).g > 130
}

test "a route is drawn on from its end, and its apparatus and clerks can be changed" {
  set_time_limit(15m)
  tab = open_page(size: laptop)
  draw_through(tab, [:glenorrin, :skerrow, :kilbrack])
  expect stops(tab)[..3] == ["Kilbrack", "Skerrow", "Glenorrin"]
  tab.click("Undo")
  expect stops(tab)[0] == "Glenorrin" and tab.is_disabled("Undo")

  tab.click("Net at Ravenby for the Highlander")
  tab.click("Hook at Kingsmere for the Highlander")
  tab.click("Skip Elmstead for the Highlander")
  tab.click("Hook at Inverloy for the Highlander")
  tab.click("One clerk more")
  expect tab.texts(css(".stock")) == ["To spare: 18 hooks, 17 nets, 2 clerks"]
  expect tab.is_disabled("One clerk more")
  skip(tab, 500ms)
  expect not tab.texts(css(".hole-label b")).has("Ravenby")
  expect map_color(tab, track.halt(:highlander, :inverloy) + vec2(-1.4, -3.4)).r < 110
  fourth_clerk = stage_color(tab, vec2(clerk_xs[3] + 0.9, -8.3))
  expect fourth_clerk.b > fourth_clerk.g

  tab.set_gpu_drawing(false)
  tab.click("Send to the shed")
  wait(500ms)
  expect row_of(tab, :highlander).status == "2,910 letters are stuck in the shed. Give it a route."
  draw_through(tab, Town.all[..11])
  expect stops(tab).size == 10 and tab.is_visible("A route can't have more than ten stops.")
}

test "the wheel zooms the map, and a drag over open country moves it" {
  set_time_limit(15m)
  tab = open_page(size: laptop)
  name = name_of(:millbeck)
  before = tab.bounding_box(name).x
  point_at(tab, vec2(92, 30))
  tab.scroll_by(css("#map"), 0.0, -300.0)
  zoomed = tab.bounding_box(name).x
  expect zoomed > before + 5.0

  point_at(tab, vec2(96, 34))
  tab.pointer_down()
  point_at(tab, vec2(86, 34))
  tab.pointer_up()
  expect tab.bounding_box(name).x < zoomed - 20.0 and tab.is_disabled("Undo")
}

test "a tap on a town opens its card, from which a train can be sent there" {
  set_time_limit(15m)
  tab = open_page(size: laptop)
  expect tab.has_text(css(".hint"), "27,594 letters have no way home")
  draw_through(tab, [:skerrow])

  mail = world_after(0s).railway.mail
  expected = mail.envelopes.count(envelope => envelope.address == :skerrow)
  posted = mail.envelopes.count(envelope => envelope.sender == :skerrow)
  expect tab.texts(css(".town-card p")) == [
    "0 of its {expected.with_commas()} letters have come.",
    "{expected.with_commas()} letters for Skerrow have no way.",
    "{posted.with_commas()} are waiting here for a train.",
    "No train has a net here, so its windows stay dark.",
    "A stop here would give 2,552 letters a way home.",
  ]

  tab.click("Send the Highlander here")
  expect stops(tab)[0] == "Skerrow" and tab.texts(css(".town-card li > span")) == ["Highlander"]
  expect tab.has_text(css(".hint"), "25,042 letters have no way home")
    and tab.count(css(".town-card p")) == 3

  tab.click(name_of(:kingsmere))
  expect tab.texts(css(".town-card li > span")) == ["Highlander", "Westerner", "Fenman"]
}

test "a letter can be followed, on the map and in the carriage" {
  set_time_limit(15m)
  tab = open_page(size: laptop)
  tab.click("Follow a letter")
  wait(250ms)
  expect tab.texts(css(".letter li span")) == ["Hung on the hook at Kingsmere"]
  expect tab.has_text(css(".letter h2"), "Kingsmere to ")

  skip(tab, 2s)
  expect tab.texts(css(".letter li span"))[1..] == ["Snatched by the Highlander"]
  expect brightness(stage_color(tab, stage.center_of(:bags) + vec2(0.8, 0.5))) > 640
  train = motes.roost_for(:aboard(:highlander, :bags), world_after(2250ms).railway, 0).center

  // On the map it floats above its train. Its paper is pale, and its seal is red.
  seal = on_map(tab, train) - vec2(0, 25.5)
  expect brightness(color_at(tab, map, seal + vec2(5, 3))) > 640
  expect color_at(tab, map, seal).g < color_at(tab, map, seal + vec2(5, 3)).g - 30

  tab.click("Stop following")
  wait(250ms)
  expect tab.is_visible("Follow a letter")
}

test "a followed letter shows its standing, which a change of plan alters at once" {
  set_time_limit(15m)
  tab = open_paused()
  tab.click("Follow a letter")
  wait(250ms)

  // It's on the hook now, but there was no room for it when the Highlander first came by.
  standing = css(".letter .standing b")
  expect tab.texts(standing) == ["Left behind"]

  for express in ["Highlander", "Westerner", "Fenman"] {
    tab.click(express)
    tab.click("Hook at Kingsmere for the {express}")
  }

  expect tab.texts(standing) == ["No way"]
  for _ in 0..3 { tab.click("Undo") }
  expect tab.texts(standing) == ["Left behind"]

  tab.click("Play")
  wait(2500ms)
  expect tab.texts(standing) == ["On its way"]
}

test "F follows a letter, whose card offers a ride on its train while another is chosen" {
  set_time_limit(5m)
  tab = open_paused()
  tab.press("f")
  wait(250ms)
  expect tab.texts(css(".letter li span")) == ["Hung on the hook at Kingsmere"]

  ride = "Ride with it on the Highlander"
  tab.click("Fenman")
  expect tab.is_visible(ride)
  tab.click(ride)
  expect tab.texts(css(".route h2")) == ["The Highlander"] and not tab.is_visible(ride)
}

test "the keys choose a train, pause the world and open the help" {
  set_time_limit(15m)
  tab = open_page(size: laptop)
  tab.press("t")
  expect tab.texts(css(".route h2")) == ["The Westerner"]
  tab.press("p")
  wait(5s)
  expect tab.texts(css("[role=timer]")) == ["10:32 pm"]
  tab.press("?")
  expect tab.has_text(css("dialog.help"), "four pigeonholes")
  expect tab.has_text(css("dialog.help"), "The Unload button")
  expect tab.texts(css(".help .standings dt"))
    == ["Delivered", "No way", "Left behind", "Missed its drop", "On its way"]
  expect ["hint", "caption", "ledger", "promises", "thread"].all(
    word => tab.has_text(css("dialog.help"), word)
  )
}

test "the page fits a phone, and the night goes on after the GPU is lost" {
  set_time_limit(15m)
  tab = open_page(size: laptop)
  tab.resize(390, 800)
  wait(10s)
  expect not tab.overflows_horizontally(css("html"))

  tab.lose_gpu(missing_for: 1s)
  skip(tab, 4s)
  expect tab.texts(css("[role=timer]"))[0].starts_with("10:5")
  expect stage_color(tab, vec2(-10, -15)).r > 100 and map_color(tab, vec2(118, 63)).g > 30
}

test "the night goes on if the GPU is lost and found again while the tab is hidden" {
  set_time_limit(15m)
  tab = open_page(size: laptop, is_drawn: true)
  tab.hide()
  wait(1s)
  tab.lose_gpu(missing_for: 1s)
  wait(10s)
  tab.show()
  skip(tab, 4s)
  expect tab.texts(css("[role=timer]")) == ["10:40 pm"]
  expect stage_color(tab, vec2(-10, -15)).r > 100 and map_color(tab, vec2(118, 63)).g > 30
}

// The page may see all of an outage, just its start, just its end or none of it.
test "the clock runs again after each loss of the GPU, whenever the tab is in view" {
  set_time_limit(15m)
  tab = open_page(size: laptop)
  for sees_start in [true, false] {
    for sees_end in [true, false] {
      for outage in [0s, 5s] {
        if not sees_start { tab.hide() }
        tab.lose_gpu(missing_for: outage)
        wait(1s)
        if sees_end { tab.show() } else { tab.hide() }
        wait(7s)
        tab.show()
        wait(500ms)

        before = tab.texts(css("[role=timer]"))
        wait(1s)
        expect tab.texts(css("[role=timer]")) != before and tab.is_visible("Skerrow")
      }
    }
  }
}

test "the keyboard can zoom the map, move it and draw a route in any order" {
  set_time_limit(15m)
  tab = open_page(size: laptop)

  // This route doubles back, so adding each town by its shortest detour wouldn't draw it.
  tab.press_in("Night Owl", "enter")
  for (town, button) in [
    (Town.skerrow, "Send the Night Owl here"),
    (:whitsea, "Send the Night Owl here"),
    (:tarn, "Run on from Whitsea"),
    (:coldfell, "Run on from Skerrow"),
  ] {
    open_card(tab, town)
    tab.press_in(button, "enter")
  }

  expect stops(tab) == ["Tarn", "Whitsea", "Skerrow", "Coldfell"]

  name = name_of(:elmstead)
  before = tab.bounding_box(name).x
  tab.press_in(css(".map [tabindex='0']"), "+")
  zoomed = tab.bounding_box(name).x
  expect zoomed > before + 10.0
  tab.press("right")
  expect tab.bounding_box(name).x < zoomed - 20.0
  tab.press("0")
  expect tab.bounding_box(name).x == before
}

test "the example in README.md works as it's written" {
  set_time_limit(15m)
  tab = open_page()
  expect tab.has_text(css(".hint"), "27,594 letters have no way home, 3,640 of them in Wexcombe.")
  tab.click(name_of(:wexcombe))
  wait(5s)
  expect tab.is_visible("A stop here would give 6,626 letters a way home.")
  tab.click("Send the Highlander here")
  wait(5s)
  expect tab.has_text(css(".hint"), "20,968 letters have no way home, 3,406 of them in Dovering.")

  tab.reload()
  wait(1s)
  tab.click("Fast forward")
  wait(57s)
  expect tab.texts(css(".morning p"))[0] == "66,975 of 100,000 letters arrived by six."
}
