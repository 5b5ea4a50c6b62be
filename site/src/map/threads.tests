import test_tabs { BrowserTab, TestColor, css }
import ../testing/pointing { name_of, open_card }
import ../testing/viewing { map_color, open_paused, skip }

test "a thread is thicker for more letters, and can be seen on a phone with just one" {
  lens = Lens {
    screen: each(shading.vec2(1168, 585), shading.vec2(390, 281)),
    zoom: each(F32(1), 5),
  }

  pixels =
    [1, 2, 568, 1020, 100_000].map(letters => width_for(letters, lens) * lens.pixels_per_mile())
  expect pixels[0] > 0.8 and List.filled_by(4, at => pixels[at] < pixels[at + 1]) == [true; 4]
}

type Look = pale | salmon | absent

fn look_of(color: TestColor) -> Look {
  if color.r > 200 and color.r > color.g + 50 > color.b + 65 { return :salmon }
  if min(color.r, min(color.g, color.b)) > 170 { :pale } else { :absent }
}

// What shows along the way from Kingsmere. Stitches take up about half of it, which tells them from
// track, and from a train that happens to be there.
fn look_toward(tab: BrowserTab, address: Town) -> Look {
  thread = Thread.between(:kingsmere, address)
  looks = List.filled_by(24, k => look_of(map_color(tab, thread.at(0.3 + F32(k) * 0.025))))
  [Look.pale, :salmon].first_where(look => 9 <= looks.count(seen => seen == look) <= 19)
    else :absent
}

test "threads lead to the addresses on the open card, and go when it's closed" with test_tabs {
  set_time_limit(15m)
  tab = open_paused()
  addresses = [Town.crewdon, :millbeck, :fenwick, :yarrow, :dovering, :lydport]
  open_card(tab, :kingsmere)
  skip(tab, 500ms)
  expect addresses.map(town => look_toward(tab, town))
    == [:pale, :pale, :pale, :pale, :salmon, :absent]

  // The card hides neither the hint nor the furthest of those towns.
  card = tab.bounding_box(css(".town-card"))
  expect [css(".hint"), name_of(:yarrow)].all(other => not card.overlaps(tab.bounding_box(other)))

  tab.click("Close Kingsmere")
  skip(tab, 500ms)
  expect addresses.all(town => look_toward(tab, town) == :absent)
}

test "on a phone, the card leaves the whole map in view" with test_tabs {
  set_time_limit(5m)
  tab = open_paused(size: (390, 800))
  open_card(tab, :kingsmere)
  (ground, card) = (tab.bounding_box(css("#map")), tab.bounding_box(css(".town-card")))
  expect card.y >= ground.y + ground.height - 0.5 and card.height < 800.0 - ground.height
  expect not tab.overflows_horizontally(css("html"))
}
