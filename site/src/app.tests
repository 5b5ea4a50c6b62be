// These open the page in a tab that has a GPU, and look for things in its pictures.
import shading { vec2 }
import test_tabs { BrowserTab, css, open_tab, wait }
import ./map/towns
import ./rules/country { Town }
import ./viewing { map_color, open_world, skip }

with test_tabs

// How many of the town's first six houses glow with lamplight.
fn lit_houses(tab: BrowserTab, town: Town) -> Int {
  houses = towns.build().filter(house => house.town == Int(town))
  houses[..6].count(house => {
    color = map_color(tab, house.at - vec2(house.size.x - 0.8, house.size.y) / 2)
    color.r > 110 and color.r > color.b + 15
  })
}

test "without a GPU, the page says what it needs" {
  tab = open_tab("/")
  wait(100ms)
  expect tab.is_visible("The Night Mail needs a browser that has WebGPU.")
}

test "the map shows a dark island in a blue sea, and names its towns" {
  set_time_limit(3m)
  tab = open_world()
  (sea, field) = (map_color(tab, vec2(8, 55)), map_color(tab, vec2(118, 63)))
  expect sea.b > sea.g + 12 and sea.b < 90
  expect field.g > sea.g + 8 and field.b < field.g + 15 and field.g < 90
  expect tab.texts(css(".town-name")) == Town.all.map(town => Text(town.title))
}

test "windows light where the post arrives, and nowhere else" {
  set_time_limit(3m)
  tab = open_world()
  expect lit_houses(tab, :yarrow) <= 1
  skip(tab, 150s)
  expect lit_houses(tab, :yarrow) >= 4
  expect lit_houses(tab, :dovering) == 0
}
