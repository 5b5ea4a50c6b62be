// These work the page as a phone's owner would. A test's own tap scrolls to its target, which a
// finger can't, so here a finger touches only what's in the window, and swipes to see the rest.
import test_tabs { BoundingBox, BrowserTab, css, wait }
import ./map/lens { Lens, position_of }
import ./map/towns
import ./rules/country { Town }
import ./testing/pointing { name_of }
import ./testing/reading { caption, row_of, stops }
import ./testing/viewing { map, open_paused, play_through, size_of }

with test_tabs

data Phone { tab: BrowserTab, width: F64, height: F64 }

fn Phone.new(width: Int, height: Int) -> Phone {
  Phone {
    tab: open_paused(size: (width, height), has_touch: true),
    width: F64(width),
    height: F64(height),
  }
}

fn Phone.turn_to(edit self, width: Int, height: Int) {
  @tab.resize(width, height)
  wait(250ms)
  (@width, @height) = (F64(width), F64(height))
}

fn Phone.shows(self, box: BoundingBox) -> Bool {
  box.x > -1.0
    and box.y > -1.0
    and box.x + box.width < @width + 1.0
    and box.y + box.height < @height + 1.0
}

// Puts a finger on the first of these points in the window, slides it through the rest and lifts
// it.
fn Phone.touch(self, points: [(F64, F64)]) {
  page = @tab.bounding_box(css("main"))
  for index, (x, y) in points {
    expect 0.0 < x < @width and 0.0 < y < @height
    if index == 0 {
      @tab.finger_down(css("main"), x - page.x, y - page.y)
    } else {
      @tab.finger_move(css("main"), x - page.x, y - page.y)
    }
  }

  @tab.finger_up()
}

fn middle_of(box: BoundingBox) -> (F64, F64) { (box.x + box.width / 2.0, box.y + box.height / 2.0) }

// Swipes toward a box that's above or below the window. A finger on the map, or at its very edge,
// would only drag that.
fn Phone.swipe_toward(self, box: BoundingBox) {
  (x, ground) = (middle_of(box).0, @tab.bounding_box(css(map)))
  heights = List.filled_by(10, step => @height * (0.05 + 0.1 * F64(step)))
  clear = heights.filter(y => not ground.overlaps(BoundingBox {
    x,
    y: y - 20.0,
    width: 1.0,
    height: 40.0,
  }))

  expect not clear.is_empty()

  // A browser waits for the finger to go a little way before it scrolls.
  (from, reach) = if box.y < 0.0 {
    (clear[0], 20.0 - box.y)
  } else {
    (clear[clear.size - 1], @height - 20.0 - box.y - box.height)
  }

  @touch([(x, from), (x, (from + reach).clamp(1.0, @height - 1.0))])
}

fn Phone.bring_into_view(self, target: Str) -> BoundingBox {
  for _ in 0..12 {
    box = @tab.bounding_box(target)
    if @shows(box) { return box }
    @swipe_toward(box)
  }

  panic("no swipe brings {target} into view")
}

fn Phone.tap(self, target: Str) { @touch([middle_of(@bring_into_view(target))]) }

// Each town's houses and its name.
fn towns_shown(tab: BrowserTab) -> List<BoundingBox> {
  (ground, lens) = (tab.bounding_box(css(map)), Lens { screen: size_of(tab, map) })
  tab.bounding_boxes(css(".town-name")) + Town.all.map(town => {
    at = lens.to_pixels(position_of(town))
    radius = F64(towns.radius_of(town) * lens.pixels_per_mile())
    BoundingBox {
      x: ground.x + F64(at.x) - radius,
      y: ground.y + F64(at.y) - radius,
      width: 2.0 * radius,
      height: 2.0 * radius,
    }
  })
}

fn covers_a_town(tab: BrowserTab, selector: Str) -> Bool {
  box = tab.bounding_box(css(selector))
  towns_shown(tab).any(town => town.overlaps(box))
}

test "on a phone that's held sideways, a finger can play, unload, draw and read a town's card" {
  set_time_limit(10m)
  (width, height) = each((667, 375), (740, 360), (844, 390))
  phone = Phone(width, height)
  tab = phone.tab
  expect not tab.overflows_horizontally(css("html, aside"))
  for pace in ["Play", "Pause"] {
    phone.tap(pace)
    expect tab.attribute(pace, "aria-pressed") == "true"
  }

  phone.tap("Fenman")
  phone.tap(css(".unload"))
  expect row_of(tab, :fenman).status.starts_with("Unloading at")
  _ = phone.bring_into_view(css("#cutaway"))

  _ = phone.bring_into_view(css(map))
  phone.touch([Town.skerrow, :kilbrack].map(town => middle_of(tab.bounding_box(name_of(town)))))
  expect stops(tab) == ["Skerrow", "Kilbrack"]

  phone.tap(name_of(:millbeck))
  expect phone.shows(tab.bounding_box(css(".town-card h2")))
  expect not covers_a_town(tab, ".town-card") and not covers_a_town(tab, ".hint")
  _ = phone.bring_into_view(css(".town-card > :last-child"))
  phone.tap("Close Millbeck")
  expect tab.count(css(".town-card")) == 0
}

// How far each train's load is from its name.
fn gaps_before_loads(tab: BrowserTab) -> List<F64> {
  (names, loads) =
    (tab.bounding_boxes(css(".trains b")), tab.bounding_boxes(css(".trains .number")))
  List.filled_by(4, at => loads[at].x - (names[at].x + names[at].width))
}

fn is_caption_clear(tab: BrowserTab) -> Bool {
  (words, labels) = (tab.bounding_box(css(".caption")), tab.bounding_boxes(css(".hole-label")))
  labels.size == 6 and not labels.any(label => label.overlaps(words))
}

test "on a narrow phone, a load keeps off its train's name, and the caption off the labels" {
  set_time_limit(5m)
  tab = open_paused(size: (320, 700), has_touch: true)
  expect row_of(tab, :highlander).load == "2,910" and gaps_before_loads(tab)[0] >= 4.0
  tab.click("Unload at Kingsmere")
  play_through(tab, "10:36")
  expect caption(tab) == "Kingsmere: unloaded 2,101. 809 had no connection there, and ride on."
  expect is_caption_clear(tab)
}

// Small, middling and large phones, each way up, and one whose browser's bars take some room.
const phones = [(320, 568), (375, 667), (430, 932)].flat_map(((width, height)) => [
  (width, height),
  (height, width),
]) + [(740, 360), (844, 390), (750, 300)]

// Swipes until each of the matches has been wholly in the window.
fn Phone.see_all(self, selector: Str) {
  var unseen = List.filled_by(@tab.count(css(selector)), at => at)
  for _ in 0..30 {
    boxes = @tab.bounding_boxes(css(selector))
    unseen.retain(at => not @shows(boxes[at]))
    @swipe_toward(boxes[unseen.last() else return])
  }

  expect unseen == []
}

test "whatever the phone and whichever way up, every control can be reached and no town is hidden" {
  set_time_limit(15m)
  var phone = Phone(375, 667)
  tab = copy phone.tab
  tab.click("Follow a letter")
  tab.click("Fast forward")
  wait(56s)
  tab.click("Pause")
  for (width, height) in phones {
    phone.turn_to(width, height)
    expect not tab.overflows_horizontally(css("html, aside"))
    phone.see_all("aside button, .morning, .hole-label, .caption")
    phone.see_all(".town-name")

    // Wexcombe's card is longer than a sideways phone is high.
    phone.tap(name_of(:wexcombe))
    expect phone.shows(tab.bounding_box(css(".town-card h2")))
    for selector in [".town-card", ".hint", ".morning"] { expect not covers_a_town(tab, selector) }
    phone.see_all(".town-card button")
    phone.tap("Close Wexcombe")
    expect tab.count(css(".town-card")) == 0
  }
}

test "in any window, a long caption keeps off the labels, and each load off its train's name" {
  set_time_limit(10m)
  var phone = Phone(375, 667)
  tab = copy phone.tab
  tab.click("Fenman")
  play_through(tab, "10:38")
  expect caption(tab).size > 90
  for (width, height) in phones + [(360, 740), (761, 501), (800, 600), (1024, 768), (1440, 900)] {
    phone.turn_to(width, height)
    expect is_caption_clear(tab) and gaps_before_loads(tab).all(gap => gap >= 4.0)
  }
}
