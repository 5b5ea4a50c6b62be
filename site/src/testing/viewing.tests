// Helpers that open the page, let time pass and read its pictures.
import shading { Vec2, vec2 }
import test_tabs { BrowserTab, TestColor, css, open_blank_tab, open_tab, wait }
import ../cutaway/stage
import ../map/lens { Lens }
import ../rules/plan { Plan }
import ../world { World }

pub const map = "#map"
const cutaway = "#cutaway"

// A window's width and height. Pictures are drawn sooner in the smaller.
pub const desktop = (1440, 900)
pub const laptop = (1200, 720)

// The first routes, playing at 10:32 on the first night. Drawing is slow in a test, so there are no
// pictures to read unless `is_drawn`, or until a `skip`.
pub fn open_page(
  size: (Int, Int) = desktop,
  has_touch: Bool = false,
  is_drawn: Bool = false,
) -> BrowserTab {
  tab = open_blank_tab()
  if has_touch { tab.add_touch_screen() }
  tab.add_gpu()
  tab.resize(size.0, size.1)
  tab.set_frame_rate(4)
  tab.set_gpu_drawing(false)
  tab.visit("/")
  if is_drawn { skip(tab, 1s) } else { wait(1s) }
  tab
}

// The same, paused. That's done by a key, so a phone's page hasn't been scrolled.
pub fn open_paused(size: (Int, Int) = desktop, has_touch: Bool = false) -> BrowserTab {
  tab = open_page(size: size, has_touch: has_touch)
  tab.press("p")
  wait(250ms)
  tab
}

// The night never starts, but the sidebar works. It's far quicker, since it needs no Chromium.
pub fn open_without_gpu() -> BrowserTab {
  tab = open_tab("/")
  wait(100ms)
  tab
}

// The page's world, this long after `open_page`.
pub fn world_after(time: Duration) -> World {
  var world = World(1, Plan())
  world.advance(1.0 + F64(time.ms()) / 1000.0)
  world
}

// Lets time pass. Only its last two frames are drawn, since drawing is slow in a test.
pub fn skip(tab: BrowserTab, time: Duration) {
  tab.set_gpu_drawing(false)
  wait(time - 500ms)
  tab.set_gpu_drawing(true)
  wait(500ms)
}

pub fn color_at(tab: BrowserTab, canvas: Str, pixel: Vec2) -> TestColor {
  tab.color_at(css(canvas), F64(pixel.x), F64(pixel.y))
}

pub fn size_of(tab: BrowserTab, canvas: Str) -> Vec2 {
  box = tab.bounding_box(css(canvas))
  vec2(F32(box.width), F32(box.height))
}

// Where a place in the country is on the map, before any zooming.
pub fn on_map(tab: BrowserTab, place: Vec2) -> Vec2 {
  Lens { screen: size_of(tab, map) }.to_pixels(place)
}

pub fn map_color(tab: BrowserTab, place: Vec2) -> TestColor {
  color_at(tab, map, on_map(tab, place))
}

// The color at a place in the cutaway, in feet.
pub fn stage_color(tab: BrowserTab, place: Vec2) -> TestColor {
  color_at(tab, cutaway, stage.to_pixels(place, size_of(tab, cutaway)))
}

fn minutes_of(time: Str) -> Int {
  (time[..2].to_int() else panic("no hour")) * 60 + (time[3..5].to_int() else panic("no minute"))
}

// Plays to the end of a minute before midnight, and pauses. It hurries, since frames are slow here.
pub fn play_through(tab: BrowserTab, time: Str) {
  minutes = minutes_of(time) + 1 - minutes_of(tab.texts(css("[role=timer]"))[0])
  tab.click("Fast forward")
  wait(250ms * (minutes / 2))
  tab.click("Play")
  wait(500ms * (minutes % 2))
  tab.click("Pause")
  expect minutes_of(tab.texts(css("[role=timer]"))[0]) == minutes_of(time) + 1
}

// Presses a button that changes the plan, and gives the railway a frame to adopt it.
pub fn change_plan(tab: BrowserTab, label: Str) {
  tab.click(label)
  wait(250ms)
}
