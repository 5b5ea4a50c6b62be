// Helpers that work the map by mouse, finger or keyboard.
import shading { Vec2 }
import test_tabs { BrowserTab, css }
import ../map/lens { position_of }
import ../rules/country { Town }
import ./viewing { map, on_map }

pub type Hand = mouse | finger

// A place on the page, in pixels from the top left corner of an element.
pub data Aim { target: Text, x: F64, y: F64 }

pub fn name_of(town: Town) -> Text { css(".town-name", text: town.title) }

fn at_place(tab: BrowserTab, place: Vec2) -> Aim {
  pixel = on_map(tab, place)
  Aim { target: css(map), x: F64(pixel.x), y: F64(pixel.y) }
}

pub fn at_houses(tab: BrowserTab, town: Town) -> Aim { at_place(tab, position_of(town)) }

pub fn point_at(tab: BrowserTab, place: Vec2) {
  Aim { target, x, y } = at_place(tab, place)
  tab.point_at(target, x, y)
}

// Presses at the first place, moves through the rest and lets go.
pub fn trace_out(tab: BrowserTab, hand: Hand, path: [Aim]) {
  for index, Aim { target, x, y } in path {
    match hand {
      :mouse => {
        tab.point_at(target, x, y)
        if index == 0 { tab.pointer_down() }
      }
      :finger if index == 0 => tab.finger_down(target, x, y)
      :finger => tab.finger_move(target, x, y)
    }
  }

  if hand == :mouse { tab.pointer_up() } else { tab.finger_up() }
}

pub fn draw_through(tab: BrowserTab, towns: [Town]) {
  trace_out(tab, :mouse, towns.map(town => at_houses(tab, town)))
}

pub fn open_card(tab: BrowserTab, town: Town) { tab.press_in(name_of(town), "enter") }
