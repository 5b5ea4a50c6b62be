import test_tabs { css }
import ../map/lens { position_of }
import ../rules/census { census_of }
import ../rules/route { Route }
import ../rules/standing { Lot }
import ../rules/testing/samples { network_of }
import ../testing/pointing { draw_through, open_card, point_at }
import ../testing/viewing { open_paused }

// The Highlander runs between Tarn and Ravenby, and no other train has a route.
fn advice_on(lots: [(Lot, Int)]) -> Text {
  advice(census_of(lots), network_of([Route.through([:tarn, :ravenby])]))
}

const drawing = "Drag from town to town to draw a route."
const in_tarn = Lot { holder: :town(:tarn), address: :ravenby, is_delayed: false }

test "the hint puts mail with no way before mail that's left behind, and one letter is singular" {
  (stranded, left) = (Lot { ..in_tarn, address: :holme }, Lot { ..in_tarn, is_delayed: true })
  expect advice_on([(stranded, 1), (left, 900)]) == "1 letter has no way home, in Tarn. {drawing}"
  expect advice_on([(in_tarn, 900), (left, 1)]) == "Full bags have left 1 letter behind, in Tarn."
}

test "the hint has nothing to report if letters have only missed their drop" {
  missed = Lot { ..in_tarn, holder: :train(:highlander), is_delayed: true }
  for lots in [List<(Lot, Int)>(), [(in_tarn, 5), (missed, 5)]] {
    expect advice_on(lots) == "Every letter has a way home. How many windows can you light by six?"
  }
}

test "of the towns and trains that have most, the hint names the first in the alphabet" {
  (first, second, place) = each(
    (
      Lot { ..in_tarn, holder: :town(:skerrow) },
      Lot { ..in_tarn, holder: :town(:holme) },
      "in Holme",
    ),
    (
      Lot { ..in_tarn, holder: :town(:holme) },
      Lot { ..in_tarn, holder: :train(:fenman) },
      "aboard the Fenman",
    ),
    (
      Lot { ..in_tarn, holder: :train(:westerner) },
      Lot { ..in_tarn, holder: :town(:holme) },
      "in Holme",
    ),
  )
  expect advice_on([(first, 1200), (second, 1200)])
    == "2,400 letters have no way home, 1,200 of them {place}. {drawing}"
}

test "the hint follows each change of plan at once, though the night is paused" with test_tabs {
  set_time_limit(5m)
  tab = open_paused()
  expect tab.texts(css(".hint"))
    == ["27,594 letters have no way home, 3,640 of them in Wexcombe. {drawing}"]
  expect tab.attribute(css(".hint"), "aria-live") == "polite"

  point_at(tab, position_of(:skerrow))
  tab.pointer_down()
  point_at(tab, position_of(:tarn))
  expect tab.texts(css(".hint")) == ["Drag on to the next town, or back to rub one out."]
  tab.pointer_up()
  expect tab.has_text(css(".hint"), "27,537 letters")

  draw_through(tab, [:tarn, :coldfell, :eastness, :dovering, :wexcombe])
  expect tab.texts(css(".hint"))
    == ["25,927 letters have no way home, 3,319 of them in Wexcombe. {drawing}"]
  open_card(tab, :kingsmere)
  tab.click("Send the Night Owl here")
  expect tab.texts(css(".hint"))
    == ["Full bags have left 10,030 letters behind, 3,926 of them in Crewdon."]
}
