// The figures and lists in the bars, and how the bars fit the window.
import test_tabs { css }
import ./helpers { is_inside, open_game, open_saved, play, text_of, windows }
import ./rules/helpers as games { grazed, played_on }
import ./rules/meals { Meal }
import ./rules/sitting { Sitting }

with test_tabs

test "CATSUP is ground into CAT and UP, which wears the stone" {
  tab = open_game()
  expect text_of(tab, ".stone") == "S stone, 2 grinds left"
  play(tab, "CATSUP")
  expect text_of(tab, ".digested li") == "UP|CAT" and text_of(tab, "#nourishment") == "13"
  expect text_of(tab, ".stone") == "S stone, 1 grind left" and text_of(tab, "#weight") == "0 / 12"
  expect not tab.is_visible("Feed CATSUP") and tab.is_visible("Feed PARSNIP")
}

test "a word that no stone cracks waits until a replacement does" {
  tab = open_game()
  play(tab, "PANTHER CATSUP PARSNIP")
  expect text_of(tab, ".waiting") == "PANTHER" and text_of(tab, "#weight") == "7 / 12"
  expect text_of(tab, "#nourishment") == "31" and text_of(tab, ".stone") == ""
  play(tab, "T")
  expect text_of(tab, ".waiting") == "" and text_of(tab, "#nourishment") == "49"
  expect text_of(tab, ".digested li") == "HER|PAN|NIP|PAR|UP|CAT"
}

test "on a small phone, a meal with a long name keeps its number and its arrow" {
  tab = open_saved(Sitting(:meal(:town)), has_touch: each(false, true))
  tab.resize(320, 480)
  button = css("#meals")
  expect tab.texts(button) == ["9. Out on the Town"] and not tab.overflows_horizontally(button)
  expect is_inside(tab.bounding_box(css("#meals svg")), tab.bounding_box(button))

  // Only the end of the name is cut, and this is room for "9." and an ellipsis in any typeface.
  name = tab.bounding_box(css("#meals .name"))
  expect is_inside(name, tab.bounding_box(button)) and name.width >= 40.0
}

test "nothing in either bar is cut off, for any meal or a long graze, in any shape of window" {
  set_time_limit(5m)
  tab = open_saved(
    each(Meal.all.map(meal => played_on(:meal(meal), 1000)) + [grazed(1000)]),
    records: `{"best_graze": 9000}`,
    has_touch: each(false, true),
  )

  for (width, height) in windows {
    tab.resize(width, height)
    expect not tab.overflows_horizontally(css(".bar, .bar button, .tally"))
    for icon in tab.bounding_boxes(css(".bar svg")) { expect icon.width >= 12.0 }
    (footer, buttons) = (tab.bounding_box(css("footer")), tab.bounding_boxes(css("footer button")))
    for part in tab.bounding_boxes(css(".tally dt, .tally dd")) {
      expect is_inside(part, footer) and part.height >= 11.0
      expect not buttons.any(button => button.overlaps(part))
    }
  }
}

test "clicking about at random breaks nothing" {
  set_time_limit(2m)
  open_game().run_random_steps(60)
}
