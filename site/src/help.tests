import test_tabs { css, wait }
import ./helpers { is_inside, open_game, open_phone, open_saved, windows }
import ./rules/sitting { Sitting }

with test_tabs

test "How to play explains coughs" {
  tab = open_saved(Sitting(:meal(:tea)))
  tab.click("How to play")
  for words in [
    "click a stone in the stomach",
    "word of 5 or more letters earns another",
    "keeps 3 at most",
    "cough up the held stones from left to right",
  ] {
    expect tab.has_text(css("dialog"), words)
  }
}

test "How to play says that a graze offers a worn stone again" {
  tab = open_saved(Sitting(:meal(:snack)))
  tab.click("How to play")
  expect tab.has_text(css("dialog"), "a fresh stone with the same letter joins them")
}

test "How to play explains the two taps" {
  tab = open_phone()
  tab.tap("How to play")
  expect tab.has_text(css("dialog"), "once to hear what it would do, and tap it again to feed")
}

test "the example in How to play is inside its panel, in any shape of window" {
  set_time_limit(2m)
  tab = if each(false, true) { open_phone() } else { open_game() }
  tab.click("How to play")
  for (width, height) in windows {
    tab.resize(width, height)
    wait(1s)
    (panel, words) = (tab.bounding_box(css(".example")), tab.bounding_boxes(css(".example b")))
    expect words.size == 3 and words.all(word => is_inside(word, panel))
    expect not tab.overflows_horizontally(css("dialog, .example"))
  }
}
