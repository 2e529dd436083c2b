import json
import random
import test_tabs { BrowserTab, css, wait }
import ./helpers { open_game, open_phone, open_saved, play, speech_in, text_of }
import ./rules/helpers as games { grazed, move_for, sitting_after }
import ./rules/sitting { Bookmark, Sitting }

with test_tabs

const catsup_selected =
  "CATSUP would give me CAT and UP, for 13.|It would leave no scraps. Tap again to feed."

test "pointing at a leaf forecasts it, and feeding it gives just that" {
  tab = open_game()
  expect text_of(tab, ".bubble strong") == "I'm hungry! Pick a leaf."
  tab.hover("Feed PARSNIP")
  expect text_of(tab, ".bubble strong") == "PARSNIP would give me PAR and NIP, for 18."
  tab.hover(css("h1"))
  expect text_of(tab, ".bubble strong") == "I'm hungry! Pick a leaf."
  play(tab, "PARSNIP")
  expect text_of(tab, ".bubble strong") == "PAR and NIP! That's 18 nourishment."
}

test "pointing says that no scraps would be left only if none would go on waiting" {
  tab = open_game()
  tab.hover("Feed CATSUP")
  expect text_of(tab, ".bubble span") == "It would leave no scraps."

  town = open_saved(sitting_after(:meal(:town), "LOLLIPOP DENTIST T TAXICAB MUSTACHE"))
  town.hover("Swallow B")
  expect speech_in(town)
    == "B would free A right now, for 1.|No new scraps, but 4 letters would still wait."
}

test "pointing at a stone says what it would spoil, and swallowing it does just that" {
  tab = open_saved(Sitting(:graze(41)))
  play(tab, "-P")
  tab.hover("Swallow C")
  expect speech_in(tab) == "C would free A from BOOKCASE.|QUICKSAND would drop from 34 to 9."
  play(tab, "C")
  tab.hover("Feed QUICKSAND")
  expect text_of(tab, ".bubble strong") == "QUICKSAND would give me AND, for 9."
}

// Taps each of these in turn, and lets any move play out.
fn tap_all(tab: BrowserTab, labels: [Str]) {
  for label in labels {
    tab.tap(label)
    wait(1.5s)
  }
}

fn asks_for_tap(tab: BrowserTab) -> Bool { speech_in(tab).contains("Tap again") }

test "a first tap forecasts a move, a tap on another selects that, and a second tap makes it" {
  tab = open_phone()
  tab.tap("Feed CATSUP")
  wait(5s)
  expect text_of(tab, "#nourishment") == "0" and speech_in(tab) == catsup_selected
  tap_all(tab, ["Feed PANTHER"])
  expect speech_in(tab)
    == "None of my stones would crack PANTHER.|PANTHER would sit heavily. Tap again to feed."
  tap_all(tab, ["Feed CATSUP"])
  expect tab.count(css(".target")) == 3 and speech_in(tab) == catsup_selected
  tap_all(tab, ["Feed CATSUP"])
  expect text_of(tab, "#nourishment") == "13"
  expect speech_in(tab) == "CAT and UP! That's 13 nourishment.|Pick another leaf."
}

test "a leaf that has to wait only says why, and a hint drops a selected stone" {
  tab = open_phone()
  play(tab, "CATSUP PARSNIP")
  for _ in 0..2 {
    tap_all(tab, ["Feed PANTHER"])
    expect speech_in(tab) == "I need a new stone first.|Pick one from the rock."
  }

  tap_all(tab, ["Swallow T", "Hint"])
  expect text_of(tab, ".bubble strong") == "Try the P stone."
  tap_all(tab, ["Swallow T"])
  expect text_of(tab, ".stone") == ""
  expect text_of(tab, ".bubble span")
    == "The gray letters show where words would break. Tap again to swallow."
  tap_all(tab, ["Swallow T"])
  expect text_of(tab, ".stone") == "T stone, 2 grinds left"
}

test "a held stone takes two taps in a row, on a small phone that's held either way" {
  set_time_limit(2m)
  tab = open_saved(Sitting(:meal(:tea)), has_touch: true)
  (width, height) = each((320, 480), (740, 360))
  tab.resize(width, height)
  wait(1s)
  expect tab.is_visible(css("#coughs")) and text_of(tab, "#coughs") == "1"
  tap_all(tab, ["Cough up B"])
  expect speech_in(tab)
    == "Coughing up B would offer me B, C and N.|I'd have 0 coughs left. Tap again to cough."
  expect not tab.bounding_box(css(".bubble")).overlaps(tab.bounding_box("Cough up B"))
  tap_all(tab, ["Feed TEACUP", "Cough up B"])
  expect saved_moves(tab) == []
  tap_all(tab, ["Cough up B"])
  expect text_of(tab, ".stone") == ""
  tap_all(tab, ["Swallow B", "Swallow B"])
  expect text_of(tab, ".stone") == "B stone, 2 grinds left"

  // There's no cough left for the new one.
  tap_all(tab, ["Cough up B", "Cough up B"])
  expect speech_in(tab) == "I have no coughs left." and saved_moves(tab).size == 2
}

test "a stone at either end of four takes two taps, on a small phone that's held either way" {
  set_time_limit(2m)
  tab = open_saved(Sitting(:graze(18)), has_touch: true)
  (width, height) = each((320, 480), (740, 360))
  letter = each("N", "B")
  tab.resize(width, height)
  wait(1s)
  tap_all(tab, ["Feed MOONBEAM", "Feed MOONBEAM", "Swallow {letter}"])
  expect tab.count(css(".stone")) == 2 and asks_for_tap(tab)
  tap_all(tab, ["Swallow {letter}"])
  expect tab.texts(css(".stone"))[2] == "{letter} stone, 3 grinds left"
}

test "a move that a hint has lit needs two taps too" {
  tab = open_phone()
  tap_all(tab, ["Hint", "Feed CATSUP"])
  expect speech_in(tab) == catsup_selected
}

test "on a touch screen a click still moves at once, and undo drops the selection" {
  tab = open_phone()
  play(tab, "CATSUP")
  expect text_of(tab, "#nourishment") == "13"
  tap_all(tab, ["Feed PARSNIP", "Undo", "Feed PARSNIP"])
  expect text_of(tab, "#nourishment") == "0" and tab.count(css(".target")) == 3
}

test "after a tap, the mouse and the keys move at once, and their move drops the selection" {
  tab = open_phone()
  tab.tap("Feed PANTHER")
  match each("click", "1", "enter", "space") {
    "click" => tab.click("Feed CATSUP")
    key => tab.press_in("Feed CATSUP", key)
  }

  wait(1.5s)
  expect text_of(tab, "#nourishment") == "13" and not asks_for_tap(tab)
  tap_all(tab, ["Feed PANTHER"])
  expect text_of(tab, "#weight") == "0 / 12" and asks_for_tap(tab)
}

test "a tap while the dinosaur chews selects nothing" {
  tab = open_phone()
  tab.tap("Feed CATSUP")
  tab.tap("Feed CATSUP")
  tap_all(tab, ["Feed PARSNIP"])
  expect text_of(tab, ".bubble strong") == "CAT and UP! That's 13 nourishment."
  tap_all(tab, ["Feed PARSNIP"])
  expect text_of(tab, "#nourishment") == "13" and asks_for_tap(tab)
}

type Distraction = bare_scene | start_over | meals | help | reload

test "the selection is dropped by the bare scene, starting over, a dialog or a reload" {
  set_time_limit(2m)
  tab = open_phone()
  play(tab, "PANTHER")
  tab.tap("Feed CATSUP")
  expect asks_for_tap(tab)
  match each(Distraction.all) {
    :bare_scene => tab.tap(css("canvas"))
    :start_over => tab.tap("Start over")
    :meals => tap_all(tab, [css("#meals"), "Close"])
    :help => tap_all(tab, ["How to play", "Close"])
    :reload => tab.reload()
  }

  wait(1s)
  expect not speech_in(tab).contains("CATSUP")
  tap_all(tab, ["Feed CATSUP"])
  expect text_of(tab, "#nourishment") == "0" and asks_for_tap(tab)
}

test "in a graze, it's dropped by another tab's move, and by being asked whether to end it" {
  tab = open_phone()
  tab.store(:local, "bookmark", json.encode(grazed(1).bookmark()))
  wait(1s)
  tab.tap("Feed GARLAND")
  expect asks_for_tap(tab)
  if each(true, false) {
    tab.store(:local, "bookmark", json.encode(grazed(2).bookmark()))
  } else {
    tap_all(tab, ["Start over", "Keep grazing"])
  }

  wait(1s)
  expect not asks_for_tap(tab)
  tap_all(tab, ["Feed GARLAND"])
  expect tab.is_visible("Feed GARLAND") and asks_for_tap(tab)
}

test "a selected move isn't made while the mouse or the focus has another's forecast showing" {
  tab = open_phone()
  tab.tap("Feed CATSUP")
  if each(true, false) { tab.hover("Feed PARSNIP") } else { tab.focus("Feed PARSNIP") }
  expect speech_in(tab) == "PARSNIP would give me PAR and NIP, for 18.|It would leave no scraps."
  tap_all(tab, ["Feed CATSUP"])
  expect text_of(tab, "#nourishment") == "0" and speech_in(tab) == catsup_selected
  tap_all(tab, ["Feed CATSUP"])
  expect text_of(tab, "#nourishment") == "13"
}

test "the selection outlasts a mouse that passes by, a swipe and the sound's switch" {
  tab = open_phone()
  tab.tap("Feed CATSUP")
  tab.hover("Feed PARSNIP")
  tab.hover(css("h1"))
  tab.finger_down("Feed PANTHER", 20.0, 10.0)
  tab.finger_move("Feed PANTHER", 20.0, 200.0)
  tab.finger_up()
  tap_all(tab, ["Sound"])
  expect speech_in(tab) == catsup_selected
  tap_all(tab, ["Feed CATSUP"])
  expect text_of(tab, "#nourishment") == "13"
}

// The moves that have been saved, which they are as soon as they're made.
fn saved_moves(tab: BrowserTab) -> List<Move> {
  json.decode<Bookmark>(tab.stored(:local, "bookmark") else return []).moves
}

test "whatever else is done, a tap makes a move just if its forecast was asking for one" {
  set_time_limit(5m)
  var rng = random.new(each(0..4)), made = 0
  tab = open_phone()
  tab.tap(css("#meals"))
  tab.tap("Out on the Town")
  for _ in 0..60 {
    wait(500ms)
    if tab.count(css(".outcome")) > 0 { tab.tap("Start over") }

    // Keeping to the first two leaves or stones makes second taps common.
    open = tab.count(css(".target[aria-disabled=false]"))
    place = 1 + rng.below(min(open, 2))
    label = tab.name_of(css(".over:nth-child({place} of :has([aria-disabled=false])) .target"))
    match rng.below(12) {
      0 => tab.hover(label)
      1 => tab.focus(label)
      2 => tab.hover(css("h1"))
      3 => tab.press("ctrl+z")
      4 => tab.press("?")
      else => {
        name = label.cut(' ').1 else panic("a label has no name")
        (before, headline) = (saved_moves(tab), text_of(tab, ".bubble strong"))
        was_asking = asks_for_tap(tab)
          and (headline.starts_with("{name} would ") or headline.ends_with(" crack {name}."))
        tab.tap(label)
        expect saved_moves(tab) == before + (if was_asking { [move_for(name)] } else { [] })
        if was_asking {
          made += 1
          wait(1s)
        }
      }
    }
  }

  expect made > 0
}
