import test_tabs { BrowserTab, css, wait }
import ./helpers { is_inside, label_of, open_game, open_saved, play, speech_in, text_of, windows }
import ./rules/game { Game }
import ./rules/helpers as games { grazed, move_for, played_on, sitting_after }
import ./rules/meals { Meal }
import ./rules/sitting { Sitting }

with test_tabs

test "CATSUP is ground into CAT and UP, which wears the stone" {
  tab = open_game()
  expect text_of(tab, ".stone") == "S stone, 2 grinds left"
  play(tab, "CATSUP")
  expect text_of(tab, ".digested li") == "UP|CAT" and text_of(tab, "#nourishment") == "13"
  expect text_of(tab, ".stone") == "S stone, 1 grind left" and text_of(tab, "#weight") == "0 / 12"
  expect not tab.is_visible("Feed CATSUP") and tab.is_visible("Feed PARSNIP")
}

test "a word that no stone cracks waits until a replacement does" {
  tab = open_game()
  play(tab, "PANTHER CATSUP PARSNIP")
  expect text_of(tab, ".waiting") == "PANTHER" and text_of(tab, "#weight") == "7 / 12"
  expect text_of(tab, "#nourishment") == "31" and text_of(tab, ".stone") == ""
  play(tab, "T")
  expect text_of(tab, ".waiting") == "" and text_of(tab, "#nourishment") == "49"
  expect text_of(tab, ".digested li") == "HER|PAN|NIP|PAR|UP|CAT"
}

test "no word can be fed while stones are on offer" {
  tab = open_game()
  play(tab, "CATSUP PARSNIP")
  expect tab.is_disabled("Feed PANTHER")
  expect ["H", "P", "T"].all(letter => tab.is_enabled("Swallow {letter}"))
  play(tab, "T")
  expect tab.is_enabled("Feed PANTHER") and not tab.is_visible("Swallow P")
}

test "undoing a word and feeding it again doesn't nourish twice" {
  tab = open_game()
  expect tab.is_disabled("Undo") and tab.is_disabled("Start over")
  play(tab, "CATSUP PARSNIP")
  tab.click("Undo")
  expect text_of(tab, "#nourishment") == "13" and not tab.is_visible("Swallow T")
  play(tab, "PARSNIP")
  expect text_of(tab, "#nourishment") == "31"
  tab.click("Start over")
  expect text_of(tab, "#nourishment") == "0" and tab.is_visible("Feed CATSUP")
}

test "the score waits for the stones to strike, and other clicks wait with it" {
  tab = open_game()
  tab.double_click("Feed CATSUP")
  wait(500ms)
  tab.click("Feed PARSNIP")
  expect text_of(tab, "#nourishment") == "0"
  wait(5s)
  expect text_of(tab, "#nourishment") == "13" and tab.is_visible("Feed PARSNIP")
}

test "the next word can be fed while the last one is still floating away" {
  tab = open_game()
  tab.click("Feed CATSUP")
  wait(1.3s)
  tab.click("Feed PARSNIP")
  wait(1s)
  expect text_of(tab, "#nourishment") == "13"
  wait(300ms)
  expect text_of(tab, "#nourishment") == "31"
}

test "undoing or starting over in the middle of a bite leaves nothing of it" {
  tab = open_game()
  tab.click("Feed CATSUP")
  wait(500ms)
  tab.click(each("Undo", "Start over"))
  play(tab, "PARSNIP")
  expect text_of(tab, ".digested li") == "NIP|PAR" and tab.is_visible("Feed CATSUP")
}

test "someone who prefers less motion sees the result at once" {
  tab = open_game()
  tab.set_reduced_motion(true)
  tab.click("Feed CATSUP")
  expect text_of(tab, "#nourishment") == "13"
}

test "pointing at a leaf forecasts it, and feeding it gives just that" {
  tab = open_game()
  expect text_of(tab, ".bubble strong") == "I'm hungry! Pick a leaf."
  tab.hover("Feed PARSNIP")
  expect text_of(tab, ".bubble strong") == "PARSNIP would give me PAR and NIP, for 18."
  tab.hover(css("h1"))
  expect text_of(tab, ".bubble strong") == "I'm hungry! Pick a leaf."
  play(tab, "PARSNIP")
  expect text_of(tab, ".bubble strong") == "PAR and NIP! That's 18 nourishment."
}

test "pointing says that no scraps would be left only if none would go on waiting" {
  tab = open_game()
  tab.hover("Feed CATSUP")
  expect text_of(tab, ".bubble span") == "It would leave no scraps."

  town = open_saved(sitting_after(:meal(:town), "LOLLIPOP DENTIST T TAXICAB MUSTACHE"))
  town.hover("Swallow B")
  expect speech_in(town)
    == "B would free A right now, for 1.|No new scraps, but 4 letters would still wait."
}

test "pointing at a stone says what it would spoil, and swallowing it does just that" {
  tab = open_saved(Sitting(:graze(41)))
  play(tab, "-P")
  tab.hover("Swallow C")
  expect speech_in(tab) == "C would free A from BOOKCASE.|QUICKSAND would drop from 34 to 9."
  play(tab, "C")
  tab.hover("Feed QUICKSAND")
  expect text_of(tab, ".bubble strong") == "QUICKSAND would give me AND, for 9."
}

test "each offer is labeled with what it frees, and a leaf says why it has to wait" {
  tab = open_game()
  play(tab, "CATSUP PARSNIP")
  expect text_of(tab, ".frees") == "PANT|ANTHER|PAN + HER"
  tab.hover("Feed PANTHER")
  expect text_of(tab, ".bubble strong") == "I need a new stone first."
}

test "a hint names the next move, or says how far to undo" {
  tab = open_game()
  play(tab, "CATSUP PARSNIP T PANTHER")
  tab.click("Hint")
  expect text_of(tab, ".bubble strong") == "Try undoing 2 moves."
  tab.click("Undo")
  expect text_of(tab, ".bubble strong") == "My new T stone is ready."
  tab.click("Undo")
  tab.press("?")
  expect text_of(tab, ".bubble strong") == "Try the P stone."
  play(tab, "P PANTHER")
  expect tab.is_visible("A perfect meal!") and tab.is_disabled("Hint")
}

test "a whole meal can be played from the keyboard" {
  tab = open_game()
  for key in ["2", "ctrl+z", "1", "1", "z", "t", "1"] {
    tab.press(key)
    wait(1.5s)
  }

  expect text_of(tab, ".digested li") == "HER|PAN|NIP|PAR|UP|CAT"
  tab.press("enter")
  expect text_of(tab, "#meals") == "2. The Garden"
}

test "a stone's letter swallows it when it's typed as the capital that the stone shows" {
  tab = open_game()
  play(tab, "CATSUP PARSNIP")
  tab.press("shift+t")
  wait(1.5s)
  expect text_of(tab, ".stone") == "T stone, 2 grinds left"
}

test "a hint is gone once a move has been made" {
  tab = open_game()
  tab.click("Hint")
  expect text_of(tab, ".bubble strong") == "Try feeding me CATSUP."
  play(tab, "CATSUP")
  expect text_of(tab, ".bubble strong") == "CAT and UP! That's 13 nourishment."
}

test "holding a key down feeds only one leaf" {
  tab = open_game()
  tab.key_down("1")
  wait(1.5s)
  tab.key_repeat("1")
  wait(1.5s)
  tab.key_up("1")
  expect text_of(tab, ".digested li") == "UP|CAT"
}

test "keys make no moves while the help is open" {
  tab = open_game()
  tab.click("How to play")
  tab.press("1")
  tab.press("escape")
  wait(1.5s)
  expect tab.count(css("dialog")) == 0 and tab.is_visible("Feed CATSUP")
}

test "the sound can be turned off, and stays off" {
  tab = open_game()
  expect tab.attribute("Sound", "aria-pressed") == "true"
  tab.click("Sound")
  tab.reload()
  expect tab.attribute("Sound", "aria-pressed") == "false"
}

fn expect_showing(tab: BrowserTab, game: Game) {
  stomach = game.stomach
  expect tab.texts(css(".digested li")).reversed()
    == stomach.digested.map(piece => spell(piece.letters))
  expect tab.texts(css(".waiting")) == stomach.waiting.map(piece => spell(piece.letters))
  expect tab.texts(css(".stone")).map(text => (text[0], Int(text[9] - '0')))
    == stomach.stones.map(stone => (stone.letter, stone.grinds_left))
  expect text_of(tab, "#nourishment") == "{stomach.nourishment()}"
  expect text_of(tab, "#weight") == "{stomach.weight()} / 12"
  expect text_of(tab, "#coughs") == (if game.coughs is some(coughs) { "{coughs}" } else { "" })
  expect tab.count(css(".target[aria-disabled=false]")) == game.moves().size
  expect game.moves().all(move => tab.is_enabled(label_of(move)))
  expect tab.count(css(".outcome")) == (if game.moves().is_empty() { 1 } else { 0 })
}

type Interruption = undo | reload | hint | start_over

test "whatever interrupts a move, the page ends up showing the game that the rules give" {
  set_time_limit(2m)
  interruption = each(Interruption.all)
  (meal, moves) = each((Meal.town, "MUSTACHE T MASCOT M TAXICAB"), (Meal.tea, "-B C CORNBREAD"))
  tab = open_saved(Sitting(:meal(meal)))
  var game = meal.start(), made = ""
  for text in moves.words() {
    tab.click(label_of(move_for(text)))
    wait(500ms)
    match interruption {
      :undo => {
        tab.click("Undo")
        expect_showing(tab, game)
        play(tab, text)
      }
      :reload => tab.reload()
      :hint => tab.click("Hint")
      :start_over => {
        tab.click("Start over")
        expect_showing(tab, meal.start())
        play(tab, made + text)
      }
    }

    wait(1.5s)
    made += "{text} "
    expect game.play(move_for(text)) is not none
    expect_showing(tab, game)
  }
}

test "on a small phone, a meal with a long name keeps its number and its arrow" {
  tab = open_saved(Sitting(:meal(:town)), has_touch: each(false, true))
  tab.resize(320, 480)
  button = css("#meals")
  expect tab.texts(button) == ["9. Out on the Town"] and not tab.overflows_horizontally(button)
  expect is_inside(tab.bounding_box(css("#meals svg")), tab.bounding_box(button))

  // Only the end of the name is cut, and this is room for "9." and an ellipsis in any typeface.
  name = tab.bounding_box(css("#meals .name"))
  expect is_inside(name, tab.bounding_box(button)) and name.width >= 40.0
}

test "nothing in either bar is cut off, for any meal or a long graze, in any shape of window" {
  set_time_limit(5m)
  tab = open_saved(
    each(Meal.all.map(meal => played_on(:meal(meal), 1000)) + [grazed(1000)]),
    records: `{"best_graze": 9000}`,
    has_touch: each(false, true),
  )

  for (width, height) in windows {
    tab.resize(width, height)
    expect not tab.overflows_horizontally(css(".bar, .bar button, .tally"))
    for icon in tab.bounding_boxes(css(".bar svg")) { expect icon.width >= 12.0 }
    (footer, buttons) = (tab.bounding_box(css("footer")), tab.bounding_boxes(css("footer button")))
    for part in tab.bounding_boxes(css(".tally dt, .tally dd")) {
      expect is_inside(part, footer) and part.height >= 11.0
      expect not buttons.any(button => button.overlaps(part))
    }
  }
}

test "clicking about at random breaks nothing" {
  set_time_limit(2m)
  open_game().run_random_steps(60)
}
