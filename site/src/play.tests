// Making a move, and what can follow or interrupt it: undo, a hint and starting over.
import test_tabs { BrowserTab, css, wait }
import ./helpers {
  label_of, leaves_of, open_game, open_saved, play, speech_in, take_first_move, text_of,
}
import ./rules/game { Game }
import ./rules/helpers as games { grazed, move_for }
import ./rules/words { spell }

with test_tabs

test "the score waits for the stones to strike, and other clicks wait with it" {
  tab = open_game()
  tab.double_click("Feed CATSUP")
  wait(500ms)
  tab.click("Feed PARSNIP")
  expect text_of(tab, "#nourishment") == "0"
  wait(5s)
  expect text_of(tab, "#nourishment") == "13" and tab.is_visible("Feed PARSNIP")
}

test "the next word can be fed while the last one is still floating away" {
  tab = open_game()
  tab.click("Feed CATSUP")
  wait(1.3s)
  tab.click("Feed PARSNIP")
  wait(1s)
  expect text_of(tab, "#nourishment") == "13"
  wait(300ms)
  expect text_of(tab, "#nourishment") == "31"
}

test "each kind of move has its own noise while it plays out, and then its report" {
  tab = open_saved(Sitting(:meal(:tea)))
  for (label, noise, headline) in [
    ("Cough up B", "Cough, cough…", "Out comes my B stone!"),
    ("Swallow C", "Gulp!", "My new C stone is ready."),
    ("Feed TEACUP", "Munch, munch…", "TEA and UP! That's 13 nourishment."),
  ] {
    tab.click(label)
    wait(500ms)
    expect speech_in(tab) == noise
    wait(1s)
    expect text_of(tab, ".bubble strong") == headline
  }
}

test "someone who prefers less motion sees the result at once" {
  tab = open_game()
  tab.set_reduced_motion(true)
  tab.click("Feed CATSUP")
  expect text_of(tab, "#nourishment") == "13"
}

test "undoing a word and feeding it again doesn't nourish twice" {
  tab = open_game()
  expect tab.is_disabled("Undo") and tab.is_disabled("Start over")
  play(tab, "CATSUP PARSNIP")
  tab.click("Undo")
  expect text_of(tab, "#nourishment") == "13" and not tab.is_visible("Swallow T")
  play(tab, "PARSNIP")
  expect text_of(tab, "#nourishment") == "31"
  tab.click("Start over")
  expect text_of(tab, "#nourishment") == "0" and tab.is_visible("Feed CATSUP")
}

test "undoing or starting over in the middle of a bite leaves nothing of it" {
  tab = open_game()
  tab.click("Feed CATSUP")
  wait(500ms)
  tab.click(each("Undo", "Start over"))
  play(tab, "PARSNIP")
  expect text_of(tab, ".digested li") == "NIP|PAR" and tab.is_visible("Feed CATSUP")
}

test "a hint names the next move, or says how far to undo" {
  tab = open_game()
  play(tab, "CATSUP PARSNIP T PANTHER")
  tab.click("Hint")
  expect text_of(tab, ".bubble strong") == "Try undoing 2 moves."
  tab.click("Undo")
  expect text_of(tab, ".bubble strong") == "My new T stone is ready."
  tab.click("Undo")
  tab.press("?")
  expect text_of(tab, ".bubble strong") == "Try the P stone."
  play(tab, "P PANTHER")
  expect tab.is_visible("A perfect meal!") and tab.is_disabled("Hint")
}

test "a hint is gone once a move has been made" {
  tab = open_game()
  tab.click("Hint")
  expect text_of(tab, ".bubble strong") == "Try feeding me CATSUP."
  play(tab, "CATSUP")
  expect text_of(tab, ".bubble strong") == "CAT and UP! That's 13 nourishment."
}

test "a graze has no undo, asks before it's abandoned, and ends with its score kept" {
  set_time_limit(2m)
  tab = open_game()
  tab.click(css("#meals"))
  tab.click("The Long Graze")
  expect take_first_move(tab)
  expect tab.count(css(".target[aria-label^=Feed]")) == 6 and tab.is_disabled("Undo")
  before = tab.screen()
  tab.click("Start over")
  tab.click("Keep grazing")
  expect tab.screen() == before

  var eaten = 1
  while tab.count(css(".outcome")) == 0 {
    if take_first_move(tab) { eaten += 1 }
  }

  score = text_of(tab, "#nourishment")
  expect score == "{tab.texts(css(".digested li")).sum(word => word.size * word.size)}"
  expect text_of(tab, ".outcome p")
    == "You got {score} nourishment from {eaten} words. That's your best yet."
  tab.click("Graze again")
  expect text_of(tab, "#nourishment") == "0" and text_of(tab, "#goal") == "best {score}"

  expect take_first_move(tab)
  tab.click(css("#meals"))
  tab.click("Seafood")
  tab.click("End it")
  expect text_of(tab, "#meals") == "5. Seafood"
}

test "a graze takes no hint or undo from the keys, and Escape declines to end it" {
  tab = open_saved(Sitting(:graze(9)))
  play(tab, "ROWBOAT")
  expect tab.is_disabled("Hint") and tab.is_disabled("Undo")
  (said, saved) = (speech_in(tab), tab.stored(:local, "bookmark"))
  for key in ["?", "ctrl+z"] {
    tab.press(key)
    expect speech_in(tab) == said and tab.stored(:local, "bookmark") == saved
  }

  tab.click("Start over")
  expect tab.is_visible("End this graze?") and tab.is_visible("Its score so far still counts.")
  tab.press("escape")
  wait(500ms)
  expect tab.count(css("dialog")) == 0 and text_of(tab, "#nourishment") == "18"
  expect tab.stored(:local, "bookmark") == saved and tab.is_enabled("Swallow B")
}

test "a graze outlasts a reload and being chosen again, but starting over deals a new one" {
  tab = open_saved(grazed(0))
  dealt = leaves_of(tab)
  expect take_first_move(tab)
  (leaves, screen) = (leaves_of(tab), text_of(tab, "footer"))
  tab.reload()
  tab.click(css("#meals"))
  tab.click("The Long Graze")
  expect tab.count(css("dialog")) == 0
  expect leaves_of(tab) == leaves and text_of(tab, "footer") == screen
  tab.click("Start over")
  tab.click("End it")
  expect text_of(tab, "#nourishment") == "0" and leaves_of(tab) != dealt
}

fn expect_showing(tab: BrowserTab, game: Game) {
  stomach = game.stomach
  expect tab.texts(css(".digested li")).reversed()
    == stomach.digested.map(piece => spell(piece.letters))
  expect tab.texts(css(".waiting")) == stomach.waiting.map(piece => spell(piece.letters))
  expect tab.texts(css(".stone")).map(text => (text[0], Int(text[9] - '0')))
    == stomach.stones.map(stone => (stone.letter, stone.grinds_left))
  expect text_of(tab, "#nourishment") == "{stomach.nourishment()}"
  expect text_of(tab, "#weight") == "{stomach.weight()} / 12"
  expect text_of(tab, "#coughs") == (if game.coughs is some(coughs) { "{coughs}" } else { "" })
  expect tab.count(css(".target[aria-disabled=false]")) == game.moves().size
  expect game.moves().all(move => tab.is_enabled(label_of(move)))
  expect tab.count(css(".outcome")) == (if game.moves().is_empty() { 1 } else { 0 })
}

type Interruption = undo | reload | hint | start_over

test "whatever interrupts a move, the page ends up showing the game that the rules give" {
  set_time_limit(2m)
  interruption = each(Interruption.all)
  (meal, moves) = each((Meal.town, "MUSTACHE T MASCOT M TAXICAB"), (Meal.tea, "-B C CORNBREAD"))
  tab = open_saved(Sitting(:meal(meal)))
  var game = meal.start(), made = ""
  for text in moves.words() {
    tab.click(label_of(move_for(text)))
    wait(500ms)
    match interruption {
      :undo => {
        tab.click("Undo")
        expect_showing(tab, game)
        play(tab, text)
      }
      :reload => tab.reload()
      :hint => tab.click("Hint")
      :start_over => {
        tab.click("Start over")
        expect_showing(tab, meal.start())
        play(tab, made + text)
      }
    }

    wait(1.5s)
    made += "{text} "
    expect game.play(move_for(text)) is not none
    expect_showing(tab, game)
  }
}
