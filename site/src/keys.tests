import test_tabs { css, wait }
import ./helpers { offers_in, open_game, open_saved, play, speech_in, text_of }
import ./rules/helpers as games { random_turns }
import ./rules/meals { start_graze }
import ./rules/sitting { Sitting }

fn action_for(game: Game, key: KeyEvent) -> Action? {
  chord = shortcuts.keys_of(key)
  commands(game).first_where(command => command.keys == chord)?.id
}

test "every leaf and stone answers to its key, with or without Shift or Caps Lock" (
  seed: u16,
  shift: Bool,
  is_capital: Bool,
) {
  for turn in random_turns(start_graze(seed), seed) {
    (game, move) = (turn.before, turn.move)

    // Some keyboards need Shift for a digit.
    key = match move {
      :feed(letters) => "{(game.leaves.find(letters) else panic("a word has no leaf")) + 1}"
      :swallow(letter) => if is_capital { spell([letter]) } else { spell([letter]).lower_ascii() }
      :cough(letter) =>
        "{7 + (game.stomach.stone_letters().find(letter) else panic("a stone isn't held"))}"
    }

    expect action_for(game, KeyEvent { key, shift }) == :make(move)
  }
}

test "a whole meal can be played from the keyboard" with test_tabs {
  tab = open_game()
  for key in ["2", "ctrl+z", "1", "1", "z", "t", "1"] {
    tab.press(key)
    wait(1.5s)
  }

  expect text_of(tab, ".digested li") == "HER|PAN|NIP|PAR|UP|CAT"
  tab.press("enter")
  expect text_of(tab, "#meals") == "2. The Garden"
}

test "a stone's letter swallows it when it's typed as the capital that the stone shows"
    with test_tabs {
  tab = open_game()
  play(tab, "CATSUP PARSNIP")
  tab.press("shift+t")
  wait(1.5s)
  expect text_of(tab, ".stone") == "T stone, 2 grinds left"
}

test "with two stones, 9 does nothing, 8 coughs one up, and then 1 has to wait" with test_tabs {
  tab = open_saved(Sitting(:meal(:castaway)))
  screen = tab.screen()
  tab.press("9")
  wait(1.5s)
  expect tab.screen() == screen
  tab.press("8")
  wait(1.5s)
  expect text_of(tab, ".stone") == "B stone, 3 grinds left" and text_of(tab, "#coughs") == "0"
  expect offers_in(tab) == "PST"
  saved = tab.stored(:local, "bookmark")
  tab.press("1")
  wait(1.5s)
  expect speech_in(tab) == "I need a new stone first.|Pick one from the rock."
  expect tab.is_visible("Feed CAPSTAN") and tab.stored(:local, "bookmark") == saved
}

test "holding a key down feeds only one leaf" with test_tabs {
  tab = open_game()
  tab.key_down("1")
  wait(1.5s)
  tab.key_repeat("1")
  wait(1.5s)
  tab.key_up("1")
  expect text_of(tab, ".digested li") == "UP|CAT"
}

test "keys make no moves while the help is open" with test_tabs {
  tab = open_game()
  tab.click("How to play")
  tab.press("1")
  tab.press("escape")
  wait(1.5s)
  expect tab.count(css("dialog")) == 0 and tab.is_visible("Feed CATSUP")
}
