import ./rules/helpers { random_turns }
import ./rules/meals { start_graze }

fn action_for(game: Game, key: KeyEvent) -> Action? {
  chord = shortcuts.keys_of(key)
  commands(game).first_where(command => command.keys == chord)?.id
}

test "every leaf and stone answers to its key, with or without Shift or Caps Lock" (
  seed: u16,
  shift: Bool,
  is_capital: Bool,
) {
  for turn in random_turns(start_graze(seed), seed) {
    (game, move) = (turn.before, turn.move)

    // Some keyboards need Shift for a digit.
    key = match move {
      :feed(letters) => "{(game.leaves.find(letters) else panic("a word has no leaf")) + 1}"
      :swallow(letter) => if is_capital { spell([letter]) } else { spell([letter]).lower_ascii() }
      :cough(letter) =>
        "{7 + (game.stomach.stone_letters().find(letter) else panic("a stone isn't held"))}"
    }

    expect action_for(game, KeyEvent { key, shift }) == :make(move)
  }
}
