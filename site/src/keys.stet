// Playing from the keyboard.
import widgets/shortcuts { Command, Listener }
import ./play
import ./rules/game { Game, Move, most_leaves }
import ./rules/words { spell, words_on }

type Action = make(Move) | undo | hint

var listener = Listener()

// A leaf's number is its place among those that are left, as the player would count them. The
// held stones' numbers follow the last that a leaf can have.
fn commands(game: Game) -> List<Command<Action>> {
  var all: List<Command<Action>> = [
    Command { id: Action.undo, label: "Undo", keys: "mod+z" },
    Command { id: Action.hint, label: "Hint", keys: "?" },
  ]

  for place, letters in words_on(game.leaves) {
    all.push(Command {
      id: Action.make(:feed(letters)),
      label: spell(letters),
      keys: "{place + 1}",
    })
  }

  for letter in game.offers {
    name = spell([letter])
    for modifier in ["", "shift+"] {
      keys = "{modifier}{name.lower_ascii()}"
      all.push(Command { id: Action.make(:swallow(letter)), label: name, keys })
    }
  }

  for place, letter in game.pickable_stones() {
    keys = "{most_leaves + place + 1}"
    all.push(Command { id: Action.make(:cough(letter)), label: "Cough up {Char(letter)}", keys })
  }

  all
}

pub fn press(event: KeyEvent) {
  if event.repeat { return }
  chosen = @listener.press(event, commands(play.shown)) else return
  match chosen {
    :make(move) => play.make_move(move)
    :undo => play.undo()
    :hint => play.ask_for_hint()
  }
}
