import ./game { Game, Move }
import ./meals { Meal }
import ./words { word }

// The game after each of these moves, which are words to feed and letters to swallow.
pub fn history_of(meal: Meal, moves: Str) -> List<Game> {
  var game = meal.start(), history: List<Game> = [meal.start()]
  for text in moves.words() {
    move: Move = if text.size == 1 { :swallow(text[0]) } else { :feed(word(text)) }
    expect game.play(move) is not none
    history.push(game)
  }

  history
}

pub fn played(meal: Meal, moves: Str) -> Game {
  history_of(meal, moves).last() else panic("a history begins with the start")
}
