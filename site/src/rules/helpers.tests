import ./game { Game, Move }
import ./meals { Meal }
import ./sitting { Outing, Sitting }
import ./words { word }

// A word is fed, a letter is swallowed, and a letter after a minus is coughed up.
pub fn move_for(text: Str) -> Move {
  if text[0] == '-' { return :cough(text[1]) }
  if text.size == 1 { :swallow(text[0]) } else { :feed(word(text)) }
}

// The game after each of these moves.
pub fn history_of(meal: Meal, moves: Str) -> List<Game> {
  var game = meal.start(), history: List<Game> = [meal.start()]
  for text in moves.words() {
    expect game.play(move_for(text)) is not none
    history.push(game)
  }

  history
}

pub fn played(meal: Meal, moves: Str) -> Game {
  history_of(meal, moves).last() else panic("a history begins with the start")
}

pub fn sitting_after(meal: Meal, moves: Str) -> Sitting { outing_after(:meal(meal), moves) }

pub fn outing_after(outing: Outing, moves: Str) -> Sitting {
  var sitting = Sitting(outing)
  for text in moves.words() { expect sitting.play(move_for(text)) is not none }
  sitting
}

// A game in which the first move on the list has been taken each time, up to a limit.
pub fn played_on(outing: Outing, most_moves: Int) -> Sitting {
  var sitting = Sitting(outing)
  for _ in 0..most_moves { _ = sitting.play(sitting.game.moves().first() else break) }
  sitting
}

pub fn grazed(most_moves: Int) -> Sitting { played_on(:graze(7), most_moves) }

// A whole graze with seed 7, from before there were coughs.
pub const old_graze = """
  SUNBURN H LIMESTONE WISHBONE W TEMPLATE WINDOW ORCHID POTATO O CARTON AWESOME N E DONKEY
  MILESTONE S D BEDROOM MUSHROOM M SNOWMAN U TOUCAN GARLAND L DUNGEON G SONGBIRD CANYON HERMIT Y
  SPOONBILL POISON
  """
