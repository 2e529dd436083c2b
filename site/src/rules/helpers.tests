import random
import ./game { Game, Move, Turn }
import ./sitting { Outing, Sitting }
import ./words { word }

// A word is fed, a letter is swallowed, and a letter after a minus is coughed up.
pub fn move_for(text: Str) -> Move {
  if text[0] == '-' { return :cough(text[1]) }
  if text.size == 1 { :swallow(text[0]) } else { :feed(word(text)) }
}

pub fn moves_for(text: Str) -> List<Move> { text.words().map(move_for) }

// Makes these moves, which all have to be allowed.
pub fn sitting_after(outing: Outing, moves: Str) -> Sitting {
  var sitting = Sitting(outing)
  for move in moves_for(moves) { expect sitting.play(move) is not none }
  sitting
}

pub fn game_after(outing: Outing, moves: Str) -> Game { sitting_after(outing, moves).game }

// A game in which the first move on the list has been taken each time, up to a limit.
pub fn played_on(outing: Outing, most_moves: Int) -> Sitting {
  var sitting = Sitting(outing)
  for _ in 0..most_moves { _ = sitting.play(sitting.game.moves().first() else break) }
  sitting
}

pub fn grazed(most_moves: Int) -> Sitting { played_on(:graze(7), most_moves) }

// Plays a game to its end, choosing each move at random.
pub fn random_turns(start: Game, seed: Int) -> List<Turn> {
  var rng = random.new(seed), game = copy start, turns = List<Turn>()
  while rng.choice(game.moves()) is some(move) {
    turn = game.try_move(move) else panic("a listed move was refused")
    game = turn.after
    turns.push(turn)
  }

  turns
}

// A whole graze with seed 7, from before there were coughs.
pub const old_graze = """
  SUNBURN H LIMESTONE WISHBONE W TEMPLATE WINDOW ORCHID POTATO O CARTON AWESOME N E DONKEY
  MILESTONE S D BEDROOM MUSHROOM M SNOWMAN U TOUCAN GARLAND L DUNGEON G SONGBIRD CANYON HERMIT Y
  SPOONBILL POISON
  """
