// A game together with the moves that led to it, so that they can be undone.
import json { Json }
import ./game { Game, Move, Turn }
import ./hints { Hint }
import ./meals { Meal, start_graze }

pub type Outing = meal(Meal) | graze(seed: Int)
Outing is Json

pub fn Outing.title(self) -> Text {
  match self {
    :meal(meal) => "{meal.number()}. {meal.title}"
    :graze(_) => "The Long Graze"
  }
}

pub type Sitting {
  pub readonly outing: Outing,
  pub readonly game: Game,
  // The game as it was before each of the moves.
  pub readonly earlier: List<Game> = [],
  pub readonly moves: List<Move> = [],
}
  claim @earlier.size == @moves.size

pub fn Sitting.new(outing: Outing) -> Sitting {
  game = match outing {
    :meal(meal) => meal.start()
    :graze(seed) => start_graze(seed)
  }

  Sitting { outing, game }
}

pub fn Sitting.play(edit self, move: Move) -> Turn? {
  turn = try @game.try_move(move)
  @earlier.push(turn.before)
  @moves.push(move)
  @game = turn.after
  turn
}

pub fn Sitting.last_turn(self) -> Turn? { (try @earlier.last()).try_move(try @moves.last()) }

pub fn Sitting.hint(self) -> Hint? {
  :meal(meal) = @outing else return none
  hints.hint(@earlier + [@game], meal.best)
}

// A graze is played for a high score, and undoing a move there would reveal the next word.
pub fn Sitting.can_undo(self) -> Bool { @outing is :meal(_) and not @moves.is_empty() }

pub fn Sitting.undo(edit self) {
  if not @can_undo() { return }
  @game = @earlier.pop() else panic("a move has no game before it")
  _ = @moves.pop()
}

// Only the moves are saved. Replaying them means that no saved text can put a game in a state that
// its rules wouldn't reach.
pub data Bookmark { outing: Outing = :meal(:snack), moves: List<Move> = [] }
Bookmark is Json

pub fn Sitting.bookmark(self) -> Bookmark { Bookmark { outing: @outing, moves: @moves } }

pub fn Sitting.resume(bookmark: Bookmark) -> Sitting {
  var sitting = Sitting(bookmark.outing)
  for move in bookmark.moves {
    if sitting.play(move) is none { break }
  }

  sitting
}
