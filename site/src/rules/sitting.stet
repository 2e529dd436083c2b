// A game together with the moves that led to it, so that they can be undone.
import json { Json }
import ./game { Game, Move, Turn }
import ./hints { Hint }
import ./meals { Meal, start_graze }

pub type Outing = meal(Meal) | graze(seed: Int)
Outing is Json

pub fn Outing.title(self) -> Text {
  match self {
    :meal(meal) => "{meal.number()}. {meal.title}"
    :graze(_) => "The Long Graze"
  }
}

fn Outing.start(self) -> Game {
  match self {
    :meal(meal) => meal.start()
    :graze(seed) => start_graze(seed)
  }
}

pub type Sitting {
  pub readonly outing: Outing,
  pub readonly game: Game,
  // The game as it was before each of the moves.
  pub readonly earlier: List<Game> = [],
  pub readonly moves: List<Move> = [],
}
  claim @earlier.size == @moves.size
  // The game is what these moves make of the outing's start, however many others were undone.
  claim (@earlier.first() else @game) == @outing.start()
  claim every at, move in @moves {
    @earlier[at].try_move(move) is some(turn) and turn.after == (@earlier.get(at + 1) else @game)
  }

pub fn Sitting.new(outing: Outing) -> Sitting {
  claim result.outing == outing and result.moves == []

  Sitting { outing, game: outing.start() }
}

pub fn Sitting.play(edit self, move: Move) -> Turn? {
  claim result == (old @game).try_move(move)
  claim @outing == old @outing and @moves == old @moves + (if result is none { [] } else { [move] })
  claim @game == (if result is some(turn) { turn.after } else { old @game })

  turn = try @game.try_move(move)
  @earlier.push(turn.before)
  @moves.push(move)
  @game = turn.after
  turn
}

pub fn Sitting.last_turn(self) -> Turn? { (try @earlier.last()).try_move(try @moves.last()) }

pub fn Sitting.hint(self) -> Hint? {
  :meal(meal) = @outing else return none
  hints.hint(@earlier + [@game], meal.best)
}

// A graze is played for a high score, and undoing a move there would reveal the next word.
pub fn Sitting.can_undo(self) -> Bool { @outing is :meal(_) and not @moves.is_empty() }

pub fn Sitting.undo(edit self) {
  claim @outing == old @outing
  claim if @outing is :graze(_) or (old @moves).is_empty() {
    identical(self, old self)
  } else {
    @moves == (old @moves)[..(old @moves).size - 1] and some(@game) == (old @earlier).last()
  }

  if not @can_undo() { return }
  @game = @earlier.pop() else panic("a move has no game before it")
  _ = @moves.pop()
}

// Only the moves are saved. Replaying them means that no saved text can put a game in a state that
// its rules wouldn't reach.
pub data Bookmark { outing: Outing = :meal(:snack), moves: List<Move> = [] }
Bookmark is Json

pub fn Sitting.bookmark(self) -> Bookmark { Bookmark { outing: @outing, moves: @moves } }

pub fn Sitting.resume(bookmark: Bookmark) -> Sitting {
  // It replays the saved moves up to the first that the rules refuse.
  claim result.outing == bookmark.outing and result.moves.is_prefix_of(bookmark.moves)
  claim if bookmark.moves.get(result.moves.size) is some(next) { not result.game.allows(next) }

  var sitting = Sitting(bookmark.outing)
  for at, move in bookmark.moves {
    invariant sitting.outing == bookmark.outing and sitting.moves == bookmark.moves[..at]

    if sitting.play(move) is none { break }
  }

  sitting
}

// Resuming a bookmark gives back the same game, with the same moves to undo.
pub proof fn resuming_loses_nothing(sitting: Sitting) {
  require Sitting.resume(sitting.bookmark()) returns _

  spec resumed = Sitting.resume(sitting.bookmark())
  claim resumed == sitting

  same_so_far(resumed, sitting, resumed.moves.size)
  prove every at in 0..sitting.earlier.size { resumed.earlier[at] == sitting.earlier[at] } by {
    same_so_far(resumed, sitting, at)
  }
}

// The same moves from the same start pass through the same games.
proof fn same_so_far(a: Sitting, b: Sitting, count: Int) {
  require a.outing == b.outing, a.moves.is_prefix_of(b.moves), 0 <= count <= a.moves.size
  claim (a.earlier.get(count) else a.game) == (b.earlier.get(count) else b.game)

  if count > 0 { same_so_far(a, b, count - 1) }
}
