// Finds the way to a meal's three stars, by trying moves.
import ./coughs { Coughs }
import ./game { Game, Move }
import ./stomach { Stone }
import ./words { Word }

pub type Hint = play(Move) | undo(count: Int)

// `history` is the game after each move so far, beginning with its start. There's no hint if the
// meal is already perfect.
pub fn hint(history: [Game], best: Int) -> Hint? {
  var dead_ends = Set<Position>()
  for at, game in reverse history {
    if search(game, best, edit dead_ends) is some(moves) {
      undone = history.size - 1 - at
      return if undone > 0 { :undo(undone) } else { :play(try moves.first()) }
    }
  }

  none
}

// All that the rest of a game depends on, so that different routes to it are searched only once.
data Position {
  leaves: List<Word?>,
  stones: List<Stone>,
  waiting: List<Word>,
  nourishment: Int,
  coughs: Coughs?,
}

fn position_of(game: Game) -> Position {
  Position {
    leaves: game.leaves,
    stones: game.stomach.stones.sorted_by(stone => stone.letter),
    waiting: game.stomach.waiting.map(piece => piece.letters).sorted(),
    nourishment: game.stomach.nourishment(),
    coughs: game.coughs,
  }
}

// Returns moves that leave nothing over and reach at least the goal's nourishment, if there are
// any.
fn search(game: Game, goal: Int, edit dead_ends: Set<Position>) -> List<Move>? {
  if game.is_clean() and game.stomach.nourishment() >= goal { return [] }
  position = position_of(game)
  if dead_ends.has(position) { return none }

  for move in game.moves() {
    var next = copy game
    _ = next.play(move)
    if search(next, goal, edit dead_ends) is some(rest) { return [move] + rest }
  }

  dead_ends.add(position)
  none
}
