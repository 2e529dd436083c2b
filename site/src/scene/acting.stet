// How the dinosaur holds its head, and what its face says.
import ../rules/game { Game, Move, Turn }
import ./coughing
import ./dinosaur { Mood, Pose, mouth_offset }
import ./geometry { Point, arch, at, ease, progress }
import ./layout { Stage }
import ./timeline { Showing, arrival, bite, crack }

// The waiting letters at which it starts to look ill, as a warning that it's nearly full.
const queasy_weight = 8

pub fn resting_pose(stage: Stage, game: Game, highlighted: Move?, time: F64) -> Pose {
  gaze = if highlighted is some(move) {
    source_of(stage, game, move)
  } else if game.phase() == :choosing {
    stage.ledge()
  } else {
    stage.crown().center
  }

  head = stage.resting_head().plus(at(4.0 * (time * 0.7).sin(), 4.0 * (time * 1.6).sin()))
  is_expecting = highlighted is some(move) and game.moves().has(move)
  Pose { head, gaze, mood: mood_in(game), jaw: if is_expecting { 0.35 } else { 0.0 } }
}

fn mood_in(game: Game) -> Mood {
  if game.is_clean() { return :pleased }
  if game.stomach.weight() >= queasy_weight or game.phase() == :over { :queasy } else { :calm }
}

// The pose while a move plays out. It stretches out for a leaf, has a new stone tossed to it, and
// draws back to cough.
pub fn pose_for_move(stage: Stage, rest: Pose, showing: Showing) -> Pose {
  (turn, now) = (showing.turn, showing.seconds)
  if now >= crack {
    return Pose { ..rest, mood: reaction_to(turn) else rest.mood }
  }

  source = source_of(stage, turn.before, turn.move)
  reach = ease(progress(now, 0.0, bite)) - ease(progress(now, bite + 0.08, arrival + 0.25))
  outstretched = match turn.move {
    :feed(_) => source.plus(at(30.0, 0.0)).minus(mouth_offset)
    :swallow(_) => rest.head.plus(at(-10.0, 22.0))
    :cough(_) => return coughing.pose(stage, rest, now)
  }

  Pose {
    head: rest.head.toward(outstretched, reach),
    gaze: if now < bite { source } else { stage.body() },
    mood: mood_in(turn.before),
    jaw: arch(progress(now, 0.0, bite + 0.1)),
    gulp: if bite < now < arrival { progress(now, bite, arrival) } else { none },
  }
}

fn reaction_to(turn: Turn) -> Mood? {
  (before, after) = (turn.before.stomach, turn.after.stomach)
  if after.weight() > before.weight() { return :queasy }
  if after.nourishment() > before.nourishment() { :pleased } else { none }
}

// Where a move's leaf or stone is.
pub fn source_of(stage: Stage, game: Game, move: Move) -> Point {
  match move {
    :feed(letters) => {
      place = game.leaves.find_where(leaf => leaf == letters) else return stage.crown().center
      stage.leaf(place, game.leaves.size).center
    }
    :swallow(letter) => {
      place = game.offers.find(letter) else return stage.ledge()
      stage.offer(place, game.offers.size).center
    }
    :cough(letter) => {
      place = game.stomach.stone_letters().find(letter) else return stage.body()
      stage.held_stone(place, game.room).center
    }
  }
}
