// The inside of the stomach while a turn plays out.
import ../rules/game { Turn }
import ../rules/grinding { Piece }
import ../rules/stomach { Stone }
import ../rules/words { nourishment_of, worth }
import ./belly { Tile, bobbing, draw_piece, draw_sockets, draw_tilted, draw_window, gullet }
import ./geometry { Point, arch, at, direction, ease, progress, scatter }
import ./layout { pile, pitch, spread, stone_place }
import ./paint { Pen, disc, placed, write }
import ./stones { stone_color }
import ./timeline { Showing, arrival, crack, crumble, crumbled, grit_settled }

const workbench = at(0.0, 6.0)

pub fn draw(pen: Pen, showing: Showing, time: F64) {
  (turn, now) = (showing.turn, showing.seconds)
  (was, will_be) = (F64(turn.before.stomach.weight()), F64(turn.after.stomach.weight()))
  draw_window(pen, was + (will_be - was) * ease(progress(now, crack + 0.3, crack + 1.0)), time)
  draw_sockets(pen, turn.before.room)
  if now < crack { whole_pieces(pen, turn, now) }
  for place, stone in turn.churn.stones { striking_stone(pen, showing, place, stone, time) }
  if now >= crack {
    crushed_letters(pen, turn, now)
    for part in turn.churn.parts { broken_part(pen, turn, part, now) }
  }
}

// Where each piece lies when the stones strike. A new mouthful is the last of them.
fn strike_places(turn: Turn) -> List<Point> {
  waiting = pile(turn.before.stomach.waiting)
  if turn.move is :feed(_) { waiting + [workbench] } else { waiting }
}

// Each letter that's in the stomach when the stones strike.
data Spot { number: Int, letter: u8, center: Point }

fn spots(turn: Turn) -> List<Spot> {
  var found = List<Spot>()
  centers = strike_places(turn)
  for place, piece in turn.churn.pieces {
    for offset, letter in piece.letters {
      center = centers[place].plus(at(spread(offset, piece.letters.size, pitch), 0.0))
      found.push(Spot { number: piece.start + offset, letter, center })
    }
  }

  found
}

fn entrance(now: F64) -> F64 { ease(progress(now, arrival - 0.08, arrival + 0.17)) }

fn whole_pieces(pen: Pen, turn: Turn, now: F64) {
  marked = if now < arrival { List<u8>() } else { turn.churn.stones.map(stone => stone.letter) }
  centers = strike_places(turn)
  for place, piece in turn.churn.pieces {
    is_new = place == turn.before.stomach.waiting.size
    (tile, share) = if is_new { (Tile.fresh, entrance(now)) } else { (Tile.heavy, 1.0) }
    center = gullet.toward(centers[place], share)
    placed(pen, center, () => draw_piece(pen, piece.letters, tile, marked), scale: share)
  }
}

// A stone strikes its letter, and then loses a dot or crumbles. A new one comes in by the gullet
// first. Its bobbing fades as it leaves home, so that it lands squarely on the letter.
fn striking_stone(pen: Pen, showing: Showing, place: Int, stone: Stone, time: F64) {
  (turn, now) = (showing.turn, showing.seconds)
  kept_at = turn.after.stomach.stones.find_where(other => other.letter == stone.letter)
  home = bobbing(shifting_home(showing, place, kept_at else place), stone.letter, time)
  entered = if place == turn.before.stomach.stones.size { entrance(now) } else { 1.0 }
  center = toward_letter(showing, stone.letter, gullet.toward(home, entered))
  if kept_at is some(new_place) {
    worn = if now < crack { stone } else { turn.after.stomach.stones[new_place] }
    draw_tilted(pen, worn, center, time, entered)
  } else {
    draw_tilted(pen, stone, center, time, entered * (1.0 - progress(now, crumble, crumbled)))
    grit(pen, home, place, 2.0, progress(now, crumble, grit_settled))
  }
}

// A stone's home moves along to close the gap that another has left.
fn shifting_home(showing: Showing, from: Int, to: Int) -> Point {
  // Stones that can be picked go straight to their new places, since their buttons are there.
  (sets_off, settles) = if showing.turn.after.coughs is none {
    (crack + 0.7, crack + 1.1)
  } else {
    (crack, crack + 0.2)
  }

  (room, share) = (showing.turn.before.room, ease(progress(showing.seconds, sets_off, settles)))
  stone_place(from, room).toward(stone_place(to, room), share)
}

// A stone aims just above the first letter that it crushes, and stays put if there's none.
fn toward_letter(showing: Showing, letter: u8, from: Point) -> Point {
  target = spots(showing.turn).first_where(spot => spot.letter == letter) else return from
  from.toward(target.center.plus(at(0.0, -42.0)), lunge(showing.seconds))
}

// How far a stone is toward its letter. It draws back a little, strikes, and drifts home.
fn lunge(now: F64) -> F64 {
  if now >= crack { return 1.0 - ease(progress(now, crack, crack + 0.35)) }
  swing = progress(now, crack - 0.3, crack)
  swing * swing * (3.0 * swing - 2.0)
}

fn crushed_letters(pen: Pen, turn: Turn, now: F64) {
  for spot in spots(turn) {
    if turn.churn.stones.any(stone => stone.letter == spot.letter) {
      grit(pen, spot.center, spot.number, 1.0, progress(now, crack, crack + 0.6))
    }
  }
}

fn grit(pen: Pen, center: Point, seed: Int, size: F64, age: F64) {
  if age <= 0.0 or age >= 1.0 { return }
  for speck in 0..14 {
    distance = (25.0 + 40.0 * scatter(seed + speck)) * age.sqrt() * size.sqrt()
    offset = direction(F64(speck) * 2.4).times(distance).plus(at(0.0, 30.0 * age * age))
    disc(pen, stone_color, center.plus(offset), (2.5 + 3.0 * scatter(speck)) * size * (1.0 - age))
  }
}

// A scrap sinks to its place in the pile, and a word glows and floats away.
fn broken_part(pen: Pen, turn: Turn, part: Piece, now: F64) {
  first =
    spots(turn).first_where(spot => spot.number == part.start) else panic("a part has no source")
  struck = first.center.plus(at(-spread(0, part.letters.size, pitch), 0.0))

  // The parts of a new mouthful have room to spring apart.
  is_fresh = part.start >= turn.before.stomach.letters_eaten
  spring = if is_fresh { 0.3 * progress(now, crack, crack + 0.2).sqrt() } else { 0.0 }
  origin = struck.plus(at(struck.x * spring, 0.0))
  waiting = turn.after.stomach.waiting
  if waiting.find(part) is some(place) {
    center = origin.toward(pile(waiting)[place], ease(progress(now, crack + 0.3, crack + 0.75)))
    placed(pen, center, () => draw_piece(pen, part.letters, :heavy, []))
    return
  }

  rise = progress(now, crack + 0.7, timeline.end)
  swell = 1.0 + 0.14 * arch(progress(now, crack, crack + 0.35)) + 0.2 * rise
  center = origin.plus(at(origin.x * 0.2 * rise, -190.0 * rise * rise))
  placed(
    pen,
    center,
    () => nourishing_word(pen, part),
    scale: swell,
    opacity: 1.0 - progress(rise, 0.7, 1.0),
  )
}

fn nourishing_word(pen: Pen, part: Piece) {
  // A test can't read the figure, so it's proved to be what the word scores.
  claim write(text: "+{worth(part.letters)}") called

  draw_piece(pen, part.letters, :nourishing, [])
  write(pen, "#fff6c2", "+{nourishment_of(part.letters)}", at(0.0, -32.0), 21.0)
}
