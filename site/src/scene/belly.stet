// The window into the stomach. Everything here is drawn around its middle.
import browser
import ../rules/game { Game, Move }
import ../rules/grinding { Piece }
import ../rules/stomach { Stone, full_weight }
import ./geometry { Box, Point, at, scatter }
import ./layout { pile, pitch, spread, stone_place }
import ./letters { draw_letters }
import ./paint { Pen, disc, line, lit_color, placed, polygon, shape, slab, write }
import ./stones { draw_stone }

const window_outline =
  "M-246 0C-246-112-170-136 0-136S246-112 246 0C246 116 220 130 0 130S-246 116-246 0z"

// Where the neck opens into the stomach.
pub const gullet = at(-205.0, -75.0)

pub table Tile | face: Str | edge: Str | ink: Str {
  fresh        | "#bfe676" | "#6f9e3e" | "#17351f"
  heavy        | "#c9a985" | "#856247" | "#3a2417"
  nourishing   | "#ffe873" | "#d9a520" | "#4a3200"
}

// The juice rises with the number of letters that are waiting.
pub fn draw_window(pen: Pen, weight: F64, time: F64) {
  line(pen, "#fcd9a0", 14.0, window_outline)
  shape(pen, "#431f3d", window_outline)
  pen.save()
  pen.clip(Path2D(window_outline))
  fullness = min(weight / F64(full_weight), 1.0)
  level = 100.0 - 215.0 * fullness
  surface = List.filled_by(26, step => {
    at(F64(step) * 20.0 - 250.0, level + 4.0 * (F64(step) * 0.6 + time * 2.0).sin())
  })

  juice = if fullness >= 1.0 { "#66702f" } else { "#6f2f55" }
  polygon(pen, juice, surface + [at(250.0, 140.0), at(-250.0, 140.0)])
  for bubble in 0..12 {
    rise = time * (0.1 + 0.15 * scatter(bubble)) + scatter(bubble + 20)
    y = 135.0 + (level - 130.0) * (rise - rise.floor())
    disc(pen, "#ffffff1c", at(spread(bubble, 12, 39.0), y), 3.0 + 4.0 * scatter(bubble + 9))
  }

  pen.restore()
}

pub fn draw_sockets(pen: Pen, room: Int) {
  pen.set_line_dash([2.0, 11.0])
  for place in 0..room {
    placed(pen, stone_place(place, room), () => {
      line(pen, "#c99ab8", 3.0, "M-27 0a27 27 0 1 0 54 0a27 27 0 1 0-54 0")
    })
  }

  pen.set_line_dash(List<F64>())
}

pub fn draw_piece(pen: Pen, letters: [u8], tile: Tile, marked: [u8]) {
  claim every place, letter in letters {
    write(text: "{Char(letter)}", center: at(spread(place, letters.size, pitch), 0.0)) called
  }

  face = Box { center: at(0.0, 0.0), width: F64(letters.size) * pitch + 8.0, height: 34.0 }
  slab(pen, tile.edge, Box { ..face, center: at(0.0, 4.0) }, 9.0)
  slab(pen, tile.face, face, 9.0)
  draw_letters(pen, letters, marked, tile.ink, 26.0)
}

// The stomach between turns. `marked` are the letters of an offered stone that's highlighted.
pub fn draw_at_rest(pen: Pen, game: Game, marked: [u8], time: F64) {
  draw_window(pen, F64(game.stomach.weight()), time)
  draw_sockets(pen, game.room)
  for place, stone in game.stomach.stones {
    draw_held(pen, stone, stone_place(place, game.room), time)
  }

  draw_pile(pen, game.stomach.waiting, marked)
}

// A held stone bobs and tilts. That goes by its letter and not its place, so that it doesn't jump
// when it moves along.
fn sway(letter: u8, time: F64) -> F64 { (time * 1.4 + F64(letter)).sin() }

pub fn bobbing(home: Point, letter: u8, time: F64) -> Point {
  home.plus(at(0.0, 3.0 * sway(letter, time)))
}

pub fn draw_tilted(pen: Pen, stone: Stone, center: Point, time: F64, scale: F64) {
  tilt = 0.06 * sway(stone.letter, time)
  placed(pen, center, () => draw_stone(pen, stone), scale: scale, tilt: tilt)
}

pub fn draw_held(pen: Pen, stone: Stone, home: Point, time: F64, scale: F64 = 1.0) {
  draw_tilted(pen, stone, bobbing(home, stone.letter, time), time, scale)
}

pub fn draw_pile(pen: Pen, waiting: [Piece], marked: [u8]) {
  centers = pile(waiting)
  for place, piece in waiting {
    placed(pen, centers[place], () => draw_piece(pen, piece.letters, :heavy, marked))
  }
}

// A stone that can go is ringed while it's highlighted, or when coughing is the only move left.
pub fn draw_rings(pen: Pen, game: Game, highlighted: Move?, time: F64) {
  for place, letter in game.stomach.stone_letters() {
    if not game.coughable.has(letter) { continue }
    is_lit = highlighted == Move.cough(letter)
    if not is_lit and game.phase() != :coughing { continue }
    (color, width) = if is_lit {
      (lit_color, 9.0)
    } else {
      ("#ffe873", 7.0 + 2.0 * (time * 4.0).sin())
    }

    center = bobbing(stone_place(place, game.room), letter, time).plus(at(0.0, 2.0))
    placed(pen, center, () => line(pen, color, width, "M-48 0a48 48 0 1 0 96 0a48 48 0 1 0-96 0"))
  }
}
