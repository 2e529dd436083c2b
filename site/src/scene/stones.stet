// A lettered stone, whether it's in the belly or on offer.
import math { tau }
import ../rules/stomach { Stone }
import ./geometry { Point, at, direction, scatter }
import ./paint { Pen, disc, line, oval, placed, polygon, shape, write }

pub const stone_color = "#c3cde0"

// A stone shrinks and cracks as it wears, and has a dot for each grind that it has left.
pub fn draw_stone(pen: Pen, stone: Stone) {
  claim write(text: "{Char(stone.letter)}") called

  radius = 31.0 + 3.5 * F64(stone.grinds_left)
  placed(pen, at(1.0, 5.0), () => polygon(pen, "#6c7899", outline(stone.letter, radius)))
  polygon(pen, stone_color, outline(stone.letter, radius))
  oval(pen, "#ffffff70", at(-radius * 0.48, -radius * 0.5), 8.0, 4.0, tilt: -0.8)
  if stone.grinds_left == 1 {
    line(pen, "#6c7899", 2.0, "M22-24l-6 9l6 4l-4 7M-33 4l9 3l-2 7")
  }

  write(pen, "#232a45", "{Char(stone.letter)}", at(0.0, -6.0), 36.0)
  for dot in 0..stone.grinds_left {
    disc(pen, "#b3402e", at(F64(2 * dot + 1 - stone.grinds_left) * 6.5, 20.0), 4.5)
  }
}

// The flat rock on which stones are offered.
pub fn draw_ledge(pen: Pen) {
  oval(pen, "#1d3a2a30", at(4.0, 58.0), 232.0, 13.0)
  shape(pen, "#77717a", "M-226 20l-3 22l26 16l92 7l150 1l128-5l52-15l5-30z")
  shape(pen, "#aaa3a0", "M-226 20l38-18l104-8l140-1l116 7l53 16l-42 22l-128 8l-146-2l-104-7z")
  line(pen, "#5f5a66", 2.5, "M-91 45l6 9l-4 8M56 47l-5 8M150 41l7 8l-3 9")
}

// This one has room for a fourth stone, and its label.
pub fn draw_broad_ledge(pen: Pen) {
  oval(pen, "#1d3a2a30", at(2.0, 62.0), 298.0, 13.0)
  shape(pen, "#77717a", "M-288 20l-4 36l9 13l172 1l226 0l167-1l9-12l-2-39z")
  shape(pen, "#aaa3a0", "M-288 20l38-18l130-8l200-1l160 7l49 18l-34 22l-164 8l-208-2l-140-7z")
  line(pen, "#5f5a66", 2.5, "M-141 46l6 10l-4 9M6 48l-5 10M138 46l7 9l-3 10")
}

// Each letter's stone has a lumpy shape of its own.
fn outline(letter: u8, radius: F64) -> List<Point> {
  List.filled_by(11, corner => {
    bump = 0.93 + 0.14 * scatter(Int(letter) * 11 + corner)
    direction(tau * F64(corner) / 11.0 + F64(letter)).times(radius * bump)
  })
}
