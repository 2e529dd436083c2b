// The tree, and the leaves that carry its words.
import ./geometry { Box, at, scatter }
import ./layout { Stage, pitch, spread }
import ./paint { Pen, disc, line, placed, shape, slab, write }
import ./stones { stone_color }

pub fn draw_tree(pen: Pen, stage: Stage, time: F64) {
  crown = stage.crown()
  match stage {
    :wide => {
      shape(
        pen,
        "#7a4f36",
        "M18 600Q58 560 60 470Q62 380 110 300H190Q112 400 112 480Q110 560 140 600z",
      )
      line(pen, "#7a4f36", 22.0, "M92 520Q150 490 230 420")
    }
    :tall => shape(pen, "#7a4f36", "M560 760Q590 500 540 200H610Q640 500 640 760z")
  }

  foliage(pen, "#1c5a40", Box { ..crown, width: crown.width + 10.0 }, 62.0, time)
  foliage(
    pen,
    "#26704c",
    Box { ..crown, center: crown.center.plus(at(-6.0, -12.0)) },
    44.0,
    time + 2.0,
  )
}

fn foliage(pen: Pen, color: Str, crown: Box, size: F64, time: F64) {
  slab(pen, color, Box { ..crown, width: crown.width - 30.0, height: crown.height - 30.0 }, 80.0)
  for index in 0..22 {
    angle = F64(index) * 0.2856
    edge = at(
      squarish(angle.cos()) * (crown.width / 2.0 - 24.0),
      squarish(angle.sin()) * (crown.height / 2.0 - 24.0),
    )
    radius = size * (0.85 + 0.3 * scatter(index)) + 1.5 * (time + F64(index)).sin()
    disc(pen, color, crown.center.plus(edge), radius)
  }
}

// Pushes a circle's points out toward the corners of a square.
fn squarish(value: F64) -> F64 { value * (1.35 - 0.35 * value * value) }

// The letters that `stones` would crush are drawn as stones, which shows where the word will break.
pub fn draw_leaf(pen: Pen, letters: [u8], stones: [u8], is_lit: Bool) {
  half = F64(letters.size) * pitch / 2.0 + 27.0
  tip = half - 22.0
  outline = "M{-half} 4C{-tip} 44 {tip - 30.0} 40 {half} -4C{tip} -44 {30.0 - tip} -40 {-half} 4z"
  placed(pen, at(2.0, 5.0), () => shape(pen, "#123d2c", outline))
  line(pen, "#8fc75a", 5.0, "M{-half} 4q-8 2-12 10")
  if is_lit { line(pen, "#fffbe0", 7.0, outline) }
  shape(pen, if is_lit { "#e4f7a1" } else { "#bfe676" }, outline)
  for place, letter in letters {
    center = at(spread(place, letters.size, pitch), 0.0)
    if stones.has(letter) {
      draw_marked(pen, letter, center.x)
    } else {
      write(pen, "#17351f", "{Char(letter)}", center, 29.0, widest: pitch - 2.0)
    }
  }
}

// A letter that a stone is about to crush.
pub fn draw_marked(pen: Pen, letter: u8, x: F64) {
  slab(pen, "#4b5678", Box { center: at(x, 0.0), width: pitch - 2.0, height: 32.0 }, 9.0)
  write(pen, stone_color, "{Char(letter)}", at(x, 0.0), 21.0, widest: pitch - 6.0)
}
