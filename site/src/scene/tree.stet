// The tree, and the leaves that carry its words.
import ./geometry { Box, Point, at, direction, scatter }
import ./layout { Stage, pitch, spread }
import ./letters { draw_letters }
import ./paint { Pen, disc, line, lit_color, oval, placed, shape, write }

const bark = "#7a4f36"

pub fn draw_tree(pen: Pen, stage: Stage, time: F64) {
  match stage {
    :wide => {
      oval(pen, "#1d3a2a30", at(130.0, 566.0), 110.0, 11.0)
      shape(
        pen,
        bark,
        "M56 568Q104 540 104 490Q104 440 80 400H190Q156 450 158 496Q160 544 204 568z",
      )
      line(pen, bark, 18.0, "M140 520Q210 500 260 420")
    }
    :tall => shape(
      pen,
      bark,
      "M520 770Q566 740 568 640Q574 420 530 200H600Q628 420 624 640Q626 740 668 770z",
    )
  }

  crown = stage.crown()
  boughs(pen, "#1b573e", crown, 0.0, time)
  boughs(pen, "#256c4a", crown, 14.0, time)
  for index in 0..70 {
    sprig = in_crown(crown, F64(index) * 2.4, (F64(index) / 70.0).sqrt() * 1.14)
    tilt = scatter(index) * 6.0 + 0.12 * (time + F64(index)).sin()
    if index % 9 == 4 {
      placed(pen, sprig, () => blossom(pen), tilt: tilt)
    } else {
      oval(pen, "#308056", sprig, 15.0, 6.0, tilt: tilt)
    }
  }
}

// `inset` leaves the layer below showing at the bottom, as shade.
fn boughs(pen: Pen, color: Str, crown: Box, inset: F64, time: F64) {
  lift = at(-0.3, -0.7).times(inset)
  oval(pen, color, crown.center.plus(lift), crown.width / 2.0, crown.height / 2.0)
  for index in 0..17 {
    radius = 56.0 + 22.0 * scatter(index) + 1.5 * (time + F64(index)).sin() - inset
    disc(pen, color, in_crown(crown, F64(index) * 0.37, 0.86).plus(lift), radius)
  }
}

// `reach` is 1 at the crown's edge, which is a little squarer than an oval so that it holds its
// leaves.
fn in_crown(crown: Box, angle: F64, reach: F64) -> Point {
  bulge = 1.0 + 0.1 * (2.0 * angle).sin().abs()
  crown.center.plus(
    at(angle.cos() * crown.width, angle.sin() * crown.height).times(reach * bulge / 2.0)
  )
}

fn blossom(pen: Pen) {
  for petal in 0..5 {
    disc(pen, "#f5b5c4", direction(F64(petal) * 1.257).times(6.0), 4.5)
  }

  disc(pen, "#ffe873", at(0.0, 0.0), 3.5)
}

// `marked` are the letters that would be crushed.
pub fn draw_leaf(pen: Pen, letters: [u8], marked: [u8], is_lit: Bool) {
  claim every place, letter in letters {
    write(text: "{Char(letter)}", center: at(spread(place, letters.size, pitch), 0.0)) called
  }

  half = F64(letters.size) * pitch / 2.0 + 27.0
  tip = half - 22.0
  outline = "M{-half} 4C{-tip} 44 {tip - 30.0} 40 {half} -4C{tip} -44 {30.0 - tip} -40 {-half} 4z"
  placed(pen, at(2.0, 5.0), () => shape(pen, "#123d2c", outline))
  line(pen, "#8fc75a", 5.0, "M{-half} 4q-8 2-12 10")
  if is_lit { line(pen, lit_color, 7.0, outline) }
  shape(pen, if is_lit { "#e4f7a1" } else { "#bfe676" }, outline)
  draw_letters(pen, letters, marked, "#17351f", 29.0)
}

// Blossom falls on a game that's been finished cleanly.
pub fn draw_celebration(pen: Pen, visible: Box, time: F64) {
  for index in 0..36 {
    fall = time * (0.07 + 0.06 * scatter(index)) + scatter(index + 50)
    x = visible.left() + visible.width * scatter(index + 90) + 26.0 * (time + F64(index)).sin()
    y = visible.top() - 20.0 + (visible.height + 40.0) * (fall - fall.floor())
    placed(
      pen,
      at(x, y),
      () => blossom(pen),
      scale: 0.7 + 0.7 * scatter(index),
      tilt: time + F64(index),
    )
  }
}
