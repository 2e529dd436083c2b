// Where things go. The picture and the buttons that lie over it both take their places from here.
import ../rules/grinding { Piece }
import ./geometry { Box, Point, at, box_between }

// The stage is the part of the picture that always shows. It has units of its own, and is scaled to
// fit the canvas, whose edges are filled with more scenery.
pub table Stage | width: F64 | height: F64 | horizon: F64 {
  wide          | 1200.0     | 680.0       | 500.0
  tall          | 600.0      | 1000.0      | 700.0
}

// The middle of the dinosaur's belly.
pub fn Stage.body(self) -> Point {
  if self == :wide { at(815.0, 415.0) } else { at(304.0, 625.0) }
}

pub fn Stage.resting_head(self) -> Point {
  if self == :wide { at(520.0, 150.0) } else { at(125.0, 335.0) }
}

// The foliage that the words grow in.
pub fn Stage.crown(self) -> Box {
  match self {
    :wide => Box { center: at(205.0, 255.0), width: 340.0, height: 420.0 }
    :tall => Box { center: at(300.0, 125.0), width: 580.0, height: 220.0 }
  }
}

// Leaves hang in one column on the wide stage, and in two on the tall one.
pub fn Stage.leaf(self, place: Int, count: Int) -> Box {
  (x, row, rows) = match self {
    :wide => (if place % 2 == 0 { -14.0 } else { 14.0 }, place, count)
    :tall if place == count - 1 and place % 2 == 0 => (0.0, place / 2, count.ceil_div(2))
    :tall => (if place % 2 == 0 { -146.0 } else { 146.0 }, place / 2, count.ceil_div(2))
  }

  spacing = if rows == 6 or self == :tall { 72.0 } else { 82.0 }
  Box {
    center: @crown().center.plus(at(x, spread(row, rows, spacing))),
    width: 286.0,
    height: 66.0,
  }
}

// The speech bubble, whose tail points left to the head.
fn Stage.bubble(self) -> Box {
  match self {
    :wide => Box { center: at(860.0, 118.0), width: 500.0, height: 170.0 }
    :tall => Box { center: at(392.0, 342.0), width: 392.0, height: 170.0 }
  }
}

// The card that sums up a game covers the tree, and leaves the stomach in view.
fn Stage.card(self) -> Box {
  match self {
    :wide => Box { center: at(215.0, 270.0), width: 370.0, height: 400.0 }
    :tall => Box { center: at(300.0, 132.0), width: 570.0, height: 260.0 }
  }
}

// The flat rock on which stones are offered.
pub fn Stage.ledge(self) -> Point {
  if self == :wide { at(300.0, 604.0) } else { at(300.0, 930.0) }
}

// An offered stone, with room under it for a label of two lines.
pub fn Stage.offer(self, place: Int, count: Int) -> Box {
  Box { center: @ledge().plus(at(spread(place, count, 140.0), -8.0)), width: 130.0, height: 154.0 }
}

// The offset of one of several things that are spaced evenly around a middle.
pub fn spread(place: Int, count: Int, spacing: F64) -> F64 {
  (F64(place) - F64(count - 1) / 2.0) * spacing
}

// The places in the belly are measured from its middle.
pub fn stone_place(place: Int, room: Int) -> Point { at(spread(place, room, 112.0), -78.0) }

pub fn Stage.held_stone(self, place: Int, room: Int) -> Box {
  Box { center: @body().plus(stone_place(place, room)), width: 104.0, height: 104.0 }
}

// The distance from one letter of a piece to the next.
pub const pitch = 26.0

const pile_width = 436.0
const piece_gap = 15.0

// Where the middle of each waiting piece lies. They fill the lower of two rows first.
pub fn pile(pieces: [Piece]) -> List<Point> {
  widths = pieces.map(piece => F64(piece.letters.size) * pitch + piece_gap)
  var lower = 0
  while lower < widths.size and widths[..lower + 1].sum() <= pile_width { lower += 1 }
  side_by_side(widths[..lower], 92.0) + side_by_side(widths[lower..], 50.0)
}

fn side_by_side(widths: [F64], y: F64) -> List<Point> {
  left = -widths.sum() / 2.0
  List.filled_by(widths.size, place => at(left + widths[..place].sum() + widths[place] / 2.0, y))
}

// A stage, and where it lies on a canvas, in CSS pixels.
pub data Fit { stage: Stage = :wide, scale: F64 = 1.0, corner: Point = at(0.0, 0.0) }

// Uses whichever stage comes out larger.
pub fn fit_to(width: F64, height: F64) -> Fit {
  wide_scale = min(width / Stage.wide.width, height / Stage.wide.height)
  tall_scale = min(width / Stage.tall.width, height / Stage.tall.height)
  (stage, scale) = if wide_scale >= tall_scale {
    (Stage.wide, wide_scale)
  } else {
    (Stage.tall, tall_scale)
  }

  corner = at(width - stage.width * scale, height - stage.height * scale).times(0.5)
  Fit { stage, scale, corner }
}

// All that the canvas shows, in the stage's units.
pub fn Fit.visible(self) -> Box {
  Box {
    center: at(@stage.width, @stage.height).times(0.5),
    width: @stage.width + 2.0 * @corner.x / @scale,
    height: @stage.height + 2.0 * @corner.y / @scale,
  }
}

// What's kept clear between the card, the bubble and the canvas's edges.
const margin_pixels = 5.0

// Whether the card lies across the top. A narrow canvas has no room for it beside the bubble.
fn Fit.has_card_on_top(self) -> Bool { @stage == :tall or @visible().width * @scale < 460.0 }

// The card's text stops shrinking before the stage does. So on a small screen the card takes more
// than its share, away from the dinosaur as far as the canvas allows.
pub fn Fit.card(self) -> Box {
  (usual, visible, margin) = (@stage.card(), @visible(), margin_pixels / @scale)
  least_pixels = if @has_card_on_top() { at(304.0, 116.0) } else { at(224.0, 184.0) }
  width = min(max(usual.width, least_pixels.x / @scale), visible.width - 2.0 * margin)
  height = min(max(usual.height, least_pixels.y / @scale), visible.height - 2.0 * margin)
  wanted = match @stage {
    :wide if @has_card_on_top() => at(visible.center.x - width / 2.0, visible.top())
    :wide => at(usual.right() - width, usual.center.y - height / 2.0)
    :tall => at(usual.center.x - width / 2.0, usual.bottom() - height)
  }

  corner = at(max(wanted.x, visible.left() + margin), max(wanted.y, visible.top() + margin))
  box_between(corner, corner.plus(at(width, height)))
}

// The bubble's box is wholly above the held stones or wholly below them, and a bubble that outgrows
// it grows away from them.
pub data BubblePlace { box: Box, is_below_stones: Bool = false }

// About how many characters there are in the longest speech that shows with the card.
const longest_speech = 140

// The bubble gives way to the card, when there is one. If it's narrow it spreads into the scenery,
// and over the head too if that's the only way to hold this many characters.
pub fn Fit.bubble(self, has_card: Bool, characters: Int) -> BubblePlace {
  (usual, card, visible, margin) = (@stage.bubble(), @card(), @visible(), margin_pixels / @scale)
  stone = @stage.held_stone(0, 1)
  is_under_card = has_card and @has_card_on_top()
  left = if has_card and not is_under_card {
    max(usual.left(), card.right() + margin)
  } else {
    usual.left()
  }

  right = max(usual.right(), min(left + 280.0 / @scale, visible.right() - margin))
  bottom = stone.top() - margin

  // It shouldn't grow into the card, over the letters of the lowest leaves, or off the canvas.
  ceiling = match @stage {
    _ if is_under_card => card.bottom() + margin
    :tall => @stage.leaf(5, 6).center.y + 18.0
    :wide => visible.top() + margin
  }

  // It doesn't jump from one side of the stones to the other as the speech changes.
  if is_under_card and right - left < @width_for(longest_speech, bottom - ceiling) {
    corner = at(card.left(), max(stone.bottom(), card.bottom()) + margin)
    box = box_between(corner, at(card.right(), visible.bottom() - margin))
    return BubblePlace { box, is_below_stones: true }
  }

  wanted_left = if has_card { left } else { right - @width_for(characters, bottom - ceiling) }
  corner = at(max(min(left, wanted_left), visible.left() + margin), max(usual.top(), ceiling))
  BubblePlace { box: box_between(corner, at(right, bottom)) }
}

// How wide a bubble of this height has to be for so many characters of its smallest text, in a
// broad typeface. One line is left spare for those that end early.
fn Fit.width_for(self, characters: Int, height: F64) -> F64 {
  (character_pixels, line_pixels, padding_pixels) = (7.0, 14.2, at(20.0, 12.0))
  lines = ((height * @scale - padding_pixels.y) / line_pixels).floor() - 1.0
  (F64(characters) * character_pixels / max(lines, 1.0) + padding_pixels.x) / @scale
}
