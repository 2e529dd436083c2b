// The fixed places on the stage. The picture and the buttons that lie over it both use these.
import ../rules/grinding { Piece }
import ./geometry { Box, Point, at }

// The stage is the part of the picture that always shows. It has units of its own, and is scaled to
// fit the canvas, whose edges are filled with more scenery.
pub table Stage | width: F64 | height: F64 | horizon: F64 {
  wide          | 1200.0     | 680.0       | 500.0
  tall          | 600.0      | 1000.0      | 700.0
}

// The middle of the dinosaur's belly.
pub fn Stage.body(self) -> Point {
  if self == :wide { at(815.0, 415.0) } else { at(304.0, 625.0) }
}

pub fn Stage.resting_head(self) -> Point {
  if self == :wide { at(520.0, 150.0) } else { at(125.0, 335.0) }
}

// The foliage that the words grow in.
pub fn Stage.crown(self) -> Box {
  match self {
    :wide => Box { center: at(205.0, 255.0), width: 340.0, height: 420.0 }
    :tall => Box { center: at(300.0, 125.0), width: 580.0, height: 220.0 }
  }
}

// Leaves hang in one column on the wide stage, and in two on the tall one.
pub fn Stage.leaf(self, place: Int, count: Int) -> Box {
  (x, row, rows) = match self {
    :wide => (if place % 2 == 0 { -14.0 } else { 14.0 }, place, count)
    :tall if place == count - 1 and place % 2 == 0 => (0.0, place / 2, count.ceil_div(2))
    :tall => (if place % 2 == 0 { -146.0 } else { 146.0 }, place / 2, count.ceil_div(2))
  }

  spacing = if rows == 6 or self == :tall { 72.0 } else { 82.0 }
  Box {
    center: @crown().center.plus(at(x, spread(row, rows, spacing))),
    width: 286.0,
    height: 66.0,
  }
}

// The speech bubble's usual place. Its tail points left to the head.
pub fn Stage.bubble(self) -> Box {
  match self {
    :wide => Box { center: at(860.0, 118.0), width: 500.0, height: 170.0 }
    :tall => Box { center: at(392.0, 342.0), width: 392.0, height: 170.0 }
  }
}

// The result card's usual place, which covers the tree and leaves the stomach in view.
pub fn Stage.card(self) -> Box {
  match self {
    :wide => Box { center: at(215.0, 270.0), width: 370.0, height: 400.0 }
    :tall => Box { center: at(300.0, 132.0), width: 570.0, height: 260.0 }
  }
}

// The flat rock on which stones are offered.
pub fn Stage.ledge(self) -> Point {
  if self == :wide { at(300.0, 604.0) } else { at(300.0, 930.0) }
}

// An offered stone, with room under it for a label of two lines.
pub fn Stage.offer(self, place: Int, count: Int) -> Box {
  Box { center: @ledge().plus(at(spread(place, count, 140.0), -8.0)), width: 130.0, height: 154.0 }
}

// The offset of one of several things that are spaced evenly around a middle.
pub fn spread(place: Int, count: Int, spacing: F64) -> F64 {
  (F64(place) - F64(count - 1) / 2.0) * spacing
}

// The places in the belly are measured from its middle.
pub fn stone_place(place: Int, room: Int) -> Point { at(spread(place, room, 112.0), -78.0) }

pub fn Stage.held_stone(self, place: Int, room: Int) -> Box {
  Box { center: @body().plus(stone_place(place, room)), width: 104.0, height: 104.0 }
}

// The distance from one letter of a piece to the next.
pub const pitch = 26.0

const pile_width = 436.0
const piece_gap = 15.0

// Where the middle of each waiting piece lies. They fill the lower of two rows first.
pub fn pile(pieces: [Piece]) -> List<Point> {
  widths = pieces.map(piece => F64(piece.letters.size) * pitch + piece_gap)
  var lower = 0
  while lower < widths.size and widths[..lower + 1].sum() <= pile_width { lower += 1 }
  side_by_side(widths[..lower], 92.0) + side_by_side(widths[lower..], 50.0)
}

fn side_by_side(widths: [F64], y: F64) -> List<Point> {
  left = -widths.sum() / 2.0
  List.filled_by(widths.size, place => at(left + widths[..place].sum() + widths[place] / 2.0, y))
}
