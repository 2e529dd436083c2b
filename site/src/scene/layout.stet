// Where things go. The picture and the buttons that lie over it both take their places from here.
import ./geometry { Box, Point, at }

// The stage is the part of the picture that always shows. It has units of its own, and is scaled to
// fit the canvas, whose edges are filled with more scenery.
pub table Stage | width: F64 | height: F64 | horizon: F64 {
  wide          | 1200.0     | 680.0       | 500.0
  tall          | 600.0      | 1000.0      | 700.0
}

// The middle of the dinosaur's belly.
pub fn Stage.body(self) -> Point {
  if self == :wide { at(815.0, 415.0) } else { at(304.0, 625.0) }
}

pub fn Stage.resting_head(self) -> Point {
  if self == :wide { at(520.0, 150.0) } else { at(125.0, 335.0) }
}

// The foliage that the words grow in.
pub fn Stage.crown(self) -> Box {
  match self {
    :wide => Box { center: at(205.0, 255.0), width: 340.0, height: 420.0 }
    :tall => Box { center: at(300.0, 125.0), width: 580.0, height: 220.0 }
  }
}

// A stage, and where it lies on a canvas, in CSS pixels.
pub data Fit { stage: Stage = :wide, scale: F64 = 1.0, corner: Point = at(0.0, 0.0) }

// Uses whichever stage comes out larger.
pub fn fit_to(width: F64, height: F64) -> Fit {
  wide_scale = min(width / Stage.wide.width, height / Stage.wide.height)
  tall_scale = min(width / Stage.tall.width, height / Stage.tall.height)
  (stage, scale) = if wide_scale >= tall_scale {
    (Stage.wide, wide_scale)
  } else {
    (Stage.tall, tall_scale)
  }

  corner = at(width - stage.width * scale, height - stage.height * scale).times(0.5)
  Fit { stage, scale, corner }
}

// All that the canvas shows, in the stage's units.
pub fn Fit.visible(self) -> Box {
  Box {
    center: at(@stage.width, @stage.height).times(0.5),
    width: @stage.width + 2.0 * @corner.x / @scale,
    height: @stage.height + 2.0 * @corner.y / @scale,
  }
}
