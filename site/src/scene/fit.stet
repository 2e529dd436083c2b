// How the stage fits a canvas, and where the result card and the speech bubble then have room.
import ../rules/game { most_leaves }
import ./geometry { Box, Point, at, box_between }
import ./layout { Stage }

// A stage, and where it lies on a canvas, in CSS pixels.
pub data Fit { stage: Stage = :wide, scale: F64 = 1.0, corner: Point = at(0.0, 0.0) }

// Uses whichever stage comes out larger.
pub fn fit_to(width: F64, height: F64) -> Fit {
  wide_scale = min(width / Stage.wide.width, height / Stage.wide.height)
  tall_scale = min(width / Stage.tall.width, height / Stage.tall.height)
  (stage, scale) = if wide_scale >= tall_scale {
    (Stage.wide, wide_scale)
  } else {
    (Stage.tall, tall_scale)
  }

  corner = at(width - stage.width * scale, height - stage.height * scale).times(0.5)
  Fit { stage, scale, corner }
}

// All that the canvas shows, in the stage's units.
pub fn Fit.visible(self) -> Box {
  Box {
    center: at(@stage.width, @stage.height).times(0.5),
    width: @stage.width + 2.0 * @corner.x / @scale,
    height: @stage.height + 2.0 * @corner.y / @scale,
  }
}

// What's kept clear between the card, the bubble and the canvas's edges.
const margin_pixels = 5.0

fn Fit.margin(self) -> F64 { margin_pixels / @scale }

// Whether the card lies across the top. A narrow canvas has no room for it beside the bubble.
fn Fit.has_card_on_top(self) -> Bool { @stage == :tall or @visible().width * @scale < 460.0 }

// The card's text stops shrinking before the stage does. So on a small screen the card takes more
// than its share, away from the dinosaur as far as the canvas allows.
pub fn Fit.card(self) -> Box {
  (usual, visible, margin) = (@stage.card(), @visible(), @margin())
  least_pixels = if @has_card_on_top() { at(304.0, 116.0) } else { at(224.0, 184.0) }
  width = min(max(usual.width, least_pixels.x / @scale), visible.width - 2.0 * margin)
  height = min(max(usual.height, least_pixels.y / @scale), visible.height - 2.0 * margin)
  wanted = match @stage {
    :wide if @has_card_on_top() => at(visible.center.x - width / 2.0, visible.top())
    :wide => at(usual.right() - width, usual.center.y - height / 2.0)
    :tall => at(usual.center.x - width / 2.0, usual.bottom() - height)
  }

  corner = at(max(wanted.x, visible.left() + margin), max(wanted.y, visible.top() + margin))
  box_between(corner, corner.plus(at(width, height)))
}

// The bubble's box is wholly above the held stones or wholly below them, and a bubble that outgrows
// it grows away from them.
pub data BubblePlace { box: Box, is_below_stones: Bool = false }

// The bubble gives way to the card, when there is one.
pub fn Fit.bubble(self, has_card: Bool, characters: Int) -> BubblePlace {
  if not has_card { return BubblePlace { box: @bubble_alone(characters) } }
  if not @has_card_on_top() { return BubblePlace { box: @bubble_beside_card() } }
  if @bubble_under_card() is some(box) { return BubblePlace { box } }
  BubblePlace { box: @bubble_below_stones(), is_below_stones: true }
}

// It spreads over the head, if that's the only way to hold this many characters.
fn Fit.bubble_alone(self, characters: Int) -> Box {
  space = @space_from(@stage.bubble().left(), @ceiling())
  left = min(space.left, space.right - @width_for(characters, space.bottom - space.top))
  @bubble_in(Space { ..space, left })
}

fn Fit.bubble_beside_card(self) -> Box {
  @bubble_in(@space_from(max(@stage.bubble().left(), @card().right() + @margin()), @ceiling()))
}

// About how many characters there are in the longest speech that shows with the card.
const longest_speech = 140

// Returns none if the longest speech wouldn't fit between the card and the stones. It goes by that
// one so that the bubble doesn't jump from one side of the stones to the other as the speech
// changes.
fn Fit.bubble_under_card(self) -> Box? {
  space = @space_from(@stage.bubble().left(), @card().bottom() + @margin())
  if space.right - space.left < @width_for(longest_speech, space.bottom - space.top) { return none }
  @bubble_in(space)
}

fn Fit.bubble_below_stones(self) -> Box {
  card = @card()
  top = max(@stage.held_stone(0, 1).bottom(), card.bottom()) + @margin()
  box_between(at(card.left(), top), at(card.right(), @visible().bottom() - @margin()))
}

// The edges of the room that a bubble has above the held stones.
data Space { left: F64, top: F64, right: F64, bottom: F64 }

// A bubble that's narrower than this breaks its text into too many lines, so it spreads to the
// right, into the scenery, if there's any.
const comfortable_pixels = 280.0

fn Fit.space_from(self, left: F64, top: F64) -> Space {
  comfortable = min(left + comfortable_pixels / @scale, @visible().right() - @margin())
  right = max(@stage.bubble().right(), comfortable)
  Space { left, top, right, bottom: @stage.held_stone(0, 1).top() - @margin() }
}

// How far a leaf's letters reach below its middle.
const letter_depth = 18.0

// A bubble shouldn't grow off the canvas, or over the letters of leaves that hang above it.
fn Fit.ceiling(self) -> F64 {
  match @stage {
    :wide => @visible().top() + @margin()
    :tall => @stage.leaf(most_leaves - 1, most_leaves).center.y + letter_depth
  }
}

// The box starts no higher than usual, since only a long speech needs the room above that.
fn Fit.bubble_in(self, space: Space) -> Box {
  left = max(space.left, @visible().left() + @margin())
  box_between(at(left, max(@stage.bubble().top(), space.top)), at(space.right, space.bottom))
}

// How wide a bubble of this height has to be for so many characters of its smallest text, in a
// broad typeface. One line is left spare for those that end early.
fn Fit.width_for(self, characters: Int, height: F64) -> F64 {
  (character_pixels, line_pixels, padding_pixels) = (7.0, 14.2, at(20.0, 12.0))
  lines = ((height * @scale - padding_pixels.y) / line_pixels).floor() - 1.0
  (F64(characters) * character_pixels / max(lines, 1.0) + padding_pixels.x) / @scale
}
