import ./layout { overlap }

test "a laptop gets the wide stage and a phone the tall one, each centered" {
  expect fit_to(1400.0, 680.0) == Fit { stage: :wide, scale: 1.0, corner: at(100.0, 0.0) }
  expect fit_to(300.0, 600.0) == Fit { stage: :tall, scale: 0.5, corner: at(0.0, 50.0) }
  expect fit_to(300.0, 600.0).visible().top() == -100.0
}

type Width = Int where 320 <= it <= 2000
type Height = Int where 200 <= it <= 2000

test "on any canvas, the card's place is within the edges and clear of the bubble's" (
  width: Width,
  height: Height,
) {
  fit = fit_to(F64(width), F64(height))
  (card, bubble, visible) = (fit.card(), fit.bubble(true, 140).box, fit.visible())
  expect visible.left() < card.left() and card.right() < visible.right()
  expect visible.top() < card.top() and card.bottom() < visible.bottom()
  expect not overlap(card, bubble) and bubble.width > 0.0 and bubble.height > 0.0
}

test "on any canvas, the bubble's place is within the edges and clear of the held stones" (
  width: Width,
  height: Height,
  has_card: Bool,
  characters: u8,
) {
  fit = fit_to(F64(width), F64(height))
  (place, visible) = (fit.bubble(has_card, characters), fit.visible())
  (box, stone) = (place.box, fit.stage.held_stone(0, 3))
  expect visible.left() < box.left() < box.right() < visible.right()
  expect visible.top() < box.top() < box.bottom() < visible.bottom()
  expect if place.is_below_stones { stone.bottom() < box.top() } else { box.bottom() < stone.top() }
}
