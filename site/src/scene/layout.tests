import ../rules/helpers { random_turns }
import ../rules/meals { start_graze }

test "a laptop gets the wide stage and a phone the tall one, each centered" {
  expect fit_to(1400.0, 680.0) == Fit { stage: :wide, scale: 1.0, corner: at(100.0, 0.0) }
  expect fit_to(300.0, 600.0) == Fit { stage: :tall, scale: 0.5, corner: at(0.0, 50.0) }
  expect fit_to(300.0, 600.0).visible().top() == -100.0
}

fn overlap(a: Box, b: Box) -> Bool {
  gap = a.center.minus(b.center)
  gap.x.abs() < (a.width + b.width) / 2.0 and gap.y.abs() < (a.height + b.height) / 2.0
}

test "leaves and offers are all on the stage, and none covers another" {
  (stage, count, offered) = (each(Stage.all), each(1..=6), each(1..=4))
  boxes = List.filled_by(count, place => stage.leaf(place, count))
    + List.filled_by(offered, place => stage.offer(place, offered))
  for box in boxes {
    expect 0.0 <= box.left() <= stage.width - box.width
    expect 0.0 <= box.top() <= stage.height - box.height
    expect boxes.count(other => overlap(box, other)) == 1
  }
}

type Width = Int where 320 <= it <= 2000
type Height = Int where 200 <= it <= 2000

test "on any canvas, the card's place is within the edges and clear of the bubble's" (
  width: Width,
  height: Height,
) {
  fit = fit_to(F64(width), F64(height))
  (card, bubble, visible) = (fit.card(), fit.bubble(true, 140).box, fit.visible())
  expect visible.left() < card.left() and card.right() < visible.right()
  expect visible.top() < card.top() and card.bottom() < visible.bottom()
  expect not overlap(card, bubble) and bubble.width > 0.0 and bubble.height > 0.0
}

test "on any canvas, the bubble's place is within the edges and clear of the held stones" (
  width: Width,
  height: Height,
  has_card: Bool,
  characters: u8,
) {
  fit = fit_to(F64(width), F64(height))
  (place, visible) = (fit.bubble(has_card, characters), fit.visible())
  (box, stone) = (place.box, fit.stage.held_stone(0, 3))
  expect visible.left() < box.left() < box.right() < visible.right()
  expect visible.top() < box.top() < box.bottom() < visible.bottom()
  expect if place.is_below_stones { stone.bottom() < box.top() } else { box.bottom() < stone.top() }
}

test "whatever waits fits in the belly, with no piece on another" (seed: u16) {
  for turn in random_turns(start_graze(seed), seed) {
    pieces = turn.after.stomach.waiting
    centers = pile(pieces)
    boxes = List.filled_by(pieces.size, place => {
      Box { center: centers[place], width: F64(pieces[place].letters.size) * pitch, height: 36.0 }
    })

    for box in boxes {
      expect box.center.x.abs() + box.width / 2.0 <= pile_width / 2.0
      expect boxes.count(other => overlap(box, other)) == 1
    }
  }
}
