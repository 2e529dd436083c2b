import ../rules/helpers { random_turns }
import ../rules/meals { start_graze }

pub fn overlap(a: Box, b: Box) -> Bool {
  gap = a.center.minus(b.center)
  gap.x.abs() < (a.width + b.width) / 2.0 and gap.y.abs() < (a.height + b.height) / 2.0
}

test "leaves and offers are all on the stage, and none covers another" {
  (stage, count, offered) = (each(Stage.all), each(1..=6), each(1..=4))
  boxes = List.filled_by(count, place => stage.leaf(place, count))
    + List.filled_by(offered, place => stage.offer(place, offered))
  for box in boxes {
    expect 0.0 <= box.left() <= stage.width - box.width
    expect 0.0 <= box.top() <= stage.height - box.height
    expect boxes.count(other => overlap(box, other)) == 1
  }
}

test "whatever waits fits in the belly, with no piece on another" (seed: u16) {
  for turn in random_turns(start_graze(seed), seed) {
    pieces = turn.after.stomach.waiting
    centers = pile(pieces)
    boxes = List.filled_by(pieces.size, place => {
      Box { center: centers[place], width: F64(pieces[place].letters.size) * pitch, height: 36.0 }
    })

    for box in boxes {
      expect box.center.x.abs() + box.width / 2.0 <= pile_width / 2.0
      expect boxes.count(other => overlap(box, other)) == 1
    }
  }
}
