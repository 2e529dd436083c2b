// Puts the whole picture together.
import ../rules/game { Game, Move }
import ../rules/stomach { Stone }
import ./backdrop { Sky }
import ./belly
import ./dinosaur { Pose }
import ./geometry { at }
import ./layout { Fit, Stage }
import ./paint { Pen, oval, placed, shape }
import ./stones { draw_stone }
import ./tree { draw_leaf, draw_tree }

pub data Frame {
  fit: Fit,
  sky: Sky,
  game: read Game,
  // The move that the pointer or the focus is on.
  considered: Move?,
  // Seconds, which drive whatever moves by itself.
  time: F64,
}

pub fn draw(pen: Pen, frame: Frame) {
  (stage, time) = (frame.fit.stage, frame.time)
  pose = Pose { head: stage.resting_head(), gaze: stage.crown().center }
  backdrop.draw(pen, frame.sky, stage, frame.fit.visible(), time)
  draw_tree(pen, stage, time)
  leaves(pen, frame)
  placed(pen, stage.body(), () => dinosaur.draw_body(pen, pose.mood, time))
  dinosaur.draw_neck(pen, pose, stage.body())
  dinosaur.draw_head(pen, pose, time)
  placed(
    pen,
    stage.body(),
    () => belly.draw_at_rest(pen, frame.game, considered_stone(frame), time),
  )
  placed(pen, stage.ledge(), () => ledge(pen))
  offers(pen, frame)
}

fn considered_stone(frame: Frame) -> List<u8> {
  if frame.considered is some(:swallow(letter)) { [letter] } else { [] }
}

fn leaves(pen: Pen, frame: Frame) {
  marked = frame.game.stomach.stone_letters() + considered_stone(frame)
  for place, leaf in frame.game.leaves {
    letters = leaf else continue
    is_lit = frame.considered is some(:feed(word)) and word == letters
    center = frame.fit.stage.leaf(place, frame.game.leaves.size).center
    sway = 0.018 * (frame.time * 1.1 + F64(place) * 1.9).sin()
    placed(pen, center, () => draw_leaf(pen, letters, marked, is_lit), tilt: sway)
  }
}

fn ledge(pen: Pen) {
  shape(pen, "#6f6a70", "M-222 22v22q10 22 70 24H160q56-4 62-26V20z")
  oval(pen, "#a39c9a", at(0.0, 22.0), 222.0, 28.0)
}

fn offers(pen: Pen, frame: Frame) {
  for place, letter in frame.game.offers {
    is_lit = frame.considered == Move.swallow(letter)
    hop = -7.0 * (frame.time * 3.0 - F64(place)).sin().abs()
    placed(pen, frame.fit.stage.offer(place, frame.game.offers.size).center, () => {
      oval(pen, "#00000030", at(0.0, 32.0), 40.0, 9.0)
      placed(pen, at(0.0, hop - 14.0), () => {
        oval(pen, if is_lit { "#fffbe0" } else { "#fff3a680" }, at(0.0, 2.0), 51.0, 51.0)
        draw_stone(pen, Stone { letter, grinds_left: frame.game.hardness })
      })
    })
  }
}
