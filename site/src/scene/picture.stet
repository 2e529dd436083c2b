// Puts the whole picture together.
import ../rules/game { Game, Move }
import ../rules/stomach { Stone }
import ./acting
import ./backdrop { Sky }
import ./belly
import ./churning
import ./coughing
import ./dinosaur { Pose, mouth_offset }
import ./fit { Fit }
import ./geometry { arch, at, ease, progress }
import ./paint { Pen, lit_color, oval, placed }
import ./stones { draw_broad_ledge, draw_ledge, draw_stone }
import ./timeline { Showing, bite, crack }
import ./tree { draw_celebration, draw_leaf, draw_tree }

pub data Frame {
  fit: Fit,
  sky: Sky,
  game: read Game,
  // The turn that's playing out, if there is one.
  showing: Showing?,
  // The move that the pointer, the focus, a first tap or a hint is on.
  highlighted: Move?,
  // Seconds, which drive whatever moves by itself.
  time: F64,
}

pub fn draw(pen: Pen, frame: Frame) {
  (stage, time) = (frame.fit.stage, frame.time)
  var pose = acting.resting_pose(stage, frame.game, frame.highlighted, time)
  if frame.showing is some(showing) { pose = acting.pose_for_move(stage, pose, showing) }

  backdrop.draw(pen, frame.sky, stage, frame.fit.visible(), time)
  draw_tree(pen, stage, time)
  leaves(pen, frame)
  placed(pen, stage.body(), () => dinosaur.draw_body(pen, pose.mood, time))
  dinosaur.draw_neck(pen, pose, stage.body())
  placed(pen, stage.body(), () => match frame.showing {
    some(showing) if showing.turn.move is :cough(_) => coughing.draw_stomach(pen, showing, time)
    some(showing) => churning.draw(pen, showing, time)
    none => belly.draw_at_rest(pen, frame.game, frame.highlighted_stone(), time)
  })

  placed(pen, stage.ledge(), () => {
    if frame.game.renews_stones { draw_broad_ledge(pen) } else { draw_ledge(pen) }
  })

  if not frame.is_chewing() {
    offers(pen, frame)
    placed(pen, stage.body(), () => belly.draw_rings(pen, frame.game, frame.highlighted, time))
  }

  if frame.showing is some(showing) { mouthful(pen, frame, showing, pose) }
  dinosaur.draw_head(pen, pose, time)
  if frame.game.is_clean() {
    placed(
      pen,
      at(0.0, 0.0),
      () => draw_celebration(pen, frame.fit.visible(), time),
      opacity: frame.growth(),
    )
  }
}

fn Frame.highlighted_stone(self) -> List<u8> {
  if @highlighted is some(:swallow(letter)) { [letter] } else { [] }
}

fn Frame.is_chewing(self) -> Bool { @showing is some(showing) and showing.seconds < crack }

// New leaves and new offers grow from nothing once the stones have struck.
fn Frame.growth(self) -> F64 {
  ease(progress((@showing else return 1.0).seconds, crack, crack + 0.3))
}

fn leaves(pen: Pen, frame: Frame) {
  marked = frame.game.stomach.stone_letters() + frame.highlighted_stone()
  for place, leaf in frame.game.leaves {
    letters = leaf else continue
    is_eaten_place = frame.showing is some(showing)
      and showing.turn.before.leaves[place] != showing.turn.after.leaves[place]
    is_lit = frame.highlighted is some(:feed(word)) and word == letters
    center = frame.fit.stage.leaf(place, frame.game.leaves.size).center
    sway = 0.018 * (frame.time * 1.1 + F64(place) * 1.9).sin()
    scale = if is_eaten_place { frame.growth() } else { 1.0 }
    placed(pen, center, () => draw_leaf(pen, letters, marked, is_lit), scale: scale, tilt: sway)
  }
}

fn offers(pen: Pen, frame: Frame) {
  for place, letter in frame.game.offers {
    halo = if frame.highlighted == Move.swallow(letter) { lit_color } else { "#fff3a680" }
    hop = -7.0 * (frame.time * 3.0 - F64(place)).sin().abs()
    center = frame.fit.stage.offer(place, frame.game.offers.size).center
    placed(pen, center.plus(at(0.0, 32.0)), () => {
      oval(pen, "#00000030", at(0.0, 0.0), 40.0, 9.0)
      placed(pen, at(0.0, hop - 46.0), () => {
        oval(pen, halo, at(0.0, 2.0), 51.0, 51.0)
        draw_stone(pen, Stone { letter, grinds_left: frame.game.hardness })
      })
    }, scale: frame.growth())
  }
}

// The leaf or the stone on its way into the mouth, or out of it.
fn mouthful(pen: Pen, frame: Frame, showing: Showing, pose: Pose) {
  (before, now) = (showing.turn.before, showing.seconds)
  source = acting.source_of(frame.fit.stage, before, showing.turn.move)
  mouth = pose.head.plus(mouth_offset)
  gone = progress(now, bite - 0.06, bite + 0.1)
  match showing.turn.move {
    :feed(letters) => {
      marked = before.stomach.stone_letters()
      placed(
        pen,
        source.toward(mouth, gone),
        () => draw_leaf(pen, letters, marked, true),
        scale: 1.0 - gone,
      )
    }
    :swallow(letter) => {
      flight = progress(now, 0.0, bite)
      center = source.toward(mouth, flight).plus(at(-60.0, -70.0).times(arch(flight)))
      stone = Stone { letter, grinds_left: before.hardness }
      placed(
        pen,
        center,
        () => draw_stone(pen, stone),
        scale: (1.0 - 0.4 * flight) * (1.0 - gone),
        tilt: flight * 5.0,
      )
    }
    :cough(letter) => coughing.draw_flight(pen, frame.fit.stage, showing, letter)
  }
}
