// A stone that's being coughed up: out of the stomach, up the neck and through the air.
import ./belly { draw_held, draw_pile, draw_sockets, draw_window, gullet }
import ./dinosaur { Pose, mouth_offset }
import ./geometry { arch, at, ease, progress }
import ./layout { Stage, stone_place }
import ./paint { Pen, placed }
import ./stones { draw_stone }
import ./timeline { Showing, crack, heave, landing, spit }

// How far the head draws back before the stone comes out.
const recoil = at(40.0, -14.0)

// The other stones have closed the gap by the time that they can be picked.
pub fn draw_stomach(pen: Pen, showing: Showing, time: F64) {
  (before, now) = (showing.turn.before, showing.seconds)
  draw_window(pen, F64(before.stomach.weight()), time)
  draw_sockets(pen, before.room)
  for place, stone in before.stomach.stones {
    home = stone_place(place, before.room)
    if showing.turn.after.stomach.stones.find(stone) is some(new_place) {
      share = ease(progress(now, spit, crack))
      draw_held(pen, stone, home.toward(stone_place(new_place, before.room), share), time)
    } else {
      share = ease(progress(now, 0.0, heave))
      draw_held(pen, stone, home.toward(gullet, share), time, scale: 1.0 - share * share)
    }
  }

  draw_pile(pen, before.stomach.waiting, [])
}

pub fn pose(stage: Stage, rest: Pose, now: F64) -> Pose {
  drawn_back = ease(progress(now, 0.0, spit)) - ease(progress(now, spit, crack))
  Pose {
    head: rest.head.plus(recoil.times(drawn_back)),
    gaze: if now < spit { stage.body() } else { stage.ledge() },
    mood: if now < spit { :queasy } else { :calm },
    jaw: arch(progress(now, spit - 0.2, crack)),
    gulp: if heave < now < spit { 1.0 - progress(now, heave, spit) } else { none },
  }
}

pub fn draw_flight(pen: Pen, stage: Stage, showing: Showing, letter: u8) {
  stone = showing.turn.before.stomach.stones.first_where(held => held.letter == letter)
    else panic("a stone that wasn't held was coughed up")
  flight = progress(showing.seconds, spit, landing)
  if flight <= 0.0 { return }
  mouth = stage.resting_head().plus(recoil).plus(mouth_offset)
  ground = at(max(mouth.x - 260.0, -30.0), stage.horizon + 40.0)
  lift = (mouth.x - ground.x) / 5.0
  center = at(
    mouth.x + (ground.x - mouth.x) * flight.sqrt(),
    mouth.y + (ground.y - mouth.y) * flight * flight - lift * arch(flight),
  )

  placed(
    pen,
    center,
    () => draw_stone(pen, stone),
    scale: 0.5 + 0.5 * progress(flight, 0.0, 0.2),
    tilt: -5.0 * flight,
    opacity: 1.0 - progress(flight, 0.8, 1.0),
  )
}
