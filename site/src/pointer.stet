// Playing with a mouse or a finger.
import ./play
import ./rules/game { Move }

// Whether the latest press was a finger's. Some phones say that every click is a mouse's.
var is_finger = false

pub fn press(event: PointerEvent) {
  @is_finger = event.touch
  if event.touch { play.begin_tap() }
}

pub fn click(event: PointerEvent, move: Move) {
  // Enter and Space click a button too, but with no count.
  if @is_finger and event.click_count > 0 { play.tap(move) } else { play.make_move(move) }
}
