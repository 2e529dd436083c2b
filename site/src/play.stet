// The game that's being played, and everything that changes it.
import ./rules/game { Move }
import ./rules/sitting { Sitting }

pub var sitting = Sitting(:meal(:snack))

// The move that the pointer or the focus is on.
pub var considered: Move? = none

pub fn consider(move: Move) { @considered = move }

pub fn stop_considering(move: Move) {
  if @considered == move { @considered = none }
}

pub fn make_move(move: Move) {
  if @sitting.play(move) is none { return }
  @considered = none
}

pub fn undo() {
  @sitting.undo()
  @considered = none
}

pub fn start_over() {
  @sitting = Sitting(@sitting.outing)
  @considered = none
}
