// Which move the player is asking about, by pointing at it or by tapping it.
import ./narration { Speech, tap_forecast }
import ./rules/game { Game, Move }

pub data Attention {
  // The move that the pointer or the focus is on.
  considered: Move? = none,
  // The move that a finger last tapped. If it's allowed, it's selected.
  tapped: Move? = none,
}

// The tapped move, unless the pointer or the focus has turned the dinosaur to another.
fn Attention.tap_showing(self) -> Move? {
  if @considered is none or @considered == @tapped { @tapped } else { none }
}

pub fn Attention.forecast(self, game: Game) -> Speech? {
  if @tap_showing() is some(move) { return tap_forecast(game, move) }
  narration.forecast(game, try @considered)
}

// A tap gives its button the focus, which would bring a hidden selection back just in time to be
// made. So what counts is what was showing when the finger came down.
pub fn Attention.begin_tap(edit self) { @tapped = @tap_showing() }

// Returns whether this is a second tap, which makes the move.
pub fn Attention.tap(edit self, game: Game, move: Move) -> Bool {
  // A finger makes no move but the one whose forecast was showing.
  claim if result { (old self).forecast(game) == tap_forecast(game, move) }

  // It makes any allowed move that it has selected, unless another is being pointed at.
  claim result
    == (game.allows(move) and old @tapped == move and (old @considered else move) == move)

  // A tap shows its own move's forecast, whatever was showing before.
  claim @forecast(game) == tap_forecast(game, move) and @tapped == move

  is_second = @tap_showing() == move and game.moves().has(move)
  @considered = none
  @tapped = move
  is_second
}
