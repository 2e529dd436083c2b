// The game that's being played, and everything that changes it.
import widgets/dialog
import ./attention { Attention }
import ./narration { Speech }
import ./rules/game { Move, Turn }
import ./progress
import ./rules/hints { Hint }
import ./rules/meals { Meal }
import ./rules/sitting { Outing, Sitting }
import ./scene/timeline
import ./sound

pub var sitting = progress.resumed()

var attention = Attention {}

// The hint that was asked for since the last move.
var hint: Hint? = none

// The move that the picture lights up.
pub live highlighted: Move? = if @attention.considered is some(move) {
  move
} else if @attention.tapped is some(move) {
  if @sitting.game.moves().has(move) { move } else { none }
} else if @hint is some(:play(move)) {
  move
} else {
  none
}

// A move counts at once, and is then acted out. Nothing in the game depends on the acting.
pub data Acting { turn: Turn, began: MonotonicTime }

pub var acting: Acting? = none

// No move is taken while this is true, so a double click can't land on whatever appears next.
pub var is_chewing = false

// The game as the player should see it, which is a move behind until the stones have struck.
pub live shown = if @is_chewing and @acting is some(acting) {
  acting.turn.before
} else {
  @sitting.game
}

live apology = narration.apology(@sitting.game, progress.losses(@sitting))

pub live speech: Speech = if @is_chewing and @sitting.moves.last() is some(move) {
  narration.chewing(move)
} else if @attention.forecast(@sitting.game) is some(forecast) {
  forecast
} else if @hint is some(hint) {
  narration.suggestion(hint)
} else if @apology is some(apology) {
  apology
} else if @sitting.last_turn() is some(turn) {
  narration.report(turn)
} else {
  narration.greeting(@sitting.game)
}

pub fn prefers_stillness() -> Bool { Window.matches_media("(prefers-reduced-motion: reduce)") }

pub fn consider(move: Move) {
  if not @is_chewing and @attention.considered != move { @attention.considered = move }
}

pub fn stop_considering(move: Move) {
  if @attention.considered == move { @attention.considered = none }
}

pub fn begin_tap() { @attention.begin_tap() }

// A first tap forecasts a move, and a second makes it.
pub fn tap(move: Move) {
  if not @is_chewing and @attention.tap(@sitting.game, move) { make_move(move) }
}

// A tapped button may keep the focus, so the move that's being considered is dropped too.
pub fn drop_selection() { @attention = Attention {} }

pub fn make_move(move: Move) {
  if @is_chewing { return }

  // If the move is refused, its forecast is left showing, and says why.
  @attention.considered = move
  turn = @sitting.play(move) else return
  clear_remarks()
  progress.save(@sitting)
  act_out(turn)
}

// Whatever was being said of a game goes when that game changes.
fn clear_remarks() {
  drop_selection()
  @hint = none
}

action act_out(turn: Turn) {
  restart if running

  @is_chewing = true
  @acting = if prefers_stillness() { none } else { Acting { turn, began: Clock.monotonic() } }
  if turn.move is :cough(_) {
    sound.cough(if @acting is none { 0.0 } else { timeline.spit })
  } else {
    sound.gulp(if @acting is none { 0.0 } else { timeline.bite })
  }

  await sleep(if @acting is none { 400ms } else { seconds(timeline.crack) })
  @is_chewing = false
  sound.grind(turn)
  await sleep(seconds(timeline.end - timeline.crack))
  @acting = none
}

fn seconds(count: F64) -> Duration { Duration.from_ms((count * 1000.0).to_int_clamped(0, 60_000)) }

fn stop_acting() {
  act_out.stop()
  @acting = none
  @is_chewing = false
  clear_remarks()
}

pub live can_hint = @sitting.outing is :meal(meal) and meal.stars(@shown) < 3

pub fn ask_for_hint() {
  drop_selection()
  @hint = @sitting.hint()
}

pub fn undo() {
  if not @sitting.can_undo() { return }
  stop_acting()
  @sitting.undo()
  progress.save(@sitting)
}

pub fn switch_to(take next: Sitting) {
  stop_acting()
  @sitting = next
}

pub fn new_graze() -> Outing { :graze(Random.below(1_000_000_000)) }

pub fn start_over() {
  leave_for(if @sitting.outing is :graze(_) { new_graze() } else { @sitting.outing })
}

pub fn go_on_from(meal: Meal) {
  leave_for(if meal.next() is some(next) { :meal(next) } else { new_graze() })
}

// Choosing what's already being played carries on with it.
pub fn choose(outing: Outing) {
  is_same = outing == @sitting.outing or (outing is :graze(_) and @sitting.outing is :graze(_))
  if not is_same or @sitting.game.phase() == :over { leave_for(outing) }
}

// A meal takes a minute to play again, but a graze can't be got back.
action leave_for(outing: Outing) {
  skip if running

  drop_selection()
  if @sitting.outing is :graze(_)
      and not @sitting.moves.is_empty()
      and @sitting.game.phase() != :over {
    is_sure = await dialog.confirm(
      "End this graze?",
      detail: "Its score so far still counts.",
      accept: "End it",
      decline: "Keep grazing",
    )
    if not is_sure { return }
  }

  switch_to(Sitting(outing))
  progress.save(@sitting)
}
