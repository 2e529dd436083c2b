import icons { Icon }
import widgets/dialog
import ./help { Help }
import ./keys
import ./menu { Menu }
import ./play
import ./playfield { Playfield }
import ./pointer
import ./progress
import ./rules/stomach { full_weight }
import ./rules/words { spell }
import ./sound

view Page() {
  var is_choosing_meal = false
  var is_reading_help = false

  <main class="game" on.keydown={keys.press(event)} on.pointerdown={pointer.press(event)}>
    <header class="bar">
      <h1>"The Stomach Stones"</h1>
      <button
        id="meals"
        aria-haspopup="dialog"
        title="Choose a meal"
        on.click={
          play.drop_selection()
          @is_choosing_meal = true
        }
      >
        <span class="name">{play.sitting.outing.title()}</span><Icon name={icons.chevron_down}/>
      </button>
      <button
        class="ghost end"
        on.click={
          play.drop_selection()
          @is_reading_help = true
        }
      >
        <Icon name={icons.book_open}/><span>"How to play"</span>
      </button>
      <button
        class="ghost icon"
        aria-label="Sound"
        aria-pressed={sound.is_on}
        on.click={sound.toggle()}
      >
        <Icon name={if sound.is_on { icons.volume_2 } else { icons.volume_x }}/>
      </button>
    </header>
    <Playfield/>
    <footer class="bar">
      <Tally/>
      <button disabled={not play.can_hint} on.click={play.ask_for_hint()}>
        <Icon name={icons.lightbulb}/><span>"Hint"</span>
      </button>
      <button disabled={not play.sitting.can_undo()} on.click={play.undo()}>
        <Icon name={icons.undo_2}/><span>"Undo"</span>
      </button>
      <button disabled={play.sitting.moves.is_empty()} on.click={play.start_over()}>
        <Icon name={icons.rotate_ccw}/><span>"Start over"</span>
      </button>
    </footer>
    if @is_choosing_meal { <Menu on.close={@is_choosing_meal = false}/> }
    if @is_reading_help { <Help on.close={@is_reading_help = false}/> }
    <dialog.ConfirmDialog/>
  </main>
}

view Tally() {
  live stomach = play.shown.stomach
  live goal = match play.sitting.outing {
    :meal(meal) => " / {meal.best}"
    :graze(_) => " best {progress.records.best_graze}"
  }

  <dl class="tally">
    <div>
      <dt>"Nourishment"</dt>
      <dd>
        <span id="nourishment">"{@stomach.nourishment()}"</span> <small id="goal">{@goal}</small>
      </dd>
    </div>
    <div class.danger={@stomach.is_full()}>
      <dt>"Waiting"</dt>
      <dd id="weight">"{@stomach.weight()}" <small>" / {full_weight}"</small></dd>
    </div>
    if play.shown.coughs is some(coughs) {
      <div class="coughs"><dt>"Coughs"</dt><dd id="coughs">"{coughs}"</dd></div>
    }
  </dl>
  <ul class="digested" aria-label="Digested words, newest first">
    for piece in @stomach.digested.reversed() key piece.start { <li>{spell(piece.letters)}</li> }
  </ul>

  // The canvas shows these to anyone who can see it.
  <ul class="sr-only" aria-label="In the stomach">
    for stone in @stomach.stones key stone.letter {
      <li class="stone">
        "{Char(stone.letter)} stone, {stone.grinds_left.with_noun("grind", "grinds")} left"
      </li>
    }
    for piece in @stomach.waiting key piece.start {
      <li class="waiting">{spell(piece.letters)}</li>
    }
  </ul>
}
