// The canvas, and the clear buttons that lie over its leaves and stones. They're real buttons so
// that a keyboard and a screen reader can play too.
import browser
import ./scene/timeline { Showing }
import ./menu { Outcome }
import ./scene/backdrop { sky_for }
import ./narration { words_freed }
import ./play
import ./pointer
import ./rules/game { Move }
import ./rules/words { spell }
import ./scene/fit { Fit, fit_to }
import ./scene/geometry { Box }
import ./scene/picture { Frame }

var fit = Fit {}

fn animate(canvas: HTMLCanvasElement) {
  pen = canvas.get_context("2d") else return
  loop {
    now = await Window.next_frame()
    if canvas.client_width == 0 or canvas.client_height == 0 { continue }
    @fit = fit_to(F64(canvas.client_width), F64(canvas.client_height))
    density = match_screen(canvas)
    scale = @fit.scale * density
    pen.set_transform(scale, 0, 0, scale, @fit.corner.x * density, @fit.corner.y * density)
    paint(pen, if play.prefers_stillness() { 0.0 } else { now / 1000.0 })
  }
}

fn paint(pen: CanvasRenderingContext2D, time: F64) {
  var showing: Showing? = none
  if play.acting is some(acting) {
    showing = Showing {
      turn: acting.turn,
      seconds: F64((Clock.monotonic() - acting.began).ms()) / 1000.0,
    }
  }

  picture.draw(pen, Frame {
    fit: @fit,
    sky: sky_for(play.sitting.outing),
    game: play.shown,
    showing,
    highlighted: play.highlighted,
    time,
  })
}

// Gives the canvas a pixel for each of the screen's, and returns how many that is to a CSS pixel.
fn match_screen(canvas: HTMLCanvasElement) -> F64 {
  density = min(window.device_pixel_ratio, 2.0)
  width = (F64(canvas.client_width) * density).to_int_clamped(1, 16_384)
  height = (F64(canvas.client_height) * density).to_int_clamped(1, 16_384)
  if canvas.width != width { canvas.width = width }
  if canvas.height != height { canvas.height = height }
  density
}

pub view Playfield() {
  live game = play.shown
  live is_over = @game.phase() == :over
  live bubble = @fit.bubble(@is_over, play.speech.headline.size + play.speech.detail.size)

  <div class="scene" tabindex="-1">
    <canvas
      role="img"
      aria-label="A long-necked dinosaur, with a window into its stomach"
      on.mount={await animate(element)}
      on.pointerup={play.drop_selection()}
    ></canvas>
    <Over box={@bubble.box}>
      <div class="bubble" class.below={@bubble.is_below_stones} role="status">
        <strong>{play.speech.headline}</strong>
        <span>{play.speech.detail}</span>
      </div>
    </Over>
    for place, leaf in @game.leaves key place {
      if leaf is some(letters) {
        <Over box={@fit.stage.leaf(place, @game.leaves.size)}>
          <Target move={:feed(letters)} label="Feed {spell(letters)}"/>
        </Over>
      }
    }
    for place, letter in @game.offers key letter {
      <Over box={@fit.stage.offer(place, @game.offers.size)}>
        <Target move={:swallow(letter)} label="Swallow {Char(letter)}"/>
        if not play.is_chewing {
          <span class="frees">{words_freed(@game, letter).join(" + ")}</span>
        }
      </Over>
    }
    for place, letter in @game.pickable_stones() key letter {
      <Over box={@fit.stage.held_stone(place, @game.room)}>
        <Target move={:cough(letter)} label="Cough up {Char(letter)}"/>
      </Over>
    }
    if @is_over {
      <Over box={@fit.card()}><Outcome game={@game}/></Over>
    }
  </div>
}

view Target(move: Move, label: Str) {
  <button
    class="plain target"
    aria-label={label}
    aria-disabled={not play.shown.moves().has(move)}
    on.click={pointer.click(event, move)}
    on.pointermove={play.consider(move)}
    on.pointerleave={play.stop_considering(move)}
    on.focus={play.consider(move)}
    on.blur={play.stop_considering(move)}
  ></button>
}

// Lays markup over a part of the stage. Inside it, 1em is 20 of the stage's units.
view Over(box: Box, children: view()) {
  <div
    class="over"
    style.left="{@fit.corner.x + box.left() * @fit.scale}px"
    style.top="{@fit.corner.y + box.top() * @fit.scale}px"
    style.width="{box.width * @fit.scale}px"
    style.height="{box.height * @fit.scale}px"
    style.font-size="{20.0 * @fit.scale}px"
  >
    children()
  </div>
}
