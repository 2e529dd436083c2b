// The choice of meals, and the card that sums up a meal or a graze.
import icons { Icon }
import widgets/dialog
import ./play
import ./progress
import ./rules/game { Game }
import ./rules/meals { Meal }
import ./rules/words { long_words }

pub view Menu(on.close) {
  <dialog.Dialog class="menu" aria-label="Meals" on.close={on.close()}>
    <header>
      <h2>"What's to eat?"</h2>
      <span id="total-stars">"{progress.records.total_stars()} of {3 * Meal.all.size} stars"</span>
      <button class="ghost icon" aria-label="Close" on.click={on.close()}>
        <Icon name={icons.x}/>
      </button>
    </header>
    <div class="meals">
      for meal in Meal.all {
        <button
          class="plain meal"
          aria-label={meal.title}
          aria-current={play.sitting.outing == :meal(meal)}
          on.click={
            play.choose(:meal(meal))
            on.close()
          }
        >
          <small>"{meal.number()}"</small>
          <strong>{meal.title}</strong>
          <StarRow count={progress.records.stars_for(meal)}/>
        </button>
      }
      <button
        class="plain meal graze"
        aria-label="The Long Graze"
        aria-current={play.sitting.outing is :graze(_)}
        on.click={
          play.choose(play.new_graze())
          on.close()
        }
      >
        <strong>"The Long Graze"</strong>
        <span>
          "The leaves grow back, and there's no undo. How much can you eat before you're full?"
        </span>
        if progress.records.best_graze > 0 {
          <small id="best-graze">"Your best: {progress.records.best_graze}"</small>
        }
      </button>
    </div>
  </dialog.Dialog>
}

view StarRow(count: Int) {
  <span class="stars" role="img" aria-label="{count} of 3 stars">
    for star in 0..3 {
      <span class.earned={star < count}><Icon name={icons.star}/></span>
    }
  </span>
}

pub view Outcome(game: Game) {
  <section class="outcome" aria-label="Result">
    match play.sitting.outing {
      :meal(meal) => <MealOutcome meal={meal} game={game}/>
      :graze(_) => <GrazeOutcome game={game}/>
    }
  </section>
}

table verdict(stars: Int) -> Str {
  0    => "Too full to finish"
  1    => "A bit of a bellyache"
  2    => "All digested!"
  else => "A perfect meal!"
}

fn summary(meal: Meal, game: Game) -> Text {
  nourishment = game.stomach.nourishment()
  match meal.stars(game) {
    0 => "{game.words_left().with_noun("word is", "words are")} still on the tree. Undo, or try another order."
    1 => "{game.stomach.weight().with_noun("letter is", "letters are")} still waiting. Leave none for a second star."
    2 => "You got {nourishment} nourishment. Longer words can make it {meal.best}."
    else => "You got {nourishment} nourishment, and left nothing over."
  }
}

view MealOutcome(meal: Meal, game: Game) {
  live stars = meal.stars(game)

  <header><StarRow count={@stars}/><h2>{verdict(@stars)}</h2></header>
  <p>{summary(meal, game)}</p>
  <div class="choices">
    if @stars < 3 {
      <button class.primary={@stars < 2} autofocus={@stars < 2} on.click={play.start_over()}>
        <span>"Try again"</span>
      </button>
    }
    <button class.primary={@stars >= 2} autofocus={@stars >= 2} on.click={play.go_on_from(meal)}>
      <span>
        if meal.next() is none { "Go grazing" } else { "Next meal" }
      </span>
    </button>
  </div>
}

view GrazeOutcome(game: Game) {
  live nourishment = game.stomach.nourishment()
  live eaten = (long_words.size - game.words_left()).with_noun("word", "words")

  <h2>
    if game.words_left() == 0 { "You ate the whole tree!" } else { "Full at last" }
  </h2>
  <p>
    "You got {@nourishment} nourishment from {@eaten}. "
    if @nourishment < progress.records.best_graze {
      "Your best is {progress.records.best_graze}."
    } else {
      "That's your best yet."
    }
  </p>
  <div class="choices">
    <button class="primary" autofocus on.click={play.start_over()}>
      <span>"Graze again"</span>
    </button>
  </div>
}
