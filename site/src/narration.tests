import ./rules/helpers { game_after, random_turns, sitting_after }
import ./rules/meals { Meal, start_graze }
import ./rules/sitting { Outing }
import ./rules/stomach { Stomach }
import ./rules/words { word }

fn said(speech: Speech) -> Text { "{speech.headline} / {speech.detail}" }

// The report of the last of these moves.
fn report_of(outing: Outing, moves: Str) -> Text {
  said(report(sitting_after(outing, moves).last_turn() else panic("no move was made")))
}

test "the greeting names the stones" {
  expect greeting(Meal.snack.start()).detail.starts_with("My S stone breaks words at that letter.")
  expect greeting(Meal.sky.start()).detail.starts_with("My N, T and W stones break words at those")
}

test "a report gives the words, the scraps, the wear and what to do next" {
  expect report_of(:meal(:snack), "CATSUP")
    == "CAT and UP! That's 13 nourishment. / Pick another leaf."
  expect report_of(:meal(:garden), "PARSNIP")
    == "PARS! That's 16 nourishment. / IP sits heavily. My N stone wore away. Pick a new stone from the rock."
  expect report_of(:meal(:snack), "CATSUP PARSNIP T")
    == "My new T stone is ready. / Pick another leaf."
  expect report_of(:meal(:garden), "CHICKPEA PUMPKIN")
    == "Oof. I can't digest any of that. / PUMPKI sits heavily. My N stone wore away. Pick a new stone from the rock."
}

test "a report counts the coughs before its last sentence, but only when they've risen" {
  expect report_of(:graze(1), "CARBON F PUMPKIN JELLYFISH")
    == "JELLY and I! That's 26 nourishment. / H sits heavily. I have 2 coughs now. Pick another leaf."
  expect report_of(:graze(1), "CARBON F PUMPKIN JELLYFISH SPARROW")
    .ends_with(" I have 3 coughs now. Pick a new stone from the rock.")
  at_three = report_of(:graze(1), "CARBON F PUMPKIN JELLYFISH SPARROW R AIRPLANE")
  expect at_three.contains("PLANE") and not at_three.contains("cough")
  expect not report_of(:meal(:sky), "SNOWFLAKE").contains("cough")
}

test "a word's forecast says what would be digested, and what would wait" {
  expect said(forecast(Meal.snack.start(), :feed(word("PARSNIP"))))
    == "PARSNIP would give me PAR and NIP, for 18. / It would leave no scraps."
  expect said(forecast(Meal.snack.start(), :feed(word("PANTHER"))))
    == "None of my stones would crack PANTHER. / PANTHER would sit heavily."
  expect said(forecast(game_after(:meal(:garden), "CHICKPEA"), :feed(word("PUMPKIN"))))
    == "PUMPKIN would give me no words. / PUMPKI would sit heavily, and I'd be full."
}

test "a forecast with no new scraps counts the letters that would still wait" {
  expect said(
    forecast(game_after(:meal(:town), "LOLLIPOP DENTIST T TAXICAB MUSTACHE"), :swallow('B'))
  ) == "B would free A right now, for 1. / No new scraps, but 4 letters would still wait."
  expect forecast(game_after(:meal(:castle), "MERMAID"), :feed(word("DUNGEON"))).detail
    == "No new scraps, but 1 letter would still wait."
  expect forecast(game_after(:meal(:rocks), "LIMESTONE ASPHALT M WISHBONE"), :swallow('L')).detail
    == "No new scraps, but 12 letters would still wait, and I'd be full."
}

test "a forecast that tells of scraps is true of the stomach after the move" (seed: u16) {
  for turn in random_turns(start_graze(seed), seed) {
    (move, before, after) = (turn.move, turn.before.stomach, turn.after.stomach)
    detail = forecast(turn.before, move).detail
    if move is :cough(_) {
      expect detail.starts_with(
        "I'd have {turn.after.coughs else panic("a graze has no coughs")} cough"
      )
      continue
    }

    // A stone that frees nothing yet is forecast by the word that it would help.
    if move is :swallow(_) and after.digested == before.digested { continue }
    scraps = if move is :swallow(_) { "{detail.cut('.').0}." } else { detail }
    waiting = after.waiting
    letters = waiting.sum(piece => piece.letters.size)
    expect detail.contains("It would leave no scraps.") == (letters == 0)
    expect (scraps == "It would leave no scraps.") == (letters == 0)
    expect scraps.ends_with(", and I'd be full.") == (letters >= 12)
    expect detail.starts_with("No new scraps, but {letters} letter")
      == (letters > 0 and waiting.all(piece => before.waiting.has(piece)))
  }
}

test "a stone's forecast is about the backlog if it helps there, and otherwise about the tree" {
  expect forecast(game_after(:meal(:snack), "PANTHER CATSUP PARSNIP"), :swallow('T')).headline
    == "T would free PAN and HER right now, for 18."
  expect forecast(game_after(:meal(:snack), "CATSUP PARSNIP"), :swallow('T')).headline
    == "T would free PAN and HER from PANTHER."
}

test "a stone's forecast names the leaf that would lose most, and the first of them on a tie" {
  // With I, RAINBOW would lose only 16 and PARSNIP 9.
  graze = game_after(:graze(41), "-P")
  expect said(forecast(graze, :swallow('I')))
    == "I would free LOLL and POP from LOLLIPOP. / QUICKSAND would drop from 34 to 9."

  // ROWBOAT would lose 9 too.
  expect said(forecast(game_after(:meal(:castaway), "-D"), :swallow('T')))
    == "T would free CAPS and AN from CAPSTAN. / SAILBOAT would drop from 25 to 16."
  expect said(forecast(game_after(:meal(:snack), "CATSUP PARSNIP"), :swallow('P')))
    == "P would free ANTHER from PANTHER. / The gray letters show where words would break."
}

test "a stone that frees words at once warns after the scraps, and before the second tap" {
  expect said(tap_forecast(game_after(:meal(:town), "MUSTACHE"), :swallow('T')))
    == "T would free US and A right now, for 5. / It would leave no scraps. DENTIST would drop from 16 to 9. Tap again to swallow."
}

// What a copy of this stomach gets out of a word that it's fed.
fn worth_to(stomach: Stomach, letters: Word) -> Int {
  var fed = copy stomach
  _ = fed.eat(letters)
  fed.nourishment() - stomach.nourishment()
}

// The warning that's due, found by feeding every leaf both before and after the move.
fn warning_by_feeding(turn: Turn) -> Text? {
  var warning: Text? = none, most_lost = 0
  for leaf in turn.before.leaves.filter_map(leaf => leaf) {
    (from, to) = (worth_to(turn.before.stomach, leaf), worth_to(turn.after.stomach, leaf))
    if from - to > most_lost {
      most_lost = from - to
      warning = "{spell(leaf)} would drop from {from} to {to}."
    }
  }

  warning
}

test "a stone's forecast warns of just the drop that feeding the leaves would show" (
  seed: u16,
  meal: Meal?,
) {
  start = meal.map(chosen => chosen.start()) else start_graze(seed)
  for made in random_turns(start, seed) {
    game = made.before
    for move in game.moves() {
      turn = game.try_move(move) else panic("a listed move was refused")
      detail = forecast(game, move).detail
      if move is :swallow(_) and warning_by_feeding(turn) is some(warning) {
        is_for_later = digested_in(turn).is_empty()
        expect detail == (if is_for_later { warning } else { "{leftovers(turn)} {warning}" })
      } else {
        expect not detail.contains("drop")
      }
    }
  }
}

test "a stone's label leaves out the words that the held stones would free anyway" {
  // The W stone already frees FLAKE from SNOWFLAKE.
  expect words_freed(game_after(:meal(:sky), "MOONBEAM HAILSTONE P TORNADO"), 'S') == ["NO"]
}

test "a stone's label is about the backlog, even if it would do more for a leaf" {
  // IP is waiting, and P would get more than its I out of PUMPKIN or CHICKPEA.
  expect words_freed(game_after(:meal(:garden), "PARSNIP"), 'P') == ["I"]
}

test "the dinosaur says why there's no stone to pick, or no move left" {
  expect prompt(game_after(:meal(:town), "MUSTACHE T MASCOT M TAXICAB"))
    == "No new stone would help yet, so pick a leaf."
  expect prompt(game_after(:meal(:woods), "FOXGLOVE I BRACKEN")) == "I'm too full to eat any more."
  expect prompt(game_after(:meal(:snack), "CATSUP PARSNIP H PANTHER"))
    == "That's all that I can digest."
  expect prompt(game_after(:meal(:snack), "CATSUP PARSNIP T PANTHER"))
    == "Delicious, and not a scrap left!"
}

test "a leaf that a full dinosaur refuses says so" {
  expect said(forecast(game_after(:meal(:woods), "FOXGLOVE I BRACKEN"), :feed(word("COWSLIP"))))
    == "I'm too full. / I can't eat with 12 or more letters waiting."
}

test "a cough that's refused gives the first reason that applies" {
  (moves, stone, reason) = each(
    ("", 'C', "I have no coughs left."),
    ("BUTTERCUP ORCHARD", 'I', "I need a new stone first."),
    ("ORCHARD SCARECROW", 'I', "I need a new stone first."),
    ("BUTTERCUP ORCHARD E SCARECROW", 'E', "No stone could take its place."),
    ("BUTTERCUP ORCHARD E SCARECROW -I D", 'E', "I have no coughs left."),
  )

  expect forecast(game_after(:meal(:farm), moves), :cough(u8(stone))).headline == reason
}

test "a suggestion names its word, its stone or how far to undo" {
  expect suggestion(:play(:feed(word("CATSUP")))).headline == "Try feeding me CATSUP."
  expect suggestion(:play(:swallow('P'))).headline == "Try the P stone."
  expect said(suggestion(:undo(1)))
    == "Try undoing 1 move. / There's no way to three stars from here."
}

test "every stone on offer has words to show for itself" (seed: u16) {
  for turn in random_turns(start_graze(seed), seed) {
    for stone in turn.before.offers { expect not words_freed(turn.before, stone).is_empty() }
  }
}
