import random
import ./helpers { random_turns, sitting_after }
import ./meals { Meal }

test "following the hints earns three stars" {
  meal = each(Meal.all)
  var game = meal.start()
  while hint([game], meal.best) is some(:play(move)) { expect game.play(move) is not none }
  expect meal.stars(game) == 3
}

// The most nourishment of any clean finish. Unlike `search`, it tries every route and remembers
// none.
fn best_finish(game: Game) -> Int? {
  if game.words_left() == 0 and game.stomach.waiting.is_empty() {
    return game.stomach.nourishment()
  }

  game.moves().filter_map(move => best_finish((try game.try_move(move)).after)).max()
}

test "no way of eating a meal cleanly beats its best" {
  set_time_limit(2m)
  meal = each(Meal.all)
  expect best_finish(meal.start()) == meal.best
  var dead_ends = Set<Position>()
  expect search(meal.start(), meal.best + 1, edit dead_ends) is none
}

fn can_be_cleaned_without_coughing(game: Game) -> Bool {
  game.is_clean() or game.moves().any(move => {
    move is not :cough(_)
      and game.try_move(move) is some(turn)
      and can_be_cleaned_without_coughing(turn.after)
  })
}

test "a meal that has coughs can't be left clean without one" {
  meal = each(Meal.all)
  expect can_be_cleaned_without_coughing(meal.start()) == (meal.coughs is none)
}

fn positions_searched(meal: Meal) -> Int {
  var dead_ends = Set<Position>()
  expect search(meal.start(), meal.best + 1, edit dead_ends) is none
  dead_ends.size
}

test "a hint has no more to search in a meal with coughs than in Stone Soup" {
  expect positions_searched(each(Meal.tea, Meal.farm, Meal.castaway)) <= positions_searched(:rocks)
}

fn expect_alike_from(game: Game, edit finishes: Map<Position, Int?>) {
  finish = best_finish(game)
  expect finishes.get_or_insert(position_of(game), finish) == finish
  for move in game.moves() {
    if game.try_move(move) is some(turn) { expect_alike_from(turn.after, edit finishes) }
  }
}

test "games that the search takes for the same position can be finished equally well" {
  set_time_limit(2m)
  var finishes = Map<Position, Int?>()
  expect_alike_from(each(Meal.all).start(), edit finishes)
}

test "after a mistake, the hint is to undo just as far as the mistake" {
  expect sitting_after(:meal(:snack), "CATSUP PARSNIP").hint() == :play(:swallow('P'))
  expect sitting_after(:meal(:snack), "CATSUP PARSNIP T").hint() == :undo(1)
  expect sitting_after(:meal(:snack), "CATSUP PARSNIP T PANTHER").hint() == :undo(2)
  expect sitting_after(:meal(:snack), "CATSUP PARSNIP P PANTHER").hint() is none
}

test "wherever a player strays, the hint is the shortest way back to three stars" (
  seed: u16,
  meal: Meal,
) {
  set_time_limit(2m)
  var turns = random_turns(meal.start(), seed), rng = random.new(seed)
  turns.truncate(rng.below(12))
  history = [meal.start()] + turns.map(turn => turn.after)
  var game = copy history[turns.size]
  last_hope = history.find_last_where(earlier => best_finish(earlier) == meal.best)
  match hint(history, meal.best) {
    some(:undo(count)) => expect count > 0 and last_hope == history.size - 1 - count
    some(:play(move)) => expect game.play(move) is not none and best_finish(game) == meal.best
    none => expect meal.stars(game) == 3
  }
}
