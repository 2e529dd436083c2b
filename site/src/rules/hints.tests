import ./helpers { history_of }
import ./meals { Meal }

test "following the hints earns three stars" {
  meal = each(Meal.all)
  var game = meal.start()
  while hint([game], meal.best) is some(:play(move)) { expect game.play(move) is not none }
  expect meal.stars(game) == 3
}

test "no way of eating a meal cleanly beats its best" {
  meal = each(Meal.all)
  var dead_ends = Set<Position>()
  expect search(meal.start(), meal.best + 1, edit dead_ends) is none
}

test "after a mistake, the hint is to undo just as far as the mistake" {
  expect hint(history_of(:snack, "CATSUP PARSNIP"), 67) == :play(:swallow('P'))
  expect hint(history_of(:snack, "CATSUP PARSNIP T"), 67) == :undo(1)
  expect hint(history_of(:snack, "CATSUP PARSNIP T PANTHER"), 67) == :undo(2)
  expect hint(history_of(:snack, "CATSUP PARSNIP P PANTHER"), 67) is none
}
