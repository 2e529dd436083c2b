import ./helpers { played }

test "a meal's words are built-in ones, and all fit on the tree" {
  for meal in Meal.all {
    expect meal.words.words().all(text => long_words.has(word(text)))
    expect meal.start().buds.is_empty() and meal.start().phase() == :feeding
  }
}

test "stars are for eating everything, then for leaving nothing, then for the best score" {
  stars = [
    "CATSUP PARSNIP",
    "CATSUP PARSNIP H PANTHER",
    "CATSUP PARSNIP T PANTHER",
    "CATSUP PARSNIP P PANTHER",
  ].map(moves => Meal.snack.stars(played(:snack, moves)))
  expect stars == [0, 1, 2, 3]
}

test "each meal leads to the next, up to the last" {
  expect Meal.snack.next() == :garden and Meal.feast.next() is none
}

test "a graze has every word, in an order that its seed decides" {
  expect start_graze(1).words_left() == long_words.size
  expect start_graze(1) == start_graze(1) and start_graze(1).leaves != start_graze(2).leaves
}
