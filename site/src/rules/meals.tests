import ./helpers { game_after }

test "a meal's words are built-in ones, and all fit on the tree" {
  for meal in Meal.all {
    expect meal.words.words().all(text => long_words.has(word(text)))
    expect meal.start().buds.is_empty() and meal.start().phase() == :feeding
  }
}

test "stars are for eating everything, then for leaving nothing, then for the best score" {
  stars = [
    "CATSUP PARSNIP",
    "CATSUP PARSNIP H PANTHER",
    "CATSUP PARSNIP T PANTHER",
    "CATSUP PARSNIP P PANTHER",
  ].map(moves => Meal.snack.stars(game_after(:meal(:snack), moves)))
  expect stars == [0, 1, 2, 3]
}

test "each meal leads to the next, up to the last" {
  expect Meal.snack.next() == :garden and Meal.feast.next() == :tea
  expect Meal.castaway.next() is none
}

test "a graze has every word, in an order that its seed decides" {
  expect start_graze(1).words_left() == long_words.size
  expect start_graze(1) == start_graze(1) and start_graze(1).leaves != start_graze(2).leaves
}

test "a graze deals each of the 174 words once, whatever seed was saved" (seed: Int) {
  game = start_graze(seed)
  dealt = game.leaves.filter_map(leaf => leaf) + game.buds
  expect dealt.size == 174 and dealt.sorted() == long_words.sorted()
}

test "a meal starts with its words in order, and the stones that its row gives" {
  game = Meal.sky.start()
  expect game.leaves.filter_map(leaf => leaf)
    == "SNOWFLAKE TORNADO HAILSTONE MOONBEAM AIRPLANE".words().map(word)
  expect game.stomach.stones.map(stone => "{Char(stone.letter)}{stone.grinds_left}")
    == ["N2", "T2", "W1"]
  expect game.room == 3 and game.hardness == 3
}

test "no meal has a word or a stone twice" {
  game = each(Meal.all).start()
  expect Set.of(game.leaves).size == game.leaves.size
  expect Set.of(game.stomach.stone_letters()).size == game.room
}

test "only the last three meals have coughs" {
  expect Meal.all[..12].all(meal => meal.start().coughs is none)
  expect Meal.all[12..].map(meal => meal.start().coughs) == [some(1), some(0), some(1)]
}

test "a bare tree earns no star while a cough is allowed" {
  expect Meal.tea.stars(game_after(:meal(:tea), "TEACUP CORNBREAD KITCHEN")) == 0
  expect Meal.tea.stars(game_after(:meal(:tea), "TEACUP CORNBREAD KITCHEN -B C")) == 3
}

// How many ways there are to play on from here, and the nourishment at the end of each, added up.
fn endings(game: Game) -> (Int, Int) {
  if game.phase() == :over { return (1, game.stomach.nourishment()) }
  all = game.moves().filter_map(move => endings((try game.try_move(move)).after))
  (all.sum(ending => ending.0), all.sum(ending => ending.1))
}

// These figures, and the next test's, were recorded from earlier versions. If they change, so has a
// meal or a rule.
test "the first twelve meals have the recorded number of endings, and the recorded scores" {
  set_time_limit(2m)
  expect Meal.all[..12].map(meal => endings(meal.start())) == [
    (18, 978), (33, 1303), (165, 9714), (199, 12479), (496, 27088), (1040, 69410), (1154, 100902),
    (2853, 211792), (1698, 106904), (9696, 525150), (9669, 753028), (14025, 1145159),
  ]
}

test "the last three meals have the recorded number of endings, and the recorded scores" {
  set_time_limit(2m)
  expect Meal.all[12..].map(meal => endings(meal.start()))
    == [(154, 6165), (356, 28557), (15522, 1019272)]
}
