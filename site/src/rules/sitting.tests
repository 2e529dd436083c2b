import ./helpers { moves_for, old_graze }
import ./words { word }

test "undoing takes back one move at a time, and stops at the start" {
  var sitting = Sitting(:meal(:snack))
  _ = sitting.play(:feed(word("CATSUP")))
  after_one = copy sitting
  _ = sitting.play(:feed(word("PARSNIP")))
  sitting.undo()
  expect sitting == after_one
  sitting.undo()
  sitting.undo()
  expect sitting == Sitting(:meal(:snack))
}

test "a refused move leaves nothing to undo" {
  var sitting = Sitting(:meal(:snack))
  expect sitting.play(:swallow('Q')) is none and not sitting.can_undo()
}

test "a graze can't be undone" {
  var sitting = Sitting(:graze(7))
  expect sitting.play(sitting.game.moves()[0]) is not none
  sitting.undo()
  expect sitting.moves.size == 1
}

test "a bookmark that repeats a word resumes from before the repeat" {
  moves = ["CATSUP", "CATSUP", "PARSNIP"].map(text => Move.feed(word(text)))
  sitting = Sitting.resume(Bookmark { outing: :meal(:snack), moves })
  expect sitting.moves.size == 1 and sitting.game.stomach.nourishment() == 13
}

// Only a graze's seed and moves are saved. If this fails, then a change to the word lists, the deal
// or the offers would cut short the grazes that players have under way.
test "a graze that was saved by an earlier version resumes where it was left" {
  bookmark = Bookmark { outing: :graze(7), moves: moves_for(old_graze) }
  sitting = Sitting.resume(bookmark)
  expect sitting.moves == bookmark.moves and sitting.game.stomach.nourishment() == 270

  // It was over when it was saved, but it has the cough that its moves would have earned.
  expect sitting.game.coughs == 1 and sitting.game.stomach.weight() == 17
  expect sitting.game.phase() == :coughing
}

// BANDAGE wears A away and leaves the dinosaur full. A fresh A would suit a leaf, but if it were on
// offer then the cough that follows would be refused.
test "a graze that was saved before stones could be had again resumes with all its moves" {
  moves = "BARITONE R QUICKSAND -R T -S A SEASHELL TOADSTOOL BANDAGE -T S L LULLABY"
  bookmark = Bookmark { outing: :graze(16083), moves: moves_for(moves) }
  sitting = Sitting.resume(bookmark)
  expect sitting.moves == bookmark.moves and sitting.game.stomach.nourishment() == 70
}
