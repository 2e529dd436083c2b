import ./words { spell }

fn stone(letter: u8, grinds_left: Int) -> Stone { Stone { letter, grinds_left } }

fn spelled(pieces: [Piece]) -> List<Text> { pieces.map(piece => spell(piece.letters)) }

test "words nourish, and the other pieces wait" {
  var stomach = Stomach([stone('S', 3)])
  _ = stomach.eat("CATSUP")
  _ = stomach.eat("MUSHROOM")
  expect spelled(stomach.digested) == ["CAT", "UP"] and stomach.nourishment() == 13
  expect spelled(stomach.waiting) == ["MU", "HROOM"] and stomach.weight() == 7
}

test "a new stone grinds what's waiting, and leaves what's been digested" {
  var stomach = Stomach([stone('S', 3)])
  _ = stomach.eat("CATSUP")
  _ = stomach.eat("PANTHER")
  _ = stomach.swallow(stone('T', 3))
  expect spelled(stomach.digested) == ["CAT", "UP", "PAN", "HER"] and stomach.waiting == []
  expect stomach.stones == [stone('S', 2), stone('T', 2)]
}

test "a stone wears once for a grind however many letters it crushes, and not at all for none" {
  var stomach = Stomach([stone('T', 3), stone('Z', 1)])
  _ = stomach.eat("POTATO")
  expect stomach.stones == [stone('T', 2), stone('Z', 1)]
}

test "a stone finishes its last grind, and then is gone" {
  var stomach = Stomach([stone('T', 1)])
  _ = stomach.eat("POTATO")
  expect spelled(stomach.waiting) == ["PO", "O"] and stomach.stones == []
}

test "the same word out of two mouthfuls is two pieces, and each nourishes once" {
  var stomach = Stomach([stone('B', 3), stone('S', 3)])
  _ = stomach.eat("CATSUP")
  _ = stomach.eat("BOBCAT")
  _ = stomach.swallow(stone('Z', 3))
  expect spelled(stomach.digested) == ["CAT", "UP", "CAT"] and stomach.nourishment() == 22
}

test "the stomach is full at twelve waiting letters" {
  var stomach = Stomach([])
  _ = stomach.eat("CATSUP")
  _ = stomach.eat("POTATO")
  expect stomach.is_full()
  _ = stomach.swallow(stone('U', 2))
  expect stomach.weight() == 7 and not stomach.is_full()
}
