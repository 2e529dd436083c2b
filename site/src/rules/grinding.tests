import ./words { spell, word }

fn ground(text: Str, stones: Str) -> List<Text> {
  Piece { start: 0, letters: word(text) }.grind(stones.bytes).map(part => spell(part.letters))
}

test "an S stone grinds CATSUP into CAT and UP" { expect ground("CATSUP", "S") == ["CAT", "UP"] }

test "a word breaks at every letter that matches any stone" {
  expect ground("POTATO", "T") == ["PO", "A", "O"]
  expect ground("ARTICHOKE", "IK") == ["ART", "CHO", "E"]
}

test "letters at the ends or side by side leave no empty pieces" {
  expect ground("SEASHELL", "SL") == ["EA", "HE"]
  expect ground("TT", "T") == []
  expect ground("", "T") == []
}

test "a word that matches no stone stays whole" {
  expect ground("CATSUP", "XZ") == ["CATSUP"]
  expect ground("CATSUP", "") == ["CATSUP"]
}

test "each piece keeps the number of its first letter" {
  parts = Piece { start: 20, letters: word("PARSNIP") }.grind("PS".bytes)
  expect parts.map(part => (part.start, part.end())) == [(21, 23), (24, 26)]
}
