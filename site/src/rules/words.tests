import ./grinding { Piece }

test "a word's nourishment is its length times itself, and anything else has none" {
  expect ["A", "UP", "CAT", "CHOKE"].map(text => nourishment_of(text.bytes)) == [1, 4, 9, 25]
  expect ["", "T", "TSU", "CATSUP"].all(text => nourishment_of(text.bytes) == 0)
}

test "the long words are all different, have six to nine capitals, and can't be digested whole" {
  expect Set.of(long_words).size == long_words.size
  for long in long_words {
    expect 6 <= long.size <= 9 and long.all(letter => letter is 'A'..='Z')
    expect not is_digestible(long)
  }
}

test "one stone can crack each long word into nothing but words" {
  for long in long_words {
    expect long.any(stone => {
      parts = Piece { start: 0, letters: long }.grind([stone])
      parts.size >= 2 and parts.all(part => is_digestible(part.letters))
    })
  }
}

test "every short word is inside a long one" {
  for short in short_words { expect long_words.any(long => long.contains(short)) }
}

test "an abbreviation isn't a word, even if a spelling dictionary lets it pass" {
  expect not is_digestible(each("FURN", "TERR").bytes)
}
