import ./words { spell, word }

fn offered(held: Str, waiting: Str, uneaten: Str) -> Text {
  spell(choose(Situation {
    held: word(held),
    waiting: waiting.words().map(word),
    uneaten: uneaten.words().map(word),
  }))
}

test "a stone is useful only if it frees more than the held ones would" {
  expect usefully_splits('S', "CATSUP", "")
  expect not usefully_splits('Z', "CATSUP", "") and not usefully_splits('P', "CATSUP", "")

  // With an S stone, C would turn CAT into the poorer AT.
  expect not usefully_splits('C', "CATSUP", "S")
  expect not usefully_splits('S', "CATSUP", "S")
}

test "nothing is offered for scraps that hold no word" {
  expect offered("", "T CH", "") == ""
  expect offered("", "", "") == ""
}

test "every useful stone is offered if there are only a few" {
  expect offered("", "HROOM", "") == "H"
  expect offered("", "", "CATSUP") == "STU"
}

test "a stone for the tree is offered only if fewer than twelve letters would then wait" {
  expect offered("", "QQQQQQQQQQQ SS", "CATSUP") == "S"
  expect offered("", "QQQQQQQQQQQQ SS", "CATSUP") == ""
  expect offered("", "QQQQQQQQQQQQ GUP", "CATSUP") == "G"
}

test "a stone that clears the backlog comes before those that only suit the tree" {
  expect offered("", "", "CATSUP PARSNIP ARTICHOKE") == "IRS"
  expect offered("", "GUP", "CATSUP PARSNIP ARTICHOKE").has('G')
}

test "the tree breaks a tie between stones, unless the dinosaur is full" {
  expect offered("", "GI JI KI ZI", "HAZELNUT") == "GJZ"
  expect offered("", "GUP JUP KUP ZUP", "HAZELNUT") == "GJK"
}
