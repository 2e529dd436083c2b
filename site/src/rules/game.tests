import random
import ./helpers { game_after, move_for, random_turns, sitting_after }
import ./meals { start_graze }
import ./words { is_digestible, long_words, spell, word }

// A game that no meal gives. Its stones are written as a meal's are, and fill the stomach.
fn game_of(words: Str, stones: Str, coughs: Coughs? = none) -> Game {
  held = stones.words().map(text => Stone { letter: text[0], grinds_left: text[1] - '0' })
  room = Room.of(held.size) else panic("a test has too many stones")
  Game(Setup { words: words.words().map(word), stones: held, room, hardness: 2, coughs })
}

// Tries one move, and returns whether it was made.
fn plays(edit game: Game, move: Str) -> Bool { game.play(move_for(move)) is not none }

test "a word can be eaten only once, and only from the tree" {
  var game = game_of("CATSUP PARSNIP", "S3")
  expect plays(edit game, "CATSUP")
  expect not plays(edit game, "CATSUP") and not plays(edit game, "POTATO")
  expect game.leaves == [none, some(word("PARSNIP"))] and game.stomach.nourishment() == 13
}

test "a worn stone has to be replaced, by one that's on offer, before the next word" {
  var game = game_of("CATSUP PANTHER", "S1")
  expect not plays(edit game, "T")
  expect plays(edit game, "CATSUP") and game.phase() == :choosing
  expect not plays(edit game, "PANTHER") and not plays(edit game, "Z")
  expect plays(edit game, "T") and game.phase() == :feeding
  expect plays(edit game, "PANTHER") and game.phase() == :over and game.is_clean()
}

test "after the last word, there's still a stone on offer for what waits" {
  var game = game_of("MUSHROOM", "S1")
  expect plays(edit game, "MUSHROOM") and spell(game.offers) == "H"
  expect plays(edit game, "H")
  expect game.phase() == :over and not game.is_clean()
}

test "a full dinosaur stops eating, and isn't offered stones for the tree that would leave it full" {
  var game = game_of("POTATO TOMATO CATSUP", "Z1")
  expect plays(edit game, "POTATO") and plays(edit game, "TOMATO")
  expect game.phase() == :over and not plays(edit game, "CATSUP")

  var full = Stomach([])
  _ = full.eat("QQQQQQQQQQQQ")
  expect choices_in([some(word("CATSUP"))], full, 1, none, none).offers == []
}

test "a full dinosaur is offered a stone for the tree if that would let it eat again" {
  var game = game_after(:graze(1029), "BUNGALOW A FANFARE MUSKRAT")

  // UNG, F, NF, RE, MU, KR and T are waiting, and no stone can get a word out of those.
  expect game.stomach.weight() == 13 and spell(game.offers) == "FNR"
  expect plays(edit game, "R") and game.stomach.weight() == 11
  expect plays(edit game, "DOORMAT")
}

test "a bud takes the place of an eaten leaf" {
  var game = game_of("POTATO CATSUP TOMATO PIGLET PIGEON BOBCAT PARSNIP", "S3")
  expect plays(edit game, "CATSUP")
  expect game.leaves[1] == word("PARSNIP") and game.words_left() == 6
}

test "a graze starts with one cough, and long words earn more, up to three" {
  sitting = sitting_after(:graze(1), "CARBON F PUMPKIN JELLYFISH SPARROW R AIRPLANE")
  expect (sitting.earlier + [sitting.game]).filter_map(game => game.coughs)
    == [1, 1, 1, 1, 2, 3, 3, 3]
  expect sitting.game.stomach.nourishment() == 102
}

test "each long word that a new stone frees earns a cough, and a word of four letters doesn't" {
  var game = game_of("PIRATE SPARROW", "S1", coughs: 0)
  expect plays(edit game, "PIRATE") and plays(edit game, "SPARROW")
  expect game.coughs == 0
  expect plays(edit game, "P")
  expect game.coughs == 2

  var short = game_of("LIMESTONE", "S2", coughs: 0)
  expect plays(edit short, "LIMESTONE")
  expect short.stomach.nourishment() == 32 and short.coughs == 0
}

test "a long word earns no cough in a meal that has none" {
  game = game_after(:meal(:sky), "SNOWFLAKE")
  expect game.stomach.nourishment() == 25 and game.coughs is none
}

test "a cough takes just its own stone, and grinds and wears nothing" {
  var game = game_of("PIRATE SAILBOAT ROWBOAT ISLAND", "B3 D2 W3", coughs: 2)
  expect plays(edit game, "PIRATE")
  before = copy game
  expect plays(edit game, "-D")
  expect game.stomach.stones == [before.stomach.stones[0], before.stomach.stones[2]]
  expect game.stomach.waiting == before.stomach.waiting and game.leaves == before.leaves
  expect game.coughs == 1 and game.phase() == :choosing

  // The offer can't be refused, by eating or by coughing again.
  expect not plays(edit game, "ISLAND") and not plays(edit game, "-B") and game.coughs == 1
}

test "a stone can't be coughed up if it isn't held, or with no cough in hand" {
  expect game_of("CATSUP", "S2", coughs: 1).try_move(:cough('S')) is not none
  expect game_of("CATSUP", "S2", coughs: 1).try_move(:cough('T')) is none
  expect game_of("CATSUP", "S2", coughs: 0).try_move(:cough('S')) is none
  expect game_of("CATSUP", "S2").try_move(:cough('S')) is none
}

test "a graze is over with a cough in hand, if no stone could take the place of a held one" {
  game = game_after(:graze(7), "POTATO SUNBURN A GARLAND TEMPLATE")
  expect game.coughs == 1 and spell(game.stomach.stone_letters()) == "S" and game.phase() == :over
}

fn rock_after(seed: Int, moves: Str) -> Text { spell(game_after(:graze(seed), moves).offers) }

test "in a graze, a worn stone's letter joins the usual offers, in order and just once" {
  expect rock_after(9, "ROWBOAT") == "BCER" and rock_after(9, "SANDBOX") == "BCR"
  expect rock_after(18, "MOONBEAM") == "BEGN" and rock_after(3, "LULLABY") == "ABLY"
}

test "of two stones that wear away, only the leftmost can be had again, and only at once" {
  expect rock_after(9, "AIRPLANE BUTTERCUP") == "BCTU"
  expect rock_after(9, "AIRPLANE BUTTERCUP U") == "IRT"
}

test "a coughed stone, or one that wears away in a meal, adds nothing to the usual offers" {
  expect rock_after(3, "-B") == "ATY"
  expect spell(game_after(:meal(:garden), "PUMPKIN").offers) == "KPR"
}

test "a worn stone isn't offered again if it's of no use, or if the dinosaur is too full for it" {
  expect rock_after(33, "WARDROBE") == "ADE"

  // B would free OAT from SAILBOAT.
  expect rock_after(45, "ALLIGATOR BUTTERCUP") == "ACI"

  // P and E both go, and P is of no use. E would free DUNG and ON, but it wasn't the leftmost.
  expect rock_after(673, "SHERBET E PIRATE PEASANT") == "IRT"
}

// The words in a text once the stones' letters are blanked out, worked out without `grind`.
fn plain_harvest(letters: [u8], stones: [u8]) -> Int {
  blanked = letters.map(letter => if stones.has(letter) { u8(' ') } else { letter })
  blanked.words().list().filter(part => is_digestible(part)).sum(part => part.size * part.size)
}

// Whether a stone would be offered to a stomach with room, worked out without the rules' code.
fn plain_would_offer(game: Game, held: [u8]) -> Bool {
  "ABCDEFGHIJKLMNOPQRSTUVWXYZ".bytes.any(stone => plain_can_use(game, held, stone))
}

fn plain_can_use(game: Game, held: [u8], stone: u8) -> Bool {
  waiting = game.stomach.waiting.map(piece => piece.letters)
  stones = held + [stone]
  left = waiting.sum(letters => {
    blanked = letters.map(letter => if stones.has(letter) { u8(' ') } else { letter })
    blanked.words().list().filter(part => not is_digestible(part)).sum(part => part.size)
  })

  targets = if left < 12 { waiting + game.leaves.filter_map(leaf => leaf) } else { waiting }
  targets.any(letters => plain_harvest(letters, stones) > plain_harvest(letters, held))
}

test "in any graze, the rock has the usual offers, and the leftmost worn stone if it's of use" (
  seed: u16,
) {
  for turn in random_turns(start_graze(seed), seed) {
    game = turn.after
    (had, held) = (turn.before.stomach.stone_letters(), game.stomach.stone_letters())
    var rock = Set.of(choices_in(game.leaves, game.stomach, 3, none, none).usual_offers)
    if turn.move is not :cough(_)
        and had.first_where(letter => not held.has(letter)) is some(worn)
        and plain_can_use(game, held, worn) {
      _ = rock.add(worn)
    }

    expect game.offers == "ABCDEFGHIJKLMNOPQRSTUVWXYZ".bytes.filter(letter => rock.has(letter))
  }
}

test "a stone that's had again takes no move away from a graze, and changes none" (seed: u16) {
  var game = start_graze(seed)
  for turn in random_turns(Game { ..game, renews_stones: false }, seed) {
    expect game.play(turn.move) == turn.churn and game.phase() == turn.after.phase()
  }
}

fn expect_coughs_allowed(game: Game, coughs: Int) {
  held = game.stomach.stone_letters()
  for letter in held {
    expect game.moves().has(:cough(letter))
      == (game.offers.is_empty()
        and coughs > 0
        and plain_would_offer(game, held.filter(other => other != letter)))
  }
}

test "in any graze, coughs are earned, allowed and spent as a plain count says" (seed: u16) {
  var coughs = 1
  expect_coughs_allowed(start_graze(seed), coughs)
  for turn in random_turns(start_graze(seed), seed) {
    (held, game) = (turn.before.stomach.stone_letters(), turn.after)
    if turn.move is :cough(letter) {
      coughs -= 1
      expect game.stomach.stone_letters() == held.filter(other => other != letter)
      expect not game.offers.is_empty() and game.offers.all(stone => pays_off(game, stone))
    }

    for part in turn.churn.parts {
      if is_digestible(part.letters) and part.letters.size > 4 and coughs < 3 { coughs += 1 }
    }

    expect game.coughs == coughs
    expect_coughs_allowed(game, coughs)
  }
}

test "in any game, letters are all accounted for and each offer really pays" (
  seed: u16,
  room: Room,
  hardness: Hardness,
  coughs: Coughs?,
  renews_stones: Bool,
) {
  var rng = random.new(seed)
  words = rng.sample(long_words, 9)
  start = Game(Setup { words, stones: [], room, hardness, coughs, renews_stones })
  var crushed = 0
  for turn in random_turns(start, seed) {
    for stone in turn.before.offers { expect pays_off(turn.before, stone) }
    (churn, stomach) = (turn.churn, turn.after.stomach)
    for piece in churn.pieces {
      crushed += piece.letters.count(letter => churn.stones.any(stone => stone.letter == letter))
    }

    digested = stomach.digested.sum(piece => piece.letters.size)
    expect crushed + digested + stomach.weight() == stomach.letters_eaten
    expect stomach.stones.size <= room
    expect Set.of(stomach.stone_letters()).size == stomach.stones.size
  }
}

// Swallows the stone, and sees whether it nourishes at once or improves a word that can be eaten.
fn pays_off(game: Game, stone: u8) -> Bool {
  after = (game.try_move(:swallow(stone)) else return false).after
  if after.stomach.nourishment() > game.stomach.nourishment() { return true }
  (held, now_held) = (game.stomach.stone_letters(), after.stomach.stone_letters())
  not after.stomach.is_full() and after.leaves.any(leaf => {
    leaf is some(letters) and plain_harvest(letters, now_held) > plain_harvest(letters, held)
  })
}
