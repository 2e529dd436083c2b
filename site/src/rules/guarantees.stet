// What a player can count on in every game, as proved from the claims in game.stet.
part of game

import ./grinding { Piece, only_stretch, yield_of }
import ./stomach { swallowing_does_no_harm }

// A dinosaur that isn't full can use every stone that's useful, since no stone adds to its backlog.
pub proof fn hungry_can_use_any(game: Game, stone: u8) {
  spec situation = game.situation()

  require game.stomach.can_eat()
  require offers.is_useful_for_any(stone, situation.waiting + situation.uneaten, situation.held)

  claim offers.can_be_used(stone, situation)

  offers.backlog_never_grows(situation.waiting, situation.held + [stone])
}

// A worn letter only adds to a choice that was there anyway. So it never stands in the way of a
// leaf or a cough, and never keeps a game from ending.
pub proof fn worn_letter_blocks_nothing(game: Game) {
  require every stone in game.offers { 'A' <= stone <= 'Z' }
  claim game.offers.is_empty() == game.usual_offers.is_empty()

  prove if game.usual_offers.first() is some(stone) { game.offers.has(stone) }
}

// A backlog never ends the game while there's room for a stone that would get a word out of it.
pub proof fn backlog_gets_an_offer(game: Game, piece: Piece, stone: u8) {
  require game.stomach.stones.size < game.room, game.stomach.waiting.has(piece)
  require 'A' <= stone <= 'Z',
    piece.letters.has(stone),
    yield_of(piece.letters, game.stomach.stone_letters() + [stone]) > 0
  claim game.phase() == :choosing

  held = game.stomach.stone_letters()
  only_stretch(piece.letters, held)
  prove is_useful(stone, piece.letters, held)
  prove game.situation().waiting.has(piece.letters)
  prove not game.usual_offers.is_empty()
  prove game.offers.has(game.usual_offers[0])
}

// If there's room for a useful stone that would leave the dinosaur able to eat, then one on offer
// does that. So a backlog that such a stone would shift never ends the game.
pub proof fn way_on_is_offered(game: Game, stone: u8) {
  spec situation = game.situation()

  require game.stomach.stones.size < game.room, 'A' <= stone <= 'Z'
  require offers.is_useful_for_any(stone, situation.waiting + situation.uneaten, situation.held)
  require offers.backlog_with(stone, situation) < 12

  claim any offer in game.offers { offers.backlog_with(offer, situation) < 12 }
}

// Taking an offered stone is never a waste. Either it nourishes at once, or it's still there for a
// leaf that then gives more, and the dinosaur isn't too full to eat that.
pub proof fn offered_stone_pays(game: Game, stone: u8, churn: Churn, after: Game) {
  require game.offers.has(stone), game.leads_to(:swallow(stone), churn, after)
  claim after.stomach.nourishment() > game.stomach.nourishment()
    or (after.stomach.can_eat() and any leaf in after.leaves {
      leaf is some(letters)
        and yield_of(letters, after.stomach.stone_letters())
          > yield_of(letters, game.stomach.stone_letters())
    })

  swallowing_does_no_harm(
    game.stomach,
    Stone { letter: stone, grinds_left: game.hardness },
    churn,
    after.stomach,
  )
  held = game.stomach.stone_letters()
  prove offers.can_be_used(stone, game.situation())
  prove after.stomach.waiting.sum(piece => piece.letters.size)
    == offers.backlog_with(stone, game.situation())

  // Otherwise the stone suits a leaf, and the lemma shows that it's kept and how much is left
  // waiting.
  if game.stomach.waiting.first_where(piece => is_useful(stone, piece.letters, held))
      is some(piece) {
    prove yield_of(piece.letters, held + [stone]) > 0
    prove after.stomach.nourishment() > game.stomach.nourishment()
  }
}

// Swallowing a stone spoils a leaf just when a drop was foreseen, and then by just those figures.
pub proof fn drop_comes_true(game: Game, stone: u8, churn: Churn, after: Game) {
  require game.leads_to(:swallow(stone), churn, after), game.drop_from(stone) returns _

  spec (had, has) = (game.stomach.stone_letters(), after.stomach.stone_letters())
  claim (game.drop_from(stone) is not none) == any leaf in after.leaves {
    leaf is some(letters) and yield_of(letters, has) < yield_of(letters, had)
  }

  claim if game.drop_from(stone) is some(drop) {
    after.leaves.has(some(drop.leaf))
      and drop.from == yield_of(drop.leaf, had)
      and drop.to == yield_of(drop.leaf, has)
  }

  swallowing_does_no_harm(
    game.stomach,
    Stone { letter: stone, grinds_left: game.hardness },
    churn,
    after.stomach,
  )
}
