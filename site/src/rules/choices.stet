// The stones that the player can pick: those on offer, and the held ones that can be coughed up.
import ./coughs { Coughs }
import ./offers { Situation, is_useful }
import ./stomach { Stomach }
import ./words { Word }

pub data Choices { offers: List<u8>, usual_offers: List<u8>, coughable: List<u8> }

// `worn` is the letter of a stone that may be had again.
pub fn choices_in(
  leaves: [Word?],
  stomach: Stomach,
  room: Int,
  coughs: Coughs?,
  worn: u8?,
) -> Choices {
  claim if worn is none { result.offers == result.usual_offers }
  claim every stone in result.offers {
    held = stomach.stone_letters()
    stomach.waiting.any(piece => is_useful(stone, piece.letters, held))
      or leaves.any(leaf => leaf is some(letters) and is_useful(stone, letters, held))
  }

  situation = Situation(stomach, leaves)
  usual_offers = if stomach.stones.size < room { offers.choose(situation) } else { List<u8>() }
  offered = offers.join(usual_offers, worn, situation)
  Choices {
    offers: offered,
    usual_offers,
    coughable: coughable_in(leaves, stomach, offered, coughs),
  }
}

// Whether there's a cough in hand, and some stone could take the place of this held one.
pub spec fn can_cough(letter: u8, coughs: Coughs?, stomach: Stomach, leaves: [Word?]) -> Bool {
  coughs is some(count)
    and count > 0
    and stomach.stone_letters().has(letter)
    and offers.can_use_some(Situation {
      ..Situation(stomach, leaves),
      held: stomach.stones_without(letter).map(stone => stone.letter),
    })
}

fn coughable_in(leaves: [Word?], stomach: Stomach, offered: [u8], coughs: Coughs?) -> List<u8> {
  claim every letter: u8 {
    result.has(letter) == (offered.is_empty() and can_cough(letter, coughs, stomach, leaves))
  }

  if not offered.is_empty() or coughs is none or coughs == 0 { return [] }

  // One situation serves for every stone, since a search for a hint comes here very often.
  held = stomach.stone_letters()
  var situation = Situation(stomach, leaves), coughable = List<u8>()
  for at, stone in held {
    invariant situation == Situation { ..Situation(stomach, leaves), held: situation.held }
    invariant every letter: u8 {
      coughable.has(letter)
        == (held[..at].has(letter) and can_cough(letter, coughs, stomach, leaves))
    }

    situation.held = stomach.stones_without(stone).map(other => other.letter)
    if offers.has_any(situation) { coughable.push(stone) }
  }

  coughable
}
