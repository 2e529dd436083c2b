// Which stones are offered when the stomach has room for one.
import ./grinding { Piece, extra_harvest, scraps_of, stretches_fit, yield_of }
import ./stomach { full_weight }
import ./words { Word, is_digestible }

pub const most_offers = 3

const alphabet: List<u8> = "ABCDEFGHIJKLMNOPQRSTUVWXYZ".bytes.list()

// What the claims mean by useful: with this stone too, the word or piece gives more nourishment
// than it does with the held ones alone. It calls none of the code that picks the offers.
pub spec fn is_useful(stone: u8, letters: [u8], held: [u8]) -> Bool {
  opaque

  letters.has(stone) and yield_of(letters, held + [stone]) > yield_of(letters, held)
}

pub spec fn is_useful_for_any(stone: u8, targets: [Word], held: [u8]) -> Bool {
  targets.any(letters => is_useful(stone, letters, held))
}

// A stone that only suits the tree is of no use unless the dinosaur can eat once it has swallowed
// it.
pub spec fn can_be_used(stone: u8, held: [u8], waiting: [Word], uneaten: [Word]) -> Bool {
  is_useful_for_any(stone, waiting, held)
    or (is_useful_for_any(stone, uneaten, held) and backlog_after(waiting, held + [stone]) < 12)
}

// Whether these are the stones to offer: three that can be used, or all of them if there are fewer.
pub spec fn are_right(offers: [u8], held: [u8], waiting: [Word], uneaten: [Word]) -> Bool {
  offers.size <= 3
    and is_ascending(offers)
    and (every stone in offers { can_be_used(stone, held, waiting, uneaten) })
    and every stone: u8 {
      if 'A' <= stone <= 'Z'
          and can_be_used(stone, held, waiting, uneaten)
          and not offers.has(stone) {
        offers.size == 3 and every offer in offers {
          backlog_after(waiting, held + [offer]) <= backlog_after(waiting, held + [stone])
        }
      }
    }
}

// Whether these are the usual offers and the worn letter if it can be used, from A to Z and once
// each.
pub spec fn are_joined(
  offers: [u8],
  usual: [u8],
  worn: u8?,
  held: [u8],
  waiting: [Word],
  uneaten: [Word],
) -> Bool {
  is_ascending(offers) and offers.size <= usual.size + 1 and every stone: u8 {
    offers.has(stone)
      == (usual.has(stone) or (worn == stone and can_be_used(stone, held, waiting, uneaten)))
  }
}

pub spec fn is_ascending(stones: [u8]) -> Bool {
  every later in 0..stones.size {
    every earlier in 0..later { stones[earlier] < stones[later] }
  }
}

pub spec fn can_use_some(held: [u8], waiting: [Word], uneaten: [Word]) -> Bool {
  any stone: u8 {
    'A' <= stone <= 'Z' and can_be_used(stone, held, waiting, uneaten)
  }
}

// How many letters would still wait once these stones had ground the pieces.
pub spec fn backlog_after(pieces: [Word], stones: [u8]) -> Int {
  opaque

  pieces.sum(letters => scraps_of(letters, stones))
}

pub proof fn backlog_never_grows(pieces: [Word], stones: [u8]) {
  claim backlog_after(pieces, stones) <= pieces.sum(letters => letters.size)

  prove every letters in pieces { scraps_of(letters, stones) <= letters.size } by {
    stretches_fit(letters, stones)
  }
}

// A split is useful if it frees more nourishment than the stones that are held would alone. So a
// stone doesn't count if those would crush the words that it frees.
pub fn usefully_splits(stone: u8, letters: [u8], held: [u8]) -> Bool {
  claim result == is_useful(stone, letters, held)

  // Whatever else it means, a useful stone leaves a word that can be digested.
  claim if result {
    Piece { start: 0, letters }.grind(held + [stone]).any(part => is_digestible(part.letters))
  }

  letters.has(stone) and extra_harvest(stone, letters, held) > 0
}

// Picks the most helpful stones, and lists them from A to Z so as not to give away which is best.
pub fn choose(held: [u8], waiting: [Word], uneaten: [Word]) -> List<u8> {
  claim every stone in result {
    (waiting + uneaten).any(letters => is_useful(stone, letters, held))
  }

  claim result.size
    == min(most_offers, alphabet.count(stone => can_be_used(stone, held, waiting, uneaten)))
  claim are_right(result, held, waiting, uneaten)

  var useful = usable_stones(held, waiting, uneaten)

  // For a full dinosaur, ties go to the stone that gets the most out of the backlog.
  targets = if backlog(waiting, held) < full_weight { waiting + uneaten } else { waiting.list() }
  rank(edit useful, waiting, targets, held)
  spec ranked = useful
  prove every stone: u8 {
    if 'A' <= stone <= 'Z' and can_be_used(stone, held, waiting, uneaten) { ranked.has(stone) }
  }

  useful.truncate(most_offers)
  prove useful.all_distinct(stone => stone)
  prove every stone in ranked {
    useful.has(stone)
      or useful.size == 3 and every offer in useful {
        backlog_after(waiting, held + [offer]) <= backlog_after(waiting, held + [stone])
      }
  }

  spec best = useful
  chosen = useful.sorted()
  prove every stone: u8 { chosen.has(stone) == best.has(stone) }
  chosen
}

// Adds the letter of a stone that has just worn away. Like any other offer, it has to be of use.
pub fn join(usual: [u8], worn: u8?, held: [u8], waiting: [Word], uneaten: [Word]) -> List<u8> {
  proved require is_ascending(usual)
  claim are_joined(result, usual, worn, held, waiting, uneaten)
  claim if worn is none { result == usual }

  stone = worn else return usual
  if usual.has(stone) or not is_usable(stone, held, waiting, uneaten) { return usual }
  (usual + [stone]).sorted()
}

// Whether `choose` would offer anything, which is quicker to tell than what.
pub fn has_any(held: [u8], waiting: [Word], uneaten: [Word]) -> Bool {
  claim result == can_use_some(held, waiting, uneaten)

  alphabet.any(stone => is_usable(stone, held, waiting, uneaten))
}

fn usable_stones(held: [u8], waiting: [Word], uneaten: [Word]) -> List<u8> {
  claim result == alphabet.filter(stone => can_be_used(stone, held, waiting, uneaten))
  claim result.all_distinct(stone => stone)
  claim every stone: u8 {
    result.has(stone) == ('A' <= stone <= 'Z' and can_be_used(stone, held, waiting, uneaten))
  }

  prove every stone: u8 { alphabet.has(stone) == ('A' <= stone <= 'Z') }
  prove alphabet.all_distinct(stone => stone)
  alphabet.filter(stone => is_usable(stone, held, waiting, uneaten))
}

fn is_usable(stone: u8, held: [u8], waiting: [Word], uneaten: [Word]) -> Bool {
  claim result == can_be_used(stone, held, waiting, uneaten)

  if waiting.any(letters => usefully_splits(stone, letters, held)) { return true }
  uneaten.any(letters => usefully_splits(stone, letters, held))
    and backlog(waiting, held + [stone]) < full_weight
}

// Puts first the stones that clear the most waiting letters, and among those the most nourishing.
fn rank(edit stones: List<u8>, waiting: [Word], targets: [Word], held: [u8]) {
  claim is_permutation(stones, old stones)
  claim every later in 0..stones.size {
    every earlier in 0..later {
      backlog_after(waiting, held + [stones[earlier]])
        <= backlog_after(waiting, held + [stones[later]])
    }
  }

  stones.sort_by(stone => (backlog(waiting, held + [stone]), -gain(stone, targets, held)))
}

// How many waiting letters these stones would neither crush nor free to be digested.
fn backlog(waiting: [Word], stones: [u8]) -> Int {
  claim result == backlog_after(waiting, stones)

  waiting.sum(letters => {
    parts = Piece { start: 0, letters }.grind(stones)
    parts.sum(part => if is_digestible(part.letters) { 0 } else { part.letters.size })
  })
}

fn gain(stone: u8, targets: [Word], held: [u8]) -> Int {
  targets.sum(letters => max(0, extra_harvest(stone, letters, held)))
}
