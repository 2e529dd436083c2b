// Which stones are offered when the stomach has room for one.
import ./grinding { Piece, extra_harvest, scraps_of, stretches_fit, yield_of }
import ./stomach { Stomach, full_weight }
import ./words { Word, is_digestible, words_on }

pub const most_offers = 3

const alphabet: List<u8> = "ABCDEFGHIJKLMNOPQRSTUVWXYZ".bytes.list()

// All that the offers depend on: the held stones' letters, and what a new stone could work on.
pub data Situation { held: List<u8>, waiting: List<Word>, uneaten: List<Word> }

pub fn Situation.new(stomach: Stomach, leaves: [Word?]) -> Situation {
  // The claims about offers call this too, so a slip here mustn't go unnoticed.
  claim result.held == stomach.stones.map(stone => stone.letter)
  claim result.waiting == stomach.waiting.map(piece => piece.letters)
  claim result.uneaten == leaves.filter_map(leaf => leaf)

  Situation {
    held: stomach.stone_letters(),
    waiting: stomach.waiting.map(piece => piece.letters),
    uneaten: words_on(leaves),
  }
}

// What the claims mean by useful: with this stone too, the word or piece gives more nourishment
// than it does with the held ones alone. It calls none of the code that picks the offers.
pub spec fn is_useful(stone: u8, letters: [u8], held: [u8]) -> Bool {
  opaque

  letters.has(stone) and yield_of(letters, held + [stone]) > yield_of(letters, held)
}

pub spec fn is_useful_for_any(stone: u8, targets: [Word], held: [u8]) -> Bool {
  targets.any(letters => is_useful(stone, letters, held))
}

// A stone that only suits the tree is of no use unless the dinosaur can eat once it has swallowed
// it.
pub spec fn can_be_used(stone: u8, situation: Situation) -> Bool {
  is_useful_for_any(stone, situation.waiting, situation.held)
    or (is_useful_for_any(stone, situation.uneaten, situation.held)
      and backlog_with(stone, situation) < 12)
}

// Whether these are the stones to offer: three that can be used, or all of them if there are fewer.
pub spec fn are_right(offers: [u8], situation: Situation) -> Bool {
  offers.size <= 3
    and is_ascending(offers)
    and (every stone in offers { can_be_used(stone, situation) })
    and every stone: u8 {
      if 'A' <= stone <= 'Z' and can_be_used(stone, situation) and not offers.has(stone) {
        offers.size == 3 and every offer in offers {
          backlog_with(offer, situation) <= backlog_with(stone, situation)
        }
      }
    }
}

// Whether these are the usual offers and the worn letter if it can be used, from A to Z and once
// each.
pub spec fn are_joined(offers: [u8], usual: [u8], worn: u8?, situation: Situation) -> Bool {
  is_ascending(offers) and offers.size <= usual.size + 1 and every stone: u8 {
    offers.has(stone) == (usual.has(stone) or (worn == stone and can_be_used(stone, situation)))
  }
}

pub spec fn is_ascending(stones: [u8]) -> Bool {
  every later in 0..stones.size {
    every earlier in 0..later { stones[earlier] < stones[later] }
  }
}

pub spec fn can_use_some(situation: Situation) -> Bool {
  any stone: u8 { 'A' <= stone <= 'Z' and can_be_used(stone, situation) }
}

// How many letters would still wait once these stones had ground the pieces.
pub spec fn backlog_after(pieces: [Word], stones: [u8]) -> Int {
  opaque

  pieces.sum(letters => scraps_of(letters, stones))
}

pub spec fn backlog_with(stone: u8, situation: Situation) -> Int {
  backlog_after(situation.waiting, situation.held + [stone])
}

pub proof fn backlog_never_grows(pieces: [Word], stones: [u8]) {
  claim backlog_after(pieces, stones) <= pieces.sum(letters => letters.size)

  prove every letters in pieces { scraps_of(letters, stones) <= letters.size } by {
    stretches_fit(letters, stones)
  }
}

// A split is useful if it frees more nourishment than the stones that are held would alone. So a
// stone doesn't count if those would crush the words that it frees.
pub fn usefully_splits(stone: u8, letters: [u8], held: [u8]) -> Bool {
  claim result == is_useful(stone, letters, held)

  // Whatever else it means, a useful stone leaves a word that can be digested.
  claim if result {
    Piece { start: 0, letters }.grind(held + [stone]).any(part => is_digestible(part.letters))
  }

  letters.has(stone) and extra_harvest(stone, letters, held) > 0
}

// Picks the most helpful stones, and lists them from A to Z so as not to give away which is best.
pub fn choose(situation: Situation) -> List<u8> {
  claim result.size == min(most_offers, alphabet.count(stone => can_be_used(stone, situation)))
  claim are_right(result, situation)

  var useful = usable_stones(situation)
  rank(edit useful, situation)
  spec ranked = useful
  prove every stone: u8 {
    if 'A' <= stone <= 'Z' and can_be_used(stone, situation) { ranked.has(stone) }
  }

  useful.truncate(most_offers)
  prove useful.all_distinct(stone => stone)
  prove every stone in ranked {
    useful.has(stone)
      or useful.size == 3 and every offer in useful {
        backlog_with(offer, situation) <= backlog_with(stone, situation)
      }
  }

  spec best = useful
  chosen = useful.sorted()
  prove every stone: u8 { chosen.has(stone) == best.has(stone) }
  chosen
}

// Adds the letter of a stone that has just worn away. Like any other offer, it has to be of use.
pub fn join(usual: [u8], worn: u8?, situation: Situation) -> List<u8> {
  proved require is_ascending(usual)
  claim are_joined(result, usual, worn, situation)
  claim if worn is none { result == usual }

  stone = worn else return usual
  if usual.has(stone) or not is_usable(stone, situation) { return usual }
  (usual + [stone]).sorted()
}

// Whether `choose` would offer anything, which is quicker to tell than what.
pub fn has_any(situation: Situation) -> Bool {
  claim result == can_use_some(situation)

  alphabet.any(stone => is_usable(stone, situation))
}

fn usable_stones(situation: Situation) -> List<u8> {
  claim result == alphabet.filter(stone => can_be_used(stone, situation))
  claim result.all_distinct(stone => stone)
  claim every stone: u8 {
    result.has(stone) == ('A' <= stone <= 'Z' and can_be_used(stone, situation))
  }

  prove every stone: u8 { alphabet.has(stone) == ('A' <= stone <= 'Z') }
  prove alphabet.all_distinct(stone => stone)
  alphabet.filter(stone => is_usable(stone, situation))
}

fn is_usable(stone: u8, situation: Situation) -> Bool {
  claim result == can_be_used(stone, situation)

  (held, waiting, uneaten) = (situation.held[..], situation.waiting[..], situation.uneaten[..])
  if waiting.any(letters => usefully_splits(stone, letters, held)) { return true }
  uneaten.any(letters => usefully_splits(stone, letters, held))
    and backlog(waiting, held + [stone]) < full_weight
}

// Puts first the stones that clear the most waiting letters, and among those the most nourishing.
fn rank(edit stones: List<u8>, situation: Situation) {
  claim is_permutation(stones, old stones)
  claim every later in 0..stones.size {
    every earlier in 0..later {
      backlog_with(stones[earlier], situation) <= backlog_with(stones[later], situation)
    }
  }

  // For a full dinosaur, ties go to the stone that gets the most out of the backlog.
  (held, waiting, uneaten) = (situation.held[..], situation.waiting[..], situation.uneaten[..])
  targets = if backlog(waiting, held) < full_weight { waiting + uneaten } else { waiting.list() }
  stones.sort_by(stone => (backlog(waiting, held + [stone]), -gain(stone, targets, held)))
}

// How many waiting letters these stones would neither crush nor free to be digested.
fn backlog(waiting: [Word], stones: [u8]) -> Int {
  claim result == backlog_after(waiting, stones)

  waiting.sum(letters => {
    parts = Piece { start: 0, letters }.grind(stones)
    parts.sum(part => if is_digestible(part.letters) { 0 } else { part.letters.size })
  })
}

fn gain(stone: u8, targets: [Word], held: [u8]) -> Int {
  targets.sum(letters => max(0, extra_harvest(stone, letters, held)))
}
