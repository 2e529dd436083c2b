// Which stones are offered when one has worn away.
import ./grinding { Piece, yield_of }
import ./words { Word, is_digestible, nourishment_of }

pub const most_offers = 3

const alphabet: List<u8> = "ABCDEFGHIJKLMNOPQRSTUVWXYZ".bytes.list()

// What the claims mean by useful: with this stone too, the word or piece gives more nourishment
// than it does with the held ones alone. It calls none of the code that picks the offers.
pub spec fn is_useful(stone: u8, letters: [u8], held: [u8]) -> Bool {
  letters.has(stone) and yield_of(letters, held + [stone]) > yield_of(letters, held)
}

// The nourishment that these stones would get out of a word or a piece.
fn harvest(letters: [u8], stones: [u8]) -> Int {
  claim result == yield_of(letters, stones)

  Piece { start: 0, letters }.grind(stones).sum(part => nourishment_of(part.letters))
}

// How much more a stone would get out of a word or a piece than the held ones do, which can be
// negative.
pub fn extra_harvest(stone: u8, letters: [u8], held: [u8]) -> Int {
  harvest(letters, held + [stone]) - harvest(letters, held)
}

// A split is useful if it frees more nourishment than the stones that are held would alone. So a
// stone doesn't count if those would crush the words that it frees.
pub fn usefully_splits(stone: u8, letters: [u8], held: [u8]) -> Bool {
  claim result == is_useful(stone, letters, held)

  // Whatever else it means, a useful stone leaves a word that can be digested.
  claim if result {
    Piece { start: 0, letters }.grind(held + [stone]).any(part => is_digestible(part.letters))
  }

  letters.has(stone) and extra_harvest(stone, letters, held) > 0
}

// Picks the most helpful stones, and lists them from A to Z so as not to give away which is best.
pub fn choose(held: [u8], waiting: [Word], uneaten: [Word]) -> List<u8> {
  claim every stone in result {
    (waiting + uneaten).any(letters => is_useful(stone, letters, held))
  }

  claim result.size == min(
    most_offers,
    alphabet.count(stone => (waiting + uneaten).any(letters => is_useful(stone, letters, held))),
  )

  targets = waiting + uneaten
  var useful =
    alphabet.filter(stone => targets.any(letters => usefully_splits(stone, letters, held)))
  useful.sort_by(stone => (-relief(waiting, held + [stone]), -gain(stone, targets, held)))
  useful.truncate(most_offers)
  useful.sorted()
}

// How many waiting letters these stones would crush or free to be digested.
fn relief(waiting: [Word], stones: [u8]) -> Int {
  waiting.sum(letters => {
    parts = Piece { start: 0, letters }.grind(stones)
    letters.size
      - parts.sum(part => if is_digestible(part.letters) { 0 } else { part.letters.size })
  })
}

fn gain(stone: u8, targets: [Word], held: [u8]) -> Int {
  targets.sum(letters => max(0, extra_harvest(stone, letters, held)))
}
