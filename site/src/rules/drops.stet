// What a new stone would spoil, which the dinosaur warns of before it's swallowed.
import ./grinding { extra_harvest, harvest, yield_of }
import ./words { Word }

// What a leaf is worth with the held stones alone, and the less that it's worth with another too.
pub data Drop { leaf: Word, from: Int, to: Int }

spec fn loss(stone: u8, letters: [u8], held: [u8]) -> Int {
  yield_of(letters, held) - yield_of(letters, held + [stone])
}

// The leaf that would lose most to this stone, or the first of those that would lose as much.
pub fn worst_drop(stone: u8, held: [u8], uneaten: [Word]) -> Drop? {
  claim (result is none) == every leaf in uneaten { loss(stone, leaf, held) <= 0 }
  claim if result is some(drop) {
    drop.from == yield_of(drop.leaf, held)
      and drop.to == yield_of(drop.leaf, held + [stone])
      and drop.to < drop.from
  }

  claim if result is some(drop) {
    (every leaf in uneaten { loss(stone, leaf, held) <= drop.from - drop.to })
      and uneaten.first_where(leaf => loss(stone, leaf, held) == drop.from - drop.to) == drop.leaf
  }

  leaf = try uneaten.min_by(letters => extra_harvest(stone, letters, held))
  (from, to) = (harvest(leaf, held), harvest(leaf, held + [stone]))
  if to < from { Drop { leaf, from, to } } else { none }
}
