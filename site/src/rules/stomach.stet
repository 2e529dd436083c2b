// What's inside the dinosaur: its stones, the pieces that wait, and the ones that it has digested.
import ./grinding {
  Piece, copies_in, grind_all, holders, is_clear_of, scraps_of, stretches, stretches_add_up,
  yield_of,
}
import ./words { is_digestible, nourishment_of, worth }

// The dinosaur won't eat while this many letters are waiting.
pub const full_weight = 12

pub data Stone { letter: u8, grinds_left: Int } where grinds_left >= 1

// A stone wears by one grind if it has any letters to crush, however many. None means that it's
// gone.
fn Stone.after_grinding(self, pieces: [Piece]) -> Stone? {
  claim (result is none) == (grinds_after(self, pieces) == 0)
  claim if result is some(worn) {
    worn.letter == @letter and worn.grinds_left == grinds_after(self, pieces)
  }

  if not pieces.any(piece => piece.letters.has(@letter)) { return self }
  if @grinds_left == 1 { return none }
  Stone { letter: @letter, grinds_left: @grinds_left - 1 }
}

fn wear(stones: [Stone], pieces: [Piece]) -> List<Stone> {
  claim is_worn_from(result, stones, pieces)
  claim every kept in result {
    any stone in stones { stone.letter == kept.letter }
  }

  stones.filter_map(stone => stone.after_grinding(pieces))
}

// Whether `kept` are just the stones that have grinds left once they've ground these pieces.
spec fn is_worn_from(kept: [Stone], stones: [Stone], pieces: [Piece]) -> Bool {
  lasting = stones.filter(stone => grinds_after(stone, pieces) > 0)
  kept.size == lasting.size and every place, stone in lasting {
    kept[place].letter == stone.letter and kept[place].grinds_left == grinds_after(stone, pieces)
  }
}

spec fn grinds_after(stone: Stone, pieces: [Piece]) -> Int {
  stone.grinds_left - (if copies_in(pieces, stone.letter) > 0 { 1 } else { 0 })
}

pub type Stomach {
  pub readonly stones: List<Stone>,
  pub readonly waiting: List<Piece> = [],
  pub readonly digested: List<Piece> = [],
  pub readonly letters_eaten: Int = 0,
}
  // SPEC.md: Each piece is digested only once. No letter is in two digested pieces, and none that
  // has been digested is still waiting to be digested again.
  claim every number: Int {
    holders(@digested, number) + holders(@waiting, number)
      <= (if 0 <= number < @letters_eaten { 1 } else { 0 })
  }
  claim @letters_eaten >= 0
  // Only words are digested, and no word is left waiting.
  claim every piece in @digested { is_digestible(piece.letters) }
  claim every piece in @waiting { not is_digestible(piece.letters) }
  // Nothing waits that a held stone could break further.
  claim every piece in @waiting {
    is_clear_of(piece.letters, @stones.map(stone => stone.letter))
  }

pub fn Stomach.new(take stones: List<Stone>) -> Stomach {
  claim result.stones == stones and result.waiting == [] and result.digested == []

  Stomach { stones }
}

pub fn Stomach.stone_letters(self) -> List<u8> { @stones.map(stone => stone.letter) }

pub fn Stomach.nourishment(self) -> Int {
  // Each digested piece scores once, and nothing else scores.
  claim result == @digested.sum(piece => worth(piece.letters))

  @digested.sum(piece => nourishment_of(piece.letters))
}

pub spec fn Stomach.long_words_digested(self) -> Int {
  @digested.count(piece => piece.letters.size >= 5)
}

pub fn Stomach.weight(self) -> Int { @waiting.sum(piece => piece.letters.size) }

// The number is written out, so that the limit can't be changed unnoticed.
pub spec fn Stomach.can_eat(self) -> Bool { @waiting.sum(piece => piece.letters.size) < 12 }

pub fn Stomach.is_full(self) -> Bool {
  claim result == not @can_eat()

  @weight() >= full_weight
}

// What one turn of the stomach did, for the page to show.
pub data Churn { stones: List<Stone>, pieces: List<Piece>, parts: List<Piece> }

// The letter of the leftmost stone that this turn wore away.
pub fn Churn.first_worn(self) -> u8? {
  claim result == @stones.first_where(stone => grinds_after(stone, @pieces) == 0)?.letter

  @stones.first_where(stone => stone.after_grinding(@pieces) is none)?.letter
}

// Grinds a new word, together with whatever is waiting.
pub fn Stomach.eat(edit self, letters: [u8]) -> Churn {
  claim (old self).eats(letters, result, self)

  // A letter that matches no stone is never lost or doubled.
  claim every letter: u8 {
    if not (old self).stone_letters().has(letter) {
      @copies_of(letter) == (old self).copies_of(letter) + letters.count(other => other == letter)
    }
  }

  @churn(copy @stones, letters)
}

// Grinds whatever is waiting with one more stone.
pub fn Stomach.swallow(edit self, stone: Stone) -> Churn {
  claim (old self).swallows(stone, result, self)

  // A new stone takes nothing but its own letter.
  claim every letter: u8 {
    if letter != stone.letter { @copies_of(letter) == (old self).copies_of(letter) }
  }

  @churn(@stones + [stone], none)
}

// Gives up the stone with this letter. Nothing is ground.
pub fn Stomach.cough_up(edit self, letter: u8) -> Churn {
  require @stone_letters().has(letter)
  claim (old self).coughs_up(letter, result, self)

  @stones = @stones_without(letter)
  Churn { stones: @stones, pieces: [], parts: [] }
}

pub fn Stomach.stones_without(self, letter: u8) -> List<Stone> {
  place = @stone_letters().find(letter) else return @stones
  @stones[..place] + @stones[place + 1..]
}

// Whether one stone with this letter has gone, while the others keep their order and their dots,
// and no piece is touched.
pub spec fn Stomach.coughs_up(self, letter: u8, churn: Churn, after: Stomach) -> Bool {
  (any place, stone in @stones {
    stone.letter == letter and after.stones == @stones[..place] + @stones[place + 1..]
  })
    and after.waiting == @waiting
    and after.digested == @digested
    and after.letters_eaten == @letters_eaten
    and churn.stones == after.stones
    and churn.pieces.is_empty()
    and churn.parts.is_empty()
}

// Whether eating just these letters, with the stones that are held, leads to `after`.
pub spec fn Stomach.eats(self, letters: [u8], churn: Churn, after: Stomach) -> Bool {
  churn.stones == @stones
    and churn.pieces == @waiting + [Piece { start: @letters_eaten, letters }]
    and after.letters_eaten == @letters_eaten + letters.size
    and follows(self, churn, after)
}

// Whether adding just this stone to those that are held leads to `after`.
pub spec fn Stomach.swallows(self, stone: Stone, churn: Churn, after: Stomach) -> Bool {
  churn.stones == @stones + [stone]
    and churn.pieces == @waiting
    and after.letters_eaten == @letters_eaten
    and follows(self, churn, after)
}

// Every piece is ground by every stone. The parts that are words are digested and scored, and the
// rest wait.
spec fn follows(before: Stomach, churn: Churn, after: Stomach) -> Bool {
  churn.parts
      == churn.pieces.flat_map(piece => piece.grind(churn.stones.map(stone => stone.letter)))
    and churn.parts.map(part => part.letters) == churn.pieces.flat_map(
      piece => stretches(piece.letters, churn.stones.map(stone => stone.letter))
    )
    and after.digested == before.digested + churn.parts.filter(part => is_digestible(part.letters))
    and after.waiting == churn.parts.filter(part => not is_digestible(part.letters))
    and after.nourishment() == before.nourishment() + churn.parts.sum(part => worth(part.letters))
    and is_worn_from(after.stones, churn.stones, churn.pieces)
}

// How often a letter occurs among the pieces, digested or waiting.
pub spec fn Stomach.copies_of(self, letter: u8) -> Int {
  copies_in(@digested, letter) + copies_in(@waiting, letter)
}

fn Stomach.churn(edit self, take stones: List<Stone>, mouthful: [u8]?) -> Churn {
  claim result.stones == stones and follows(old self, result, self)
  claim match mouthful {
    some(letters) => result.pieces == old @waiting + [Piece { start: old @letters_eaten, letters }]
      and @letters_eaten == old @letters_eaten + letters.size
    none => result.pieces == old @waiting and @letters_eaten == old @letters_eaten
  }

  claim every letter: u8 {
    @copies_of(letter)
      == copies_in(old @digested, letter)
        + (if stones.map(stone => stone.letter).has(letter) {
          0
        } else {
          copies_in(result.pieces, letter)
        })
  }

  var pieces = copy @waiting
  if mouthful is some(letters) {
    pieces.push(Piece { start: @letters_eaten, letters })
    @letters_eaten += letters.size
  }

  parts = grind_all(pieces, stones.map(stone => stone.letter))
  @stones = wear(stones, pieces)
  @digested += parts.filter(part => is_digestible(part.letters))
  @waiting = parts.filter(part => not is_digestible(part.letters))
  prove every letter: u8 {
    @copies_of(letter) == copies_in(old @digested, letter) + copies_in(parts, letter)
  } by {
    sorting_keeps_letters(old @digested, parts, letter)
  }

  Churn { stones, pieces, parts }
}

// A stone that wears away leaves a place for another.
pub proof fn wearing_makes_room(churn: Churn, after: Stomach) {
  require is_worn_from(after.stones, churn.stones, churn.pieces), churn.first_worn() is not none
  claim after.stones.size < churn.stones.size
}

// Sorting the parts into words and scraps loses none of their letters.
proof fn sorting_keeps_letters(digested: [Piece], parts: [Piece], letter: u8) {
  claim copies_in(digested + parts.filter(part => is_digestible(part.letters)), letter)
      + copies_in(parts.filter(part => not is_digestible(part.letters)), letter)
    == copies_in(digested, letter) + copies_in(parts, letter)
}

// A new stone frees all that it can from the backlog, and never adds to that or costs a stone.
pub proof fn swallowing_does_no_harm(before: Stomach, stone: Stone, churn: Churn, after: Stomach) {
  require before.swallows(stone, churn, after)

  spec stones = before.stone_letters() + [stone.letter]
  claim after.nourishment()
    == before.nourishment() + before.waiting.sum(piece => yield_of(piece.letters, stones))
  claim after.waiting.sum(piece => piece.letters.size)
    <= before.waiting.sum(piece => piece.letters.size)
  claim after.waiting.sum(piece => piece.letters.size)
    == before.waiting.sum(piece => scraps_of(piece.letters, stones))
  claim if stone.grinds_left > 1 { after.stone_letters() == stones }

  prove churn.stones.map(held => held.letter) == stones
  stretches_add_up(before.waiting, stones)
  prove churn.parts.sum(part => worth(part.letters))
    == churn.parts.map(part => part.letters).sum(stretch => worth(stretch))
  prove churn.parts.sum(part => part.letters.size)
    == churn.parts.map(part => part.letters).sum(stretch => stretch.size)
  prove churn.parts.sum(part => part.letters.size)
    <= before.waiting.sum(piece => piece.letters.size)
  prove after.waiting.sum(piece => piece.letters.size)
    == churn.parts.sum(part => if is_digestible(part.letters) { 0 } else { part.letters.size })
  prove churn.parts.sum(part => if is_digestible(part.letters) { 0 } else { part.letters.size })
    == churn.parts
      .map(part => part.letters)
      .sum(stretch => if is_digestible(stretch) { 0 } else { stretch.size })
  prove every held in before.stones { copies_in(before.waiting, held.letter) == 0 }
  prove if stone.grinds_left > 1 {
    churn.stones.filter(held => grinds_after(held, churn.pieces) > 0) == churn.stones
  }
}
