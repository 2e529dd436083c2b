// What's inside the dinosaur: its stones, the pieces that wait, and the ones that it has digested.
import ./grinding { Piece, grind_all, holders }
import ./words { is_digestible, nourishment_of, worth }

// The dinosaur won't eat while this many letters are waiting.
pub const full_weight = 12

pub data Stone { letter: u8, grinds_left: Int } where grinds_left >= 1

// A stone wears by one grind if it has any letters to crush, however many. None means that it's
// gone.
fn Stone.after_grinding(self, pieces: [Piece]) -> Stone? {
  if not pieces.any(piece => piece.letters.has(@letter)) { return self }
  if @grinds_left == 1 { return none }
  Stone { letter: @letter, grinds_left: @grinds_left - 1 }
}

pub type Stomach {
  pub readonly stones: List<Stone>,
  pub readonly waiting: List<Piece> = [],
  pub readonly digested: List<Piece> = [],
  pub readonly letters_eaten: Int = 0,
}
  // Each piece is digested only once: no letter is in two digested pieces, and none that has been
  // digested is still waiting to be digested again.
  claim every number: Int {
    holders(@digested, number) + holders(@waiting, number)
      <= (if 0 <= number < @letters_eaten { 1 } else { 0 })
  }
  claim @letters_eaten >= 0
  // Only words are digested, and no word is left waiting.
  claim every piece in @digested { is_digestible(piece.letters) }
  claim every piece in @waiting { not is_digestible(piece.letters) }

pub fn Stomach.new(take stones: List<Stone>) -> Stomach { Stomach { stones } }

pub fn Stomach.stone_letters(self) -> List<u8> { @stones.map(stone => stone.letter) }

pub fn Stomach.nourishment(self) -> Int {
  // Each digested piece scores once, and nothing else scores.
  claim result == @digested.sum(piece => worth(piece.letters))

  @digested.sum(piece => nourishment_of(piece.letters))
}

pub fn Stomach.weight(self) -> Int { @waiting.sum(piece => piece.letters.size) }

pub fn Stomach.is_full(self) -> Bool {
  // The number is written out, so that the limit can't be changed unnoticed.
  claim result == (@waiting.sum(piece => piece.letters.size) >= 12)

  @weight() >= full_weight
}

// What one turn of the stomach did, for the page to show.
pub data Churn { stones: List<Stone>, pieces: List<Piece>, parts: List<Piece> }

// Grinds a new word, together with whatever is waiting.
pub fn Stomach.eat(edit self, letters: [u8]) -> Churn {
  claim result.stones == old @stones
  claim result.pieces == old @waiting + [Piece { start: old @letters_eaten, letters }]
  claim follows(old self, result, self)

  @churn(copy @stones, letters)
}

// Grinds whatever is waiting with one more stone.
pub fn Stomach.swallow(edit self, stone: Stone) -> Churn {
  claim result.stones == old @stones + [stone] and result.pieces == old @waiting
  claim follows(old self, result, self)

  @churn(@stones + [stone], none)
}

// Every piece is ground by every stone. The parts that are words are digested and scored, and the
// rest wait.
spec fn follows(before: Stomach, churn: Churn, after: Stomach) -> Bool {
  churn.parts
      == churn.pieces.flat_map(piece => piece.grind(churn.stones.map(stone => stone.letter)))
    and after.digested == before.digested + churn.parts.filter(part => is_digestible(part.letters))
    and after.waiting == churn.parts.filter(part => not is_digestible(part.letters))
    and after.nourishment() == before.nourishment() + churn.parts.sum(part => worth(part.letters))
}

fn Stomach.churn(edit self, take stones: List<Stone>, mouthful: [u8]?) -> Churn {
  var pieces = copy @waiting
  if mouthful is some(letters) {
    pieces.push(Piece { start: @letters_eaten, letters })
    @letters_eaten += letters.size
  }

  parts = grind_all(pieces, stones.map(stone => stone.letter))
  @stones = stones.filter_map(stone => stone.after_grinding(pieces))
  @digested += parts.filter(part => is_digestible(part.letters))
  @waiting = parts.filter(part => not is_digestible(part.letters))
  Churn { stones, pieces, parts }
}
