// How stones break a word into pieces, and what those are worth.
import ./words { Word, is_digestible, nourishment_of, worth }

// Letters are numbered in the order that they're swallowed, and `start` is the number of a piece's
// first one. So two pieces that are spelled alike can still be told apart.
pub data Piece { start: Int, letters: Word }

pub fn Piece.end(self) -> Int { @start + @letters.size }

// Whether this piece has the letters that `whole` has at the same numbers.
pub spec fn Piece.is_part_of(self, whole: Piece) -> Bool {
  whole.start <= @start
    and @start + @letters.size <= whole.start + whole.letters.size
    and @letters == whole.letters[@start - whole.start..@start - whole.start + @letters.size]
}

// How many of the pieces have the letter with this number.
pub spec fn holders(pieces: [Piece], number: Int) -> Int {
  pieces.count(piece => piece.start <= number < piece.start + piece.letters.size)
}

// How often a letter occurs among the pieces.
pub spec fn copies_in(pieces: [Piece], letter: u8) -> Int {
  pieces.sum(piece => piece.letters.count(other => other == letter))
}

pub spec fn is_clear_of(letters: [u8], stones: [u8]) -> Bool {
  every letter in letters { not stones.has(letter) }
}

// What lies between the stones' letters. The claims use this plain version in place of `grind`.
pub spec fn stretches(letters: [u8], stones: [u8]) -> [Word] {
  opaque

  letters.split_where(letter => stones.has(letter)).filter(stretch => stretch.size > 0)
}

// The nourishment that these stones get out of a word or a piece.
pub spec fn yield_of(letters: [u8], stones: [u8]) -> Int {
  claim result >= 0

  stretches(letters, stones).sum(stretch => worth(stretch))
}

// How many letters these stones leave in stretches that aren't words.
pub spec fn scraps_of(letters: [u8], stones: [u8]) -> Int {
  stretches(letters, stones).sum(stretch => if is_digestible(stretch) { 0 } else { stretch.size })
}

// Breaks a piece wherever it has one of the stones' letters.
pub fn Piece.grind(self, stones: [u8]) -> List<Piece> {
  // SPEC.md: Grinding removes exactly the letters that match a stone and keeps the others in order.
  claim result.flat_map(part => part.letters) == @letters.filter(letter => not stones.has(letter))
  claim every part in result { is_clear_of(part.letters, stones) }
  claim every letter: u8 {
    copies_in(result, letter) == (if stones.has(letter) { 0 } else { copies_in([self], letter) })
  }

  // It gives the same pieces as the plain version, and so the same nourishment and scraps.
  claim result.map(part => part.letters) == stretches(@letters, stones)
  claim result.sum(part => worth(part.letters)) == yield_of(@letters, stones)
  claim result.sum(part => if is_digestible(part.letters) { 0 } else { part.letters.size })
    == scraps_of(@letters, stones)

  // No piece is empty or joins letters that weren't neighbors.
  claim every part in result { part.letters.size > 0 and part.is_part_of(self) }

  // There's a removed letter between any two pieces, so nothing breaks anywhere else.
  claim every later in 0..result.size {
    every earlier in 0..later { result[earlier].end() < result[later].start }
  }

  // No letter is in two pieces.
  claim every number: Int { holders(result, number) <= holders([self], number) }

  var parts = List<Piece>(), from = 0
  for at, letter in @letters {
    invariant 0 <= from <= at
    invariant is_clear_of(@letters[from..at], stones)
    invariant parts.map(part => part.letters) + stretches(@letters[from..], stones)
      == stretches(@letters, stones)
    invariant parts.flat_map(part => part.letters) + @letters[from..at]
      == @letters[..at].filter(kept => not stones.has(kept))
    invariant every kept: u8 {
      copies_in(parts, kept) + @letters[from..at].count(other => other == kept)
        == (if stones.has(kept) { 0 } else { @letters[..at].count(other => other == kept) })
    }

    invariant every number: Int {
      holders(parts, number) <= (if @start <= number < @start + from { 1 } else { 0 })
    }

    if stones.has(letter) {
      proof first_stretch(@letters[from..], stones, at - from)
      if from < at { parts.push(@slice(from, at)) }
      from = at + 1
    }
  }

  proof only_stretch(@letters[from..], stones)
  if from < @letters.size { parts.push(@slice(from, @letters.size)) }
  parts
}

fn Piece.slice(self, from: Int, to: Int) -> Piece {
  Piece { start: @start + from, letters: @letters[from..to].list() }
}

pub fn grind_all(pieces: [Piece], stones: [u8]) -> List<Piece> {
  claim result == pieces.flat_map(piece => piece.grind(stones))
  claim every number: Int { holders(result, number) <= holders(pieces, number) }
  claim every part in result { is_clear_of(part.letters, stones) }
  claim every letter: u8 {
    copies_in(result, letter) == (if stones.has(letter) { 0 } else { copies_in(pieces, letter) })
  }

  claim result.map(part => part.letters)
    == pieces.flat_map(piece => stretches(piece.letters, stones))

  var parts = List<Piece>()
  for at, piece in pieces {
    // The prover can do without this, but only by a long search.
    invariant every number: Int { holders(parts, number) <= holders(pieces[..at], number) }

    parts += piece.grind(stones)
  }

  parts
}

// The nourishment that these stones would get out of a word or a piece.
pub fn harvest(letters: [u8], stones: [u8]) -> Int {
  claim result == yield_of(letters, stones)

  Piece { start: 0, letters }.grind(stones).sum(part => nourishment_of(part.letters))
}

// How much more a stone would get out of a word or a piece than the held ones do, which can be
// negative.
pub fn extra_harvest(stone: u8, letters: [u8], held: [u8]) -> Int {
  harvest(letters, held + [stone]) - harvest(letters, held)
}

proof fn first_stretch(letters: [u8], stones: [u8], at: Int) {
  require 0 <= at < letters.size, stones.has(letters[at]), is_clear_of(letters[..at], stones)
  claim stretches(letters, stones)
    == (if at == 0 { [] } else { [letters[..at]] }) + stretches(letters[at + 1..], stones)
}

pub proof fn only_stretch(letters: [u8], stones: [u8]) {
  require is_clear_of(letters, stones)
  claim stretches(letters, stones) == (if letters.is_empty() { [] } else { [letters] })
}

pub proof fn stretches_fit(letters: [u8], stones: [u8]) {
  claim stretches(letters, stones).sum(stretch => stretch.size) <= letters.size

  if letters.find_where(letter => stones.has(letter)) is some(at) {
    first_stretch(letters, stones, at)
    stretches_fit(letters[at + 1..], stones)
  }
}

// The stretches of several pieces give what each piece does alone, and have no more letters.
pub proof fn stretches_add_up(pieces: [Piece], stones: [u8]) {
  spec all = pieces.flat_map(piece => stretches(piece.letters, stones))
  claim all.sum(stretch => worth(stretch)) == pieces.sum(piece => yield_of(piece.letters, stones))
  claim all.sum(stretch => if is_digestible(stretch) { 0 } else { stretch.size })
    == pieces.sum(piece => scraps_of(piece.letters, stones))
  claim all.sum(stretch => stretch.size) <= pieces.sum(piece => piece.letters.size)

  if pieces.last() is some(piece) {
    stretches_add_up(pieces[..pieces.size - 1], stones)
    stretches_fit(piece.letters, stones)
  }
}
