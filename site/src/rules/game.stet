// A meal or a graze as it stands, and the moves that change it.
import json { Json }
import ./choices { can_cough, choices_in }
import ./coughs { Coughs, after_digesting }
import ./drops { Drop, worst_drop }
import ./offers { Situation, is_useful }
import ./stomach { Churn, Stomach, Stone, wearing_makes_room }
import ./words { Word, words_on }

part guarantees

pub const most_leaves = 6

// How many stones the stomach holds.
pub type Room = Int where 1 <= it <= 3

// How many grinds a new stone lasts. It's at least two, so that a stone that's offered for a word
// on the tree is still there for that word after it has ground what was waiting.
pub type Hardness = Int where 2 <= it <= 3

pub data Setup {
  words: List<Word>,
  stones: List<Stone>,
  room: Room,
  hardness: Hardness,
  coughs: Coughs? = none,
  // Whether a stone that wears away can be had again.
  renews_stones: Bool = false,
} where stones.size <= room

pub type Move = feed(Word) | swallow(u8) | cough(u8)
Move is Json

// A game is coughing when that's the only move left.
pub type Phase = feeding | choosing | coughing | over

pub type Game {
  // A leaf keeps its place on the tree, and is none once it's eaten and no bud is left to replace
  // it.
  pub readonly leaves: List<Word?>,
  pub readonly buds: List<Word>,
  pub readonly stomach: Stomach,
  pub readonly room: Room,
  pub readonly hardness: Hardness,
  pub readonly renews_stones: Bool,
  // This is none in a game that's played without coughs.
  pub readonly coughs: Coughs?,
  // The letter of the leftmost stone that the last move wore away, in a game that renews stones.
  worn: u8?,
  // The letters of the stones on offer, and of the held ones that can be coughed up now.
  pub readonly offers: List<u8>,
  pub readonly coughable: List<u8>,
  // The offers that don't depend on which stone has worn away.
  usual_offers: List<u8>,
}
  // SPEC.md: Every stone on offer can usefully split at least one uneaten word or waiting piece.
  claim every stone in @offers {
    held = @stomach.stone_letters()
    @stomach.waiting.any(piece => is_useful(stone, piece.letters, held))
      or @leaves.any(leaf => leaf is some(letters) and is_useful(stone, letters, held))
  }
  claim @offers.is_empty() or @stomach.stones.size < @room
  // Whenever there's room, the stones that the dinosaur can use are on offer.
  claim if @stomach.stones.size < @room {
    offers.are_right(@usual_offers, Situation(@stomach, @leaves))
  }
  // A worn stone joins them if it can be used, but only in a game that renews stones.
  claim offers.are_joined(@offers, @usual_offers, @worn, Situation(@stomach, @leaves))
  claim @renews_stones or @offers == @usual_offers
  // No stone can be coughed up while others are on offer.
  claim every letter: u8 {
    @coughable.has(letter) == (@offers.is_empty() and can_cough(letter, @coughs, @stomach, @leaves))
  }
  claim @stomach.stones.size <= @room and @leaves.size <= most_leaves
  // Buds wait only while the tree is full of leaves, so none is left with nowhere to grow.
  claim @buds.is_empty() or (@leaves.size == 6 and every leaf in @leaves { leaf is not none })

pub fn Game.new(setup: Setup) -> Game {
  claim result.stomach == Stomach(setup.stones)
  claim result.room == setup.room and result.hardness == setup.hardness
  claim result.coughs == setup.coughs
  claim result.renews_stones == setup.renews_stones and result.worn is none
  claim every word: Word {
    result.uneaten_copies_of(word) == setup.words.count(other => other == word)
  }

  count = min(setup.words.size, most_leaves)
  leaves = setup.words[..count].map(letters => some(letters))
  stomach = Stomach(setup.stones)
  choices = choices_in(leaves, stomach, setup.room, setup.coughs, none)
  Game {
    leaves,
    buds: setup.words[count..],
    stomach,
    room: setup.room,
    hardness: setup.hardness,
    renews_stones: setup.renews_stones,
    coughs: setup.coughs,
    worn: none,
    offers: choices.offers,
    coughable: choices.coughable,
    usual_offers: choices.usual_offers,
  }
}

pub fn Game.words_left(self) -> Int { @leaves.count(leaf => leaf is not none) + @buds.size }

pub spec fn Game.uneaten_copies_of(self, word: Word) -> Int {
  @leaves.count(leaf => leaf == word) + @buds.count(bud => bud == word)
}

pub fn Game.situation(self) -> Situation { Situation(@stomach, @leaves) }

// The held stones that the player can point at, even if only to hear why they can't be coughed up.
pub fn Game.pickable_stones(self) -> List<u8> {
  if @coughs is none { [] } else { @stomach.stone_letters() }
}

// The leaf on the tree that this stone would spoil most.
pub fn Game.drop_from(self, stone: u8) -> Drop? {
  worst_drop(stone, @stomach.stone_letters(), words_on(@leaves))
}

// The moves that the player may make.
pub spec fn Game.allows(self, move: Move) -> Bool {
  match move {
    :feed(letters) => @offers.is_empty() and @stomach.can_eat() and @leaves.has(some(letters))
    :swallow(letter) => @offers.has(letter)
    :cough(letter) => @offers.is_empty() and can_cough(letter, @coughs, @stomach, @leaves)
  }
}

// A worn stone has to be replaced before the next mouthful, unless no stone would be useful.
pub fn Game.moves(self) -> List<Move> {
  claim every move: Move { result.has(move) == @allows(move) }

  if not @offers.is_empty() { return @offers.map(letter => Move.swallow(letter)) }
  coughs = @coughable.map(letter => Move.cough(letter))
  if @stomach.is_full() { return coughs }
  words_on(@leaves).map(letters => Move.feed(letters)) + coughs
}

pub fn Game.phase(self) -> Phase {
  // A game ends just when there's no move left.
  claim (result == :over) == every move: Move { not @allows(move) }
  claim (result == :choosing) == not @offers.is_empty()
  claim (result == :feeding) == any letters: Word { @allows(:feed(letters)) }

  // It never ends with words left, unless the dinosaur is too full for them.
  claim if result == :over and @words_left() > 0 { not @stomach.can_eat() }

  match @moves().first() {
    some(:swallow(_)) => :choosing
    some(:feed(_)) => :feeding
    some(:cough(_)) => :coughing
    none => :over
  }
}

// Whether everything has been eaten, and nothing is left waiting.
pub fn Game.is_clean(self) -> Bool { @words_left() == 0 and @stomach.waiting.is_empty() }

// Whether this move, and nothing else, turns the game into `after`.
pub spec fn Game.leads_to(self, move: Move, churn: Churn, after: Game) -> Bool {
  after.room == @room and after.hardness == @hardness and match move {
    :feed(letters) => @stomach.eats(letters, churn, after.stomach)
      and @sheds(letters, after)
      and @earns_coughs(after)
    :swallow(letter) => @stomach.swallows(
      Stone { letter, grinds_left: @hardness },
      churn,
      after.stomach,
    )
      and after.leaves == @leaves
      and after.buds == @buds
      and @earns_coughs(after)
    :cough(letter) => @stomach.coughs_up(letter, churn, after.stomach)
      and after.leaves == @leaves
      and after.buds == @buds
      and @coughs is some(had)
      and after.coughs is some(has)
      and has == had - 1
  }
}

// Whether each newly digested word of five or more letters has earned a cough, up to three in hand.
// The numbers are written out, so that they can't be changed unnoticed.
spec fn Game.earns_coughs(self, after: Game) -> Bool {
  coughs = @coughs else return after.coughs is none
  earned = after.stomach.long_words_digested() - @stomach.long_words_digested()
  after.coughs is some(now) and now == min(coughs + earned, 3)
}

// Whether a leaf with this word has made way for the next bud, while the others stay where they
// are.
spec fn Game.sheds(self, letters: Word, after: Game) -> Bool {
  after.buds == @buds[..max(@buds.size - 1, 0)] and any place, leaf in @leaves {
    leaf == letters and after.leaves == @leaves.with_item_at(place, @buds.last())
  }
}

// Returns none, and changes nothing, if the move isn't allowed now.
pub fn Game.play(edit self, move: Move) -> Churn? {
  claim (result is not none) == (old self).moves().has(move)
  claim if result is none { identical(self, old self) }
  claim if result is some(churn) { (old self).leads_to(move, churn, self) }

  // A word that's eaten leaves the tree, so it can't be fed again.
  claim @words_left()
    == old @words_left() - (if result is not none and move is :feed(_) { 1 } else { 0 })
  claim every word: Word {
    @uneaten_copies_of(word)
      == (old self).uneaten_copies_of(word)
        - (if result is not none and move == :feed(word) { 1 } else { 0 })
  }

  // No letter is lost or doubled on its way from the tree, unless it matches a stone.
  claim if result is not none and move is :feed(letters) {
    every letter: u8 {
      if not (old @stomach).stone_letters().has(letter) {
        @stomach.copies_of(letter)
          == (old @stomach).copies_of(letter) + letters.count(other => other == letter)
      }
    }
  }

  // What has been digested stays digested.
  claim (old @stomach.digested).is_prefix_of(@stomach.digested)

  // A cough is never spent for nothing: it puts a stone on offer, and every offer is useful.
  claim if result is not none and move is :cough(_) { not @offers.is_empty() }

  // Coughs are never lost but by coughing, and never gained without a long word.
  claim (@coughs is none) == (old @coughs is none)
  claim if old @coughs is some(had) and @coughs is some(has) {
    0 <= has <= 3
      and (if has < had { move is :cough(_) and has == had - 1 })
      and has - had <= @stomach.long_words_digested() - (old @stomach).long_words_digested()
  }

  // A stone can be had again only straight after the move that wore it away, and never by a cough.
  claim @renews_stones == old @renews_stones
  claim if result is some(churn) {
    @worn == (if @renews_stones { churn.first_worn() } else { none })
  }

  claim if result is not none and move is :cough(_) { @offers == @usual_offers }

  if not @moves().has(move) { return none }
  digested_before = @stomach.digested.size
  churn = match move {
    :feed(letters) => {
      place = @leaves.find_where(leaf => leaf == letters) else panic("a listed word has no leaf")
      @leaves[place] = @buds.pop()
      @stomach.eat(letters)
    }
    :swallow(letter) => @stomach.swallow(Stone { letter, grinds_left: @hardness })
    :cough(letter) => @stomach.cough_up(letter)
  }

  if @coughs is some(coughs) {
    @coughs = if move is :cough(_) {
      coughs - 1
    } else {
      after_digesting(coughs, @stomach.digested[digested_before..])
    }
  }

  prove @stomach.stones.size <= @room
  @worn = if @renews_stones { churn.first_worn() } else { none }
  prove if @worn is not none { move is not :cough(_) and @stomach.stones.size < @room } by {
    wearing_makes_room(churn, @stomach)
  }

  choices = choices_in(@leaves, @stomach, @room, @coughs, @worn)
  prove if move is :cough(_) { not choices.usual_offers.is_empty() }
  @offers = choices.offers
  @coughable = choices.coughable
  @usual_offers = choices.usual_offers
  churn
}

// A move with the game on either side of it.
pub data Turn { before: Game, move: Move, churn: Churn, after: Game }

pub fn Game.try_move(self, move: Move) -> Turn? {
  claim (result is not none) == @allows(move)
  claim if result is some(turn) {
    turn.before == self and turn.move == move and @leads_to(move, turn.churn, turn.after)
  }

  var after = copy self
  churn = try after.play(move)
  Turn { before: self, move, churn, after }
}
