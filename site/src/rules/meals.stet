// What there is to play: fifteen set meals, and a long graze through every word.
import json { Json }
import random
import ./coughs { Coughs }
import ./game { Game, Hardness, Move, Room, Setup }
import ./stomach { Stone }
import ./words { long_words, word }

// A stone is written as its letter and the grinds that it has left. `best` is the most nourishment
// that a meal can give with nothing left over, which a test checks by trying every way to eat it.
// `coughs` are those in hand at the start, and none if the meal is played without them.
pub table Meal | title: Str | stones: Str | hardness: Hardness | coughs: Coughs? | best: Int
    | words: Str {
  snack    | "First Bites"      | "S2"       | 2 | none | 67  | "CATSUP PARSNIP PANTHER"
  garden   | "The Garden"       | "N1"       | 2 | none | 62  | "PUMPKIN CHICKPEA PARSNIP"
  zoo      | "Zoo Lunch"        | "G1 K1"    | 2 | none | 80  | "PIGLET PANTHER MUSKRAT BOBCAT"
  birds    | "Bird Table"       | "P1 T2"    | 2 | none | 70  | "SPARROW MAGPIE WAGTAIL PARTRIDGE"
  sea      | "Seafood"          | "H2 S2"    | 2 | none | 81  | "SEASHORE SANDBOX FLAGSHIP SHIPMATE"
  house    | "Home Cooking"     | "D2 M2"    | 2 | none | 102 | "DOORMAT WINDOW ARMCHAIR WARDROBE BATHTUB"
  woods    | "Forest Floor"     | "L1 S2"    | 2 | none | 106 | "FOXGLOVE COWSLIP TOADSTOOL MARIGOLD BRACKEN"
  sky      | "Pie in the Sky"   | "N2 T2 W1" | 3 | none | 127 | "SNOWFLAKE TORNADO HAILSTONE MOONBEAM AIRPLANE"
  town     | "Out on the Town"  | "C2 I2 M1" | 3 | none | 82  | "TAXICAB DENTIST LOLLIPOP MUSTACHE MASCOT"
  castle   | "Royal Banquet"    | "E3 L2 M2" | 3 | none | 91  | "PALACE HELMET MERMAID DUNGEON RAMPART COSTUME"
  rocks    | "Stone Soup"       | "H1 N2 P3" | 3 | none | 124 | "LIMESTONE ASPHALT CANYON WISHBONE FURNACE TOMBSTONE"
  feast    | "Midnight Feast"   | "D3 S2 U1" | 3 | none | 111 | "AWESOME PARADOX THOUSAND PASTIME BANDAGE TEMPLATE"
  tea      | "Tea Time"         | "B2"       | 2 | 1    | 63  | "TEACUP CORNBREAD KITCHEN"
  farm     | "Down on the Farm" | "C2 I1"    | 2 | 0    | 117 | "BUTTERCUP ORCHARD SCARECROW WINDMILL"
  castaway | "Castaway"         | "B3 D2"    | 3 | 1    | 103 | "CAPSTAN ISLAND PIRATE SAILBOAT ROWBOAT"
}

Meal is Json

pub fn Meal.number(self) -> Int { Int(self) + 1 }

pub fn Meal.next(self) -> Meal? { Meal.all.get(@number()) }

pub fn Meal.start(self) -> Game {
  start_with(@words.words().map(word), @stones, @hardness, @coughs, renews_stones: false)
}

// The same seed always gives the same graze, so that one can be resumed.
pub fn start_graze(seed: Int) -> Game {
  var rng = random.new(seed)
  words = rng.sample(long_words, long_words.size)
  start_with(words, "B1 P2 S3", hardness: 3, coughs: 1, renews_stones: true)
}

// The stomach has room for as many stones as it starts with.
fn start_with(
  take words: List<List<u8>>,
  stones_text: Str,
  hardness: Hardness,
  coughs: Coughs?,
  renews_stones: Bool,
) -> Game {
  stones = stones_text.words().map(text => Stone { letter: text[0], grinds_left: text[1] - '0' })
  room = Room.of(stones.size) else panic("a stomach starts with one to three stones")
  Game(Setup { words, stones, room, hardness, coughs, renews_stones })
}

pub type Stars = Int where 0 <= it <= 3

// One star is for eating everything, two for leaving nothing over too, and three for doing that
// with the most nourishment that's possible.
pub fn Meal.stars(self, game: Game) -> Stars {
  spec has_eaten_all = game.leaves.all(leaf => leaf is none) and game.buds.is_empty()
  claim (result >= 1) == (has_eaten_all and every move: Move { not game.allows(move) })
  claim (result >= 2) == (has_eaten_all and game.stomach.waiting.is_empty())
  claim (result == 3) == (result >= 2 and game.stomach.nourishment() >= @best)

  if game.phase() != :over or game.words_left() > 0 { return 0 }
  if not game.is_clean() { return 1 }
  if game.stomach.nourishment() < @best { 2 } else { 3 }
}
