// How many stones the dinosaur may cough up, and how it earns more.
import ./grinding { Piece }

pub const most_coughs = 3

// A digested word earns a cough if it has at least this many letters.
pub const earning_size = 5

pub type Coughs = Int where 0 <= it <= most_coughs

// The coughs in hand once these words have been digested.
pub fn after_digesting(coughs: Coughs, words: [Piece]) -> Coughs {
  min(coughs + words.count(word => word.letters.size >= earning_size), most_coughs)
}
