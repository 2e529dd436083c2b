// The built-in words. A word is a list of capital letters, so that it can be cut anywhere.

pub type Word = List<u8>

const long_text: [u8] = embed "long_words.txt"
const short_text: [u8] = embed "short_words.txt"

// The words that grow on the tree. None can be digested whole.
pub const long_words: List<Word> = long_text.words().map(word => word.list())

// A piece is always a run of letters from a long word, so this only needs the words found in those.
// Whoever adds a long word has to add the words inside it here.
const short_words: Set<Word> = Set.of(short_text.words().map(word => word.list()))

pub fn is_digestible(letters: [u8]) -> Bool { short_words.has(letters) }

// What the claims take a piece to be worth: its length times itself if it's in the word list.
pub spec fn worth(letters: [u8]) -> Int {
  if short_words.has(letters) { letters.size * letters.size } else { 0 }
}

// Long words are worth far more than short ones, so a careful crack beats grinding to dust.
pub fn nourishment_of(letters: [u8]) -> Int {
  claim result == worth(letters)

  if is_digestible(letters) { letters.size * letters.size } else { 0 }
}

// The words on a tree, in order. A place on it is none once its leaf is gone.
pub fn words_on(leaves: [Word?]) -> List<Word> { leaves.filter_map(leaf => leaf) }

pub fn word(text: Str) -> Word { text.bytes.list() }

pub fn spell(letters: [u8]) -> Text { letters.utf8_lossy() }
