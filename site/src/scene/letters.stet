// The letters of a leaf or a piece.
import ./geometry { Box, at }
import ./layout { pitch, spread }
import ./paint { Pen, slab, write }
import ./stones { stone_color }

// The `marked` letters are drawn as small stones, which shows where the word would break.
pub fn draw_letters(pen: Pen, letters: [u8], marked: [u8], ink: Str, size: F64) {
  for place, letter in letters {
    center = at(spread(place, letters.size, pitch), 0.0)
    if marked.has(letter) {
      slab(pen, "#4b5678", Box { center, width: pitch - 2.0, height: 32.0 }, 9.0)
      write(pen, stone_color, "{Char(letter)}", center, 21.0, widest: pitch - 6.0)
    } else {
      write(pen, ink, "{Char(letter)}", center, size, widest: pitch - 2.0)
    }
  }
}
