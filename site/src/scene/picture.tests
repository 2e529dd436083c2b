// These read the canvas back, since the markup could be right while the picture is wrong.
import test_tabs { BrowserTab, css, wait }
import ../helpers { open_game, open_phone, open_saved, play }
import ../rules/helpers as games { sitting_after }
import ../rules/sitting { Sitting }
import ./fit { fit_to }
import ./geometry { Point }
import ./layout { pitch }

with test_tabs

const leaf_green = "bfe676"
const lit_green = "e4f7a1"
const lit_halo = "fffbe0"
const marked_gray = "4b5678"
const scrap_brown = "c9a985"
const word_gold = "ffe873"
const figure_cream = "fff6c2"
const stone_gray = "c3cde0"
const wear_red = "b3402e"
const rock_grays: List<Text> = ["aaa3a0", "77717a"]

// With less motion nothing sways or bobs, so each thing is on the same pixels every time.
fn open_still(sitting: Sitting) -> BrowserTab {
  tab = open_saved(sitting)
  tab.set_reduced_motion(true)
  wait(1s)
  tab
}

// The color at a point that's given in the stage's units.
fn color(tab: BrowserTab, point: Point) -> Text {
  canvas = tab.bounding_box(css("canvas"))
  placing = fit_to(canvas.width, canvas.height)
  pixel = placing.corner.plus(point.times(placing.scale))
  found = tab.color_at(css("canvas"), pixel.x, pixel.y)
  "{found.r.hex(2)}{found.g.hex(2)}{found.b.hex(2)}"
}

// The top edge of each letter of CATSUP, which is centered on (191, 173).
fn catsup_colors(tab: BrowserTab) -> List<Text> {
  List.filled_by(6, place => color(tab, at(126.0 + 26.0 * F64(place), 160.0)))
}

test "a leaf marks just the letters that a stone would crush, and goes when it's eaten" {
  tab = open_still(Sitting(:meal(:snack)))
  expect catsup_colors(tab).map(found => found == marked_gray)
    == [false, false, false, true, false, false]
  expect color(tab, at(191.0, 194.0)) == leaf_green
  play(tab, "CATSUP")
  expect color(tab, at(191.0, 194.0)) != leaf_green and not catsup_colors(tab).has(marked_gray)
}

test "pointing at an offered stone marks its letter on the tree" {
  tab = open_still(Sitting(:meal(:snack)))
  play(tab, "CATSUP PARSNIP")
  above_the_t = at(191.0, 324.0)
  expect color(tab, above_the_t) != marked_gray
  tab.hover("Swallow T")
  wait(1s)
  expect color(tab, above_the_t) == marked_gray
}

// Whether there's a dot to the left, in the middle and to the right of a lone S stone.
fn dots(tab: BrowserTab) -> List<Bool> {
  [807.0, 814.0, 820.0].map(x => color(tab, at(x, 360.0)) == wear_red)
}

test "a stone has a dot for each grind that it has left" {
  tab = open_still(Sitting(:meal(:snack)))
  expect dots(tab) == [true, false, true]
  play(tab, "CATSUP")
  expect dots(tab) == [false, true, false]
  play(tab, "PARSNIP")
  expect dots(tab) == [false, false, false]
}

test "a stone on offer has the dots of a new one" {
  tab = open_still(Sitting(:meal(:snack)))
  play(tab, "CATSUP PARSNIP")
  expect [153.5, 160.0, 166.5].map(x => color(tab, at(x, 602.0)) == wear_red) == [true, false, true]
}

test "in a meal of harder stones, one on offer has three dots" {
  tab = open_still(sitting_after(:meal(:town), "MUSTACHE"))
  expect [147.0, 160.0, 173.0].all(x => color(tab, at(x, 602.0)) == wear_red)
}

// In a plain typeface, I and T have ink in the very middle, while C, D, O and U have none. So this
// reads just those six, which shows whether letters are drawn in their places. Ink is dark, except
// on a marked letter.
fn expect_letters(tab: BrowserTab, text: Str, center: Point, is_marked: Bool = false) {
  for place, letter in text.bytes {
    if not "ITCDOU".has(letter) { continue }
    x = (F64(place) - F64(text.size - 1) / 2.0) * pitch
    red = color(tab, center.plus(at(x, 0.0)))[..2]
    is_dark = red < "80"
    expect (Char(letter), is_dark != is_marked) == (Char(letter), "IT".has(letter))
  }
}

// The middle of a button, in the stage's units.
fn middle_of(tab: BrowserTab, label: Str) -> Point {
  (canvas, button) = (tab.bounding_box(css("canvas")), tab.bounding_box(label))
  placing = fit_to(canvas.width, canvas.height)
  at(button.x + button.width / 2.0 - canvas.x, button.y + button.height / 2.0 - canvas.y)
    .minus(placing.corner)
    .times(1.0 / placing.scale)
}

test "the leaf under each button spells the word that it feeds" {
  tab = open_still(Sitting(:meal(:zoo)))
  for text in ["PIGLET", "PANTHER", "MUSKRAT", "BOBCAT"] {
    expect_letters(tab, text, middle_of(tab, "Feed {text}"))
  }
}

test "a letter that's marked for crushing can still be read" {
  tab = open_still(Sitting(:meal(:town)))
  expect_letters(tab, "...IC..", middle_of(tab, "Feed TAXICAB"), is_marked: true)
}

test "the stone under each button bears the letter that it swallows" {
  tab = open_still(sitting_after(:meal(:town), "MASCOT B TAXICAB A LOLLIPOP"))
  for letter in ["C", "I", "T"] {
    expect_letters(tab, letter, middle_of(tab, "Swallow {letter}").plus(at(0.0, -23.0)))
  }
}

test "the stones and pieces in the belly show their letters" {
  tab = open_still(Sitting(:meal(:town)))
  expect_letters(tab, "C", at(703.0, 331.0))
  expect_letters(tab, "I", at(815.0, 331.0))
  expect_letters(open_still(sitting_after(:meal(:zoo), "BOBCAT")), "BOBCAT", at(815.0, 507.0))
}

test "pointing at an offered stone marks its letter in what's waiting" {
  tab = open_still(sitting_after(:meal(:snack), "PANTHER CATSUP PARSNIP"))
  above_the_t = at(815.0, 494.0)
  expect color(tab, above_the_t) == scrap_brown
  tab.hover("Swallow T")
  wait(1s)
  expect color(tab, above_the_t) == marked_gray
}

test "a hint lights up its leaf" {
  tab = open_still(Sitting(:meal(:snack)))
  tab.click("Hint")
  wait(1s)
  expect color(tab, at(191.0, 194.0)) == lit_green and color(tab, at(219.0, 276.0)) == leaf_green
}

test "a first tap lights up its leaf or its stone, but not a leaf that has to wait" {
  tab = open_still(Sitting(:meal(:snack)))
  tab.tap("Feed CATSUP")
  wait(1s)
  expect color(tab, at(191.0, 194.0)) == lit_green and color(tab, at(219.0, 276.0)) == leaf_green

  play(tab, "CATSUP PARSNIP")
  halo = middle_of(tab, "Swallow T").plus(at(-47.0, -18.0))
  tab.tap("Swallow T")
  wait(1s)
  expect color(tab, halo) == lit_halo
  tab.tap("Feed PANTHER")
  wait(1s)
  expect color(tab, halo) != lit_halo and color(tab, at(191.0, 358.0)) == leaf_green
}

// Whether a piece lies in the middle of the pile, and whether it reaches as far as seven letters
// would.
fn pile_extent(tab: BrowserTab) -> List<Bool> {
  [815.0, 895.0].map(x => color(tab, at(x, 493.0)) == scrap_brown)
}

test "the belly shows what's waiting, at its length" {
  tab = open_still(Sitting(:meal(:snack)))
  expect pile_extent(tab) == [false, false]
  play(tab, "PANTHER")
  expect pile_extent(tab) == [true, true]
  play(tab, "CATSUP PARSNIP H")
  expect pile_extent(tab) == [true, false]
}

test "once the stones have struck, words turn gold and scraps sink to the pile" {
  tab = open_game()
  tab.set_frame_rate(10)
  tab.click("Feed CATSUP")
  wait(1.7s)
  expect color(tab, at(764.0, 407.0)) == word_gold and pile_extent(tab) == [false, false]
  tab.click("Feed PANTHER")
  wait(2.2s)
  expect pile_extent(tab) == [true, true]
}

// Whether there's a figure's ink on each side of a point, where its plus and its digit would be.
fn has_figure(tab: BrowserTab, center: Point) -> List<Bool> {
  [-1.0, 1.0].map(side => {
    for across in 1..=14 {
      for down in -3..=3 {
        spot = center.plus(at(side * F64(across), 2.0 * F64(down)))
        if color(tab, spot) == figure_cream { return true }
      }
    }

    false
  })
}

test "just after the stone strikes, a figure can be seen above each digested word" {
  set_time_limit(2m)
  (cat, up) = (at(764.0, 421.0), at(883.0, 421.0))
  above = at(0.0, -34.0)
  tab = open_game()
  tab.set_frame_rate(10)
  tab.click("Feed CATSUP")
  wait(1s)
  for word in [cat, up] { expect has_figure(tab, word.plus(above)) == [false, false] }

  // The stone struck at 1.15 seconds, and the words have just sprung apart.
  wait(450ms)
  for word in [cat, up] {
    expect color(tab, word.plus(at(0.0, -14.0))) == word_gold
    expect has_figure(tab, word.plus(above)) == [true, true]
  }
}

// The color of the ring round each held stone, where it passes to the left of it.
fn rings(tab: BrowserTab) -> List<Text> {
  tab.texts(css(".stone")).map(text => {
    found = color(tab, middle_of(tab, "Cough up {Char(text[0])}").plus(at(-48.0, 2.0)))
    if found == word_gold or found == lit_halo { found } else { "" }
  })
}

test "the stones that can go stand out when coughing is the only move left, and not before" {
  (sitting, is_ringed) = each(
    (sitting_after(:meal(:castaway), "PIRATE ISLAND"), [false, false].list()),
    (sitting_after(:meal(:castaway), "PIRATE CAPSTAN"), [true, true].list()),
    // B, R and A are held, and only R could be replaced.
    (
      sitting_after(:graze(16851), "SOURDOUGH NAPKIN POLECAT R -S A DOORMAT"),
      [false, true, false].list(),
    ),
  )

  tab = open_still(sitting)
  expect rings(tab).map(found => found == word_gold) == is_ringed
}

test "a held stone lights up for a pointer or a first tap, but not if it can't go" {
  tab = open_still(Sitting(:meal(:castaway)))
  if each(true, false) { tab.hover("Cough up D") } else { tab.tap("Cough up D") }
  wait(1s)
  expect rings(tab) == ["", lit_halo]

  farm = open_still(Sitting(:meal(:farm)))
  farm.hover("Cough up C")
  wait(1s)
  expect rings(farm) == ["", ""]
}

test "the stone under each button bears the letter that it coughs up" {
  tab = open_still(Sitting(:meal(:farm)))
  for letter in ["C", "I"] {
    expect_letters(tab, letter, middle_of(tab, "Cough up {letter}").plus(at(0.0, -6.0)))
  }
}

fn has_stone(tab: BrowserTab, center: Point) -> Bool {
  [at(-20.0, 0.0), at(20.0, 0.0), at(0.0, -20.0), at(0.0, 20.0)].any(
    offset => color(tab, center.plus(offset)) == stone_gray
  )
}

test "a stone that's coughed up leaves the belly and flies from the mouth, unless motion is reduced" {
  set_time_limit(2m)
  is_still = each(false, true)
  tab = open_saved(Sitting(:meal(:tea)))
  tab.set_reduced_motion(is_still)
  tab.set_frame_rate(10)
  (belly, air) = (at(815.0, 337.0), at(330.0, 150.0))
  expect has_stone(tab, belly) and not has_stone(tab, air)
  tab.click("Cough up B")
  wait(1s)
  expect not has_stone(tab, belly) and has_stone(tab, air) == not is_still
  wait(1s)
  expect not has_stone(tab, air)
}

test "when a stone wears away, the next is under its button as soon as it can be picked" {
  tab = open_saved(sitting_after(:meal(:farm), "BUTTERCUP"))
  tab.set_frame_rate(10)
  tab.click("Feed ORCHARD")
  wait(1.7s)
  expect tab.count(css(".stone")) == 1 and not has_stone(tab, at(871.0, 337.0))
  expect has_stone(tab, middle_of(tab, "Cough up I"))
}

test "the rock lies under four stones and the longest labels, and each stone has three dots" {
  tab = open_still(sitting_after(:graze(18), "MOONBEAM"))
  (width, height) = each((1280, 800), (768, 1024))
  tab.resize(width, height)
  wait(1s)
  for letter in ["B", "E", "G", "N"] {
    middle = middle_of(tab, "Swallow {letter}")
    expect has_stone(tab, middle.plus(at(0.0, -14.0)))

    // Each stone stands still at its own height in its hop, and this is halfway up that.
    expect [-13.0, 0.0, 13.0].all(x => color(tab, middle.plus(at(x, 3.0))) == wear_red)

    // These are beside the foot of the stone, and at the bottom corners of a two-line label.
    for spot in [at(-50.0, 30.0), at(50.0, 30.0), at(-62.0, 74.0), at(62.0, 74.0)] {
      expect rock_grays.has(color(tab, middle.plus(spot)))
    }
  }
}

test "a phone fits the page, and a finger plays it" {
  tab = open_phone()

  // The first leaf is centered on (154, 89) of the tall stage, and its button lies over it.
  expect color(tab, at(154.0, 111.0)) == leaf_green
  (canvas, button) = (tab.bounding_box(css("canvas")), tab.bounding_box("Feed CATSUP"))
  middle = button.y + button.height / 2.0 - canvas.y
  expect (middle - 89.0 * canvas.height / 1000.0).abs() < 2.0

  tab.tap("Feed CATSUP")
  tab.tap("Feed CATSUP")
  wait(1.5s)
  expect tab.is_visible("CAT and UP! That's 13 nourishment.")
  tab.tap(css("#meals"))
  tab.tap("Out on the Town")
  for control in tab.bounding_boxes(css(".bar button")) {
    expect control.x + control.width <= 360.0
  }

  expect not tab.overflows_horizontally(css("html"))
}
