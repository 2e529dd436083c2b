import json
import test_tabs { BoundingBox, BrowserTab, css, open_blank_tab, open_tab, wait }
import ./rules/game { Move }
import ./rules/helpers as games { move_for }
import ./rules/sitting { Sitting }
import ./rules/words { spell }

// Few frames are drawn, so that a whole meal doesn't take long to test.
pub fn open_game() -> BrowserTab {
  tab = open_tab("/")
  tab.set_frame_rate(2)
  wait(500ms)
  tab
}

pub fn open_phone() -> BrowserTab {
  tab = open_blank_tab()
  tab.add_touch_screen()
  tab.resize(360, 640)
  tab.visit("/")
  tab.set_frame_rate(2)
  wait(1s)
  tab
}

// Opens a game partway through, as if it had been saved on an earlier visit.
pub fn open_saved(sitting: Sitting, records: Str = "\{}", has_touch: Bool = false) -> BrowserTab {
  open_stored(json.encode(sitting.bookmark()), records, has_touch: has_touch)
}

pub fn open_stored(bookmark: Str, records: Str, has_touch: Bool = false) -> BrowserTab {
  tab = if has_touch { open_phone() } else { open_game() }
  tab.store(:local, "bookmark", bookmark)
  tab.store(:local, "records", records)
  tab.reload()
  wait(500ms)
  tab
}

// Makes each move in turn, written as `move_for` reads it, and lets it play out.
pub fn play(tab: BrowserTab, moves: Str) {
  for text in moves.words() {
    tab.click(label_of(move_for(text)))
    wait(1.5s)
  }
}

pub fn label_of(move: Move) -> Text {
  match move {
    :feed(letters) => "Feed {spell(letters)}"
    :swallow(letter) => "Swallow {Char(letter)}"
    :cough(letter) => "Cough up {Char(letter)}"
  }
}

pub fn text_of(tab: BrowserTab, selector: Str) -> Text { tab.texts(css(selector)).join("|") }

pub fn speech_in(tab: BrowserTab) -> Text { text_of(tab, ".bubble > *") }

// Phones that are held either way, windows near the shape at which the stage changes, and larger
// ones.
pub const windows: List<(Int, Int)> = [
  (320, 480), (320, 568), (360, 640), (390, 844), (480, 320), (568, 320), (740, 360), (844, 390),
  (320, 353), (400, 400), (400, 440), (768, 1024), (1280, 800),
]

pub fn is_inside(inner: BoundingBox, outer: BoundingBox) -> Bool {
  outer.x <= inner.x
    and outer.y <= inner.y
    and inner.x + inner.width <= outer.x + outer.width
    and inner.y + inner.height <= outer.y + outer.height
}

// Returns whether the move was to feed a word.
pub fn take_first_move(tab: BrowserTab) -> Bool {
  label = tab.name_of(css(".over:nth-child(1 of :has(.target[aria-disabled=false])) .target"))
  tab.click(label)
  wait(1.5s)
  label.starts_with("Feed")
}

pub fn leaves_of(tab: BrowserTab) -> List<Text> {
  List.filled_by(
    6,
    place => tab.name_of(css(".over:nth-child({place + 1} of :has(.target)) .target")),
  )
}

// The stones on offer, from left to right.
pub fn offers_in(tab: BrowserTab) -> Text {
  "ABCDEFGHIJKLMNOPQRSTUVWXYZ".chars
    .map(letter => "{letter}")
    .filter(letter => tab.is_visible("Swallow {letter}"))
    .sorted_by(letter => tab.bounding_box("Swallow {letter}").x)
    .join("")
}
