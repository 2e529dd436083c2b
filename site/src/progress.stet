// What the browser keeps between visits: the player's records, and the game in progress.
import json
import storage
import ./narration { Losses }
import ./play
import ./rules/records { Reading, Records }
import ./rules/sitting { Bookmark, Sitting }

live saved_records =
  storage.slot("records", Reading {}, from_text: read_records, to_text: write_records)

live bookmark = storage.slot("bookmark", Bookmark {}, on.outside_change: follow_graze())

pub live records = @saved_records.value.records

// How many moves the bookmark had when this tab last read or wrote it, or none if it couldn't be
// read. The slot can't say, because another tab may have saved a meal of its own meanwhile.
var moves_saved: Int? = count_moves()

fn count_moves() -> Int? {
  if @bookmark.is_unreadable { none } else { @bookmark.value.moves.size }
}

// What couldn't be got back, given the game that this tab has. The next save clears both kinds.
pub fn losses(sitting: Sitting) -> Losses {
  Losses { moves: @moves_saved != sitting.moves.size, records: @saved_records.value.is_damaged }
}

fn read_records(text: Str) -> Reading? { Records.read(text) }

// A slot skips a save if this gives the same text before and after. That would leave bad figures in
// the browser until a record rose, so a space tells a damaged reading from a mended one. The space
// is never stored, since `save` always mends the reading.
fn write_records(reading: Reading) -> Text {
  json.encode(reading.records) + (if reading.is_damaged { " " } else { "" })
}

pub fn resumed() -> Sitting { Sitting.resume(@bookmark.value) }

pub fn save(sitting: Sitting) {
  @bookmark.set(sitting.bookmark())
  @moves_saved = sitting.moves.size
  @saved_records.change(it => {
    it.records.note(sitting)
    it.is_damaged = false
  })
}

// Every tab shows a graze that another has saved. One that stayed behind would save over it, and a
// graze can't be got back.
fn follow_graze() {
  if @bookmark.value.outing is not :graze(_) { return }
  play.switch_to(resumed())
  @moves_saved = count_moves()
}

// A tab that the browser has frozen, or kept for its Back button, isn't told what others save.
task catch_up {
  loop {
    await Window.wait_for(["visibilitychange", "pageshow"])
    @bookmark.read_again()
    @saved_records.read_again()
  }
}
