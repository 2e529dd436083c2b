// What the browser keeps between visits: the player's records, and the game in progress.
import json
import storage
import ./play
import ./rules/records { Records }
import ./rules/sitting { Bookmark, Sitting }

live saved_records =
  storage.slot("records", Records {}, from_text: read_records, to_text: write_records)

live bookmark = storage.slot("bookmark", Bookmark {}, on.outside_change: play.keep_up())

pub live records = @saved_records.value

// Whether some of the saved records couldn't be read. The next save, in any tab, writes over them.
pub live has_lost_records = @records.has_gaps

fn read_records(text: Str) -> Records? { Records.read(text) }

// A slot saves only when its value's text changes. Gaps add a space to that, so that clearing them
// writes over the bad text even if no record has risen.
fn write_records(saved: Records) -> Text {
  json.encode(saved) + (if saved.has_gaps { " " } else { "" })
}

// A tab that the browser has frozen, or kept for its Back button, isn't told what others save.
task catch_up {
  loop {
    await Window.wait_for(["visibilitychange", "pageshow"])
    @bookmark.read_again()
    @saved_records.read_again()
  }
}

pub fn resumed() -> Sitting { Sitting.resume(@bookmark.value) }

// Whether this resumed game lacks saved moves, which couldn't be read or which the rules refused.
pub fn is_cut_short(sitting: Sitting) -> Bool {
  @bookmark.is_unreadable or sitting.moves.size < @bookmark.value.moves.size
}

pub fn save(sitting: Sitting) {
  @bookmark.set(sitting.bookmark())
  @saved_records.change(it => {
    it.note(sitting)
    it.has_gaps = false
  })
}
