// What the browser keeps between visits: the player's records, and the game in progress.
import storage
import ./play
import ./rules/records { Records }
import ./rules/sitting { Bookmark, Sitting }

live saved_records = storage.slot("records", Records {}, from_text: Records.read)
live bookmark = storage.slot("bookmark", Bookmark {}, on.outside_change: play.keep_up())

pub live records = @saved_records.value

// A tab that the browser has frozen, or kept for its Back button, isn't told what others save.
task catch_up {
  loop {
    await Window.wait_for(["visibilitychange", "pageshow"])
    @bookmark.read_again()
  }
}

pub fn resumed() -> Sitting { Sitting.resume(@bookmark.value) }

// Whether the rules refused a saved move, so that this resumed game stops before it.
pub fn is_cut_short(sitting: Sitting) -> Bool { sitting.moves.size < @bookmark.value.moves.size }

pub fn save(sitting: Sitting) {
  @bookmark.set(sitting.bookmark())
  @saved_records.change(it => it.note(sitting))
}
