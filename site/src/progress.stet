// What the browser keeps between visits: the player's records, and the game in progress.
import storage
import ./rules/records { Records }
import ./rules/sitting { Bookmark, Sitting }

live saved_records = storage.slot("records", Records {})
live bookmark = storage.slot("bookmark", Bookmark {})

pub live records = @saved_records.value

pub fn resumed() -> Sitting { Sitting.resume(@bookmark.value) }

pub fn save(sitting: Sitting) {
  @bookmark.set(sitting.bookmark())
  @saved_records.change(it => it.note(sitting))
}
