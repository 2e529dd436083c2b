// What is saved, how it opens again, and what the dinosaur says when some of it is lost.
import json
import test_tabs { BrowserTab, css, wait }
import ./helpers { open_game, open_saved, open_stored, play, speech_in, take_first_move, text_of }
import ./rules/helpers as games { grazed, move_for, moves_for, old_graze }

with test_tabs

const some_records = `{"stars":{"snack":2,"town":3},"best_graze":270}`
const one_bad_figure = `{"stars":{"snack":4,"zoo":3},"best_graze":900}`
const fresh_graze = `{"outing":{"graze":9},"moves":[]}`
const fresh_meal = `{"outing":{"meal":"snack"},"moves":[]}`

const apology = "I've forgotten my last few moves.|Let's go on from here."
const records_notice = "I've forgotten some of your records."
const both_notices = "I've forgotten my last few moves.|{records_notice} Let's go on from here."

test "a reload in the middle of a bite keeps that move, once, and it can still be undone" {
  tab = open_game()
  play(tab, "CATSUP")
  tab.click("Feed PARSNIP")
  tab.reload()
  expect text_of(tab, "#nourishment") == "31" and tab.is_visible("Swallow T")
  tab.click("Undo")
  tab.reload()
  expect text_of(tab, "#nourishment") == "13"
}

test "a graze that couldn't be saved isn't rewound when its tab comes back into view" {
  tab = open_saved(grazed(1))
  tab.set_storage_full(true)
  _ = take_first_move(tab)
  tab.hide()
  tab.show()
  wait(500ms)
  expect text_of(tab, "#nourishment") == "{grazed(2).game.stomach.nourishment()}"
  expect grazed(2).game.stomach.nourishment() > grazed(1).game.stomach.nourishment()
}

test "a browser with no room to save in can still be played" {
  tab = open_game()
  tab.set_storage_full(true)
  play(tab, "CATSUP PARSNIP")
  expect text_of(tab, "#nourishment") == "31" and tab.is_enabled("Swallow T")
}

// The text is written out, as a player's browser has it.
test "a game and records that an earlier version saved still open" {
  tab = open_stored(
    `{"outing":{"meal":"snack"},"moves":[{"feed":"Q0FUU1VQ"},{"feed":"UEFSU05JUA=="},{"swallow":84}]}`,
    some_records,
  )

  expect text_of(tab, "#nourishment") == "31" and text_of(tab, ".stone") == "T stone, 2 grinds left"
  tab.click(css("#meals"))
  expect text_of(tab, "#total-stars") == "5 of 45 stars"
  expect text_of(tab, "#best-graze") == "Your best: 270"
}

test "a graze that an earlier version saved as over goes on, and another tab follows its cough" {
  saved = Bookmark { outing: :graze(7), moves: moves_for(old_graze) }
  (tab, other) = (open_stored(json.encode(saved), some_records), open_game())
  expect text_of(tab, "#nourishment") == "270" and text_of(tab, "#weight") == "17 / 12"
  expect tab.count(css(".outcome")) == 0
  expect speech_in(tab).ends_with(" Pick a stone for me to cough up.")
  tab.hover("Cough up G")
  expect speech_in(tab) == "Coughing up G would offer me B, O and S.|I'd have 0 coughs left."
  play(tab, "-G")
  for shown in [tab, other] {
    expect speech_in(shown) == "Out comes my G stone!|Pick a new stone from the rock."
    expect ["B", "O", "S"].all(letter => shown.is_enabled("Swallow {letter}"))
  }
}

fn open_first_bites(moves: Str) -> BrowserTab {
  open_stored(json.encode(Bookmark { moves: moves_for(moves) }), some_records)
}

test "when a saved move is refused, the dinosaur says so and the records are kept" {
  tab = open_first_bites("CATSUP CATSUP PARSNIP")
  expect text_of(tab, "#nourishment") == "13" and speech_in(tab) == apology
  expect tab.stored(:local, "records") == some_records
  play(tab, "PARSNIP")
  expect text_of(tab, ".bubble strong") == "PAR and NIP! That's 18 nourishment."
  tab.click(css("#meals"))
  expect text_of(tab, "#total-stars") == "5 of 45 stars"
  expect text_of(tab, "#best-graze") == "Your best: 270"
}

test "a game that resumes whole says nothing of forgetting" {
  (moves, headline) = each(
    ("CATSUP PARSNIP", "PAR and NIP! That's 18 nourishment."),
    ("", "I'm hungry! Pick a leaf."),
  )

  expect text_of(open_first_bites(moves), ".bubble strong") == headline
}

test "the apology replaces the greeting too, and doesn't offer to go on with a game that's over" {
  expect speech_in(open_first_bites("T CATSUP")) == apology
  expect speech_in(open_first_bites("CATSUP PARSNIP T PANTHER CATSUP"))
    == "I've forgotten my last few moves."
}

test "the apology outlasts whatever leaves the game as it is, and forecasts and hints still show" {
  tab = open_first_bites("CATSUP PARSNIP Q")
  tab.hover("Swallow T")
  expect text_of(tab, ".bubble strong") == "T would free PAN and HER from PANTHER."
  tab.point_at("Feed PANTHER", 100.0, 30.0)
  tab.pointer_down()
  tab.pointer_up()
  expect text_of(tab, ".bubble strong") == "I need a new stone first."
  tab.click(css("#meals"))
  tab.click("First Bites")
  tab.hover(css("h1"))
  expect speech_in(tab) == apology
  tab.reload()
  expect speech_in(tab) == apology
  tab.click("Hint")
  expect text_of(tab, ".bubble strong") == "Try the P stone."
}

test "undoing or starting over ends the apology" {
  tab = open_first_bites("CATSUP CATSUP")
  tab.click(each("Undo", "Start over"))
  expect text_of(tab, ".bubble strong") == "I'm hungry! Pick a leaf."
}

test "the apology stays when another tab moves in a meal, since this tab's game hasn't changed" {
  (first, second) = (open_first_bites("CATSUP CATSUP"), open_game())
  play(second, "PARSNIP")
  expect text_of(second, ".bubble strong") == "PAR and NIP! That's 18 nourishment."
  expect speech_in(first) == apology
}

test "a tab that follows a graze apologizes only while that graze is cut short" {
  tab = open_game()
  whole = grazed(1).bookmark()
  tab.store(:local, "bookmark", json.encode(Bookmark { ..whole, moves: whole.moves + whole.moves }))
  wait(500ms)
  expect text_of(tab, "#meals") == "The Long Graze" and speech_in(tab) == apology
  tab.store(:local, "bookmark", json.encode(grazed(2).bookmark()))
  wait(500ms)
  expect text_of(tab, ".bubble strong") == "LIME and TONE! That's 32 nourishment."
}

// The menu's stars for First Bites and Zoo Lunch, its total and its best graze.
fn records_in(tab: BrowserTab) -> Text {
  tab.click(css("#meals"))
  stars =
    ["First Bites", "Zoo Lunch"].map(title => tab.count(css("[aria-label='{title}'] .earned")))

  shown = "{stars[0]}|{stars[1]}|{text_of(tab, "#total-stars")}|{text_of(tab, "#best-graze")}"
  tab.click("Close")
  shown
}

test "a bad figure counts as 0, and the other records outlast it, a move and a reload" {
  (saved, best_before, best_after) = each(
    (one_bad_figure, "Your best: 900", "Your best: 900"),
    (`{"stars":{"zoo":3},"best_graze":"lots"}`, "", "Your best: 18"),
  )

  tab = open_stored(fresh_graze, saved)
  expect records_in(tab) == "0|3|3 of 45 stars|{best_before}"
  play(tab, "ROWBOAT")
  tab.reload()
  expect records_in(tab) == "0|3|3 of 45 stars|{best_after}"
  expect tab.stored(:local, "records.replaced") == saved
  expect text_of(tab, ".bubble strong") == "ROW and OAT! That's 18 nourishment."
}

test "the next save writes the good figures plainly, even for a meal that this version lacks" {
  saved = `{"stars":{"brunch":2,"zoo":2.0,"sea":-1},"best_graze":9e2}`
  tab = open_stored(fresh_meal, saved)
  expect speech_in(tab) == records_notice and records_in(tab) == "0|2|2 of 45 stars|Your best: 900"
  play(tab, "CATSUP")
  expect tab.stored(:local, "records") == `{"stars":{"brunch":2,"zoo":2},"best_graze":900}`
  expect tab.stored(:local, "records.replaced") == saved
}

test "the dinosaur says that it has forgotten records, until a move has been saved" {
  saved = each(one_bad_figure, `{"stars":{"zoo":3},"best_graze":"lots"}`, "nonsense")
  tab = open_stored(fresh_graze, saved)
  expect speech_in(tab) == records_notice
  tab.hover("Feed ROWBOAT")
  expect text_of(tab, ".bubble strong") == "ROWBOAT would give me ROW and OAT, for 18."
  tab.hover(css("h1"))
  tab.hide()
  tab.show()
  wait(500ms)
  expect speech_in(tab) == records_notice
  tab.reload()
  expect speech_in(tab) == records_notice
  play(tab, "ROWBOAT")
  expect text_of(tab, ".bubble strong") == "ROW and OAT! That's 18 nourishment."
  tab.reload()
  expect text_of(tab, ".bubble strong") == "ROW and OAT! That's 18 nourishment."
}

test "a game that can't be read opens First Bites with an apology, and costs no record" {
  (saved, speech, shown) = each(
    (some_records, apology, "2|0|5 of 45 stars|Your best: 270"),
    ("nonsense", both_notices, "0|0|0 of 45 stars|"),
    (`{"stars": {"snack": 9}}`, both_notices, "0|0|0 of 45 stars|"),
  )

  tab = open_stored("nonsense", saved)
  expect text_of(tab, "#meals") == "1. First Bites" and tab.is_visible("Feed CATSUP")
  expect speech_in(tab) == speech
  expect records_in(tab) == shown and tab.stored(:local, "records") == saved
}

// What a browser might have under each key, and whether some of it can't be got back.
table SavedGame | text: Str?                                | is_lost: Bool {
  absent        | none                                      | false
  whole         | `{"outing":{"meal":"snack"},"moves":[{"feed":"Q0FUU1VQ"}]}` | false
  refused_move  | `{"outing":{"meal":"snack"},"moves":[{"swallow":84}]}` | true
  unknown_meal  | `{"outing":{"meal":"brunch"},"moves":[]}` | true
  cut_off       | `{"outing":{"meal":"sna`                  | true
  empty         | ""                                        | true
}

table SavedRecords | text: Str?                                 | is_lost: Bool {
  absent           | none                                       | false
  whole            | `{"best_graze": 900, "stars": {"zoo": 3}}` | false
  bad_stars        | `{"stars":{"snack":4,"zoo":3},"best_graze":900}` | true
  bad_best         | `{"stars":{},"best_graze":-1}`             | true
  cut_off          | `{"stars":{"zo`                            | true
}

// Whether the dinosaur speaks of forgotten moves, and of forgotten records.
fn notices_in(tab: BrowserTab) -> (Bool, Bool) {
  speech = speech_in(tab)
  (speech.contains("I've forgotten my last few moves."), speech.contains(records_notice))
}

test "whatever was saved, the dinosaur tells of just what was lost, and not after a move" {
  set_time_limit(2m)
  (game, kept) = (each(SavedGame.all), each(SavedRecords.all))
  tab = open_game()
  tab.store(:local, "bookmark", game.text)
  tab.store(:local, "records", kept.text)
  tab.reload()
  expect notices_in(tab) == (game.is_lost, kept.is_lost)

  // This sets no record, so the records have to be saved even though none has risen.
  play(tab, "PARSNIP")
  expect notices_in(tab) == (false, false)
  tab.reload()
  expect notices_in(tab) == (false, false)
}

test "the notice of forgotten records goes with an undo or a new game, even one that can't be saved" {
  set_time_limit(2m)
  tab = open_stored(
    json.encode(Bookmark { moves: [move_for("CATSUP")] }),
    each(one_bad_figure, "nonsense"),
  )
  tab.set_storage_full(each(false, true))
  expect speech_in(tab) == records_notice
  tab.click(each("Undo", "Start over"))
  expect text_of(tab, ".bubble strong") == "I'm hungry! Pick a leaf."
  tab.hide()
  tab.show()
  wait(500ms)
  expect text_of(tab, ".bubble strong") == "I'm hungry! Pick a leaf."
}

test "a tab that follows another's graze keeps the good records, and drops the notice too" {
  (tab, other) = (open_stored(fresh_graze, one_bad_figure), open_game())
  expect speech_in(other) == records_notice
  play(tab, "ROWBOAT")
  expect text_of(other, ".bubble strong") == "ROW and OAT! That's 18 nourishment."
  expect records_in(other) == "0|3|3 of 45 stars|Your best: 900"
}

test "a move in another tab's meal ends the notice, and leaves this tab's game as it is" {
  (first, second) = (open_stored(fresh_meal, one_bad_figure), open_game())
  for tab in [first, second] { expect speech_in(tab) == records_notice }
  play(second, "CATSUP")
  expect text_of(first, "#nourishment") == "0"
  expect text_of(first, ".bubble strong") == "I'm hungry! Pick a leaf."
  expect records_in(first) == "0|3|3 of 45 stars|Your best: 900"
}

test "a frozen tab drops the notice once it's back, if another has saved a move meanwhile" {
  tab = open_stored(fresh_graze, one_bad_figure)
  tab.hide()
  tab.store(:local, "bookmark", json.encode(grazed(2).bookmark()), is_heard: false)
  tab.store(:local, "records", some_records, is_heard: false)
  tab.show()
  wait(500ms)
  expect text_of(tab, ".bubble strong") == "LIME and TONE! That's 32 nourishment."
}
