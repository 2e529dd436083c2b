// Tabs that play at once, and share what's saved.
import json
import test_tabs { BrowserTab, css, wait }
import ./helpers { leaves_of, open_game, open_saved, play, take_first_move, text_of }
import ./rules/helpers as games { grazed, sitting_after }
import ./rules/sitting { Bookmark }

with test_tabs

test "two tabs that play at once both keep their stars" {
  set_time_limit(2m)
  (first, second) = (open_game(), open_game())
  second.click(css("#meals"))
  second.click("The Garden")
  play(first, "CATSUP PARSNIP T")
  play(second, "CHICKPEA PARSNIP K PUMPKIN")
  first.click("Feed PANTHER")
  play(second, "P")
  first.click(css("#meals"))
  expect text_of(first, "#total-stars") == "5 of 45 stars"
}

test "of two tabs that play meals, the one that moved last is resumed" {
  (first, second) = (open_game(), open_game())
  play(first, "CATSUP")
  play(second, "PARSNIP")
  expect text_of(first, "#nourishment") == "13"
  first.reload()
  expect text_of(first, ".digested li") == "NIP|PAR"
}

test "a move in a tab that was left open doesn't wipe out a graze" {
  set_time_limit(2m)
  (forgotten, grazing) = (open_game(), open_game())
  grazing.click(css("#meals"))
  grazing.click("The Long Graze")
  expect take_first_move(grazing)
  grazing.close()
  _ = take_first_move(forgotten)
  expect text_of(open_game(), "#meals") == "The Long Graze"
}

type Deed = move | undo | start_over | choose_meal | choose_graze

// If the page asks whether to end the graze, this says no.
fn carry_out(tab: BrowserTab, deed: Deed) {
  match deed {
    :move => _ = take_first_move(tab)
    :undo => tab.press("ctrl+z")
    :start_over => tab.click("Start over")
    :choose_meal | :choose_graze => {
      tab.click(css("#meals"))
      tab.click(if deed == :choose_meal { "Seafood" } else { "The Long Graze" })
    }
  }

  if tab.count(css("dialog")) > 0 { tab.click("Keep grazing") }
}

test "whatever is done in a tab that's behind, a graze keeps its moves unless the player ends it" {
  set_time_limit(5m)
  tab = open_saved(
    if each(true, false) { grazed(1) } else { sitting_after(:meal(:snack), "CATSUP") }
  )

  // Another tab grazes on. A tab that the browser has frozen isn't told.
  graze = grazed(3).bookmark()
  tab.hide()
  tab.store(:local, "bookmark", json.encode(graze), is_heard: each(true, false))
  tab.show()
  wait(500ms)

  carry_out(tab, each(Deed.all))
  saved = json.decode<Bookmark>(tab.stored(:local, "bookmark") else panic("nothing is saved"))
  expect saved.outing == graze.outing and saved.moves.starts_with(graze.moves)
}

test "two tabs take turns at one graze, and ending it in one doesn't take it from the other" {
  set_time_limit(2m)
  (first, second) = (open_saved(grazed(0)), open_game())
  for tab in [first, second, first] { _ = take_first_move(tab) }
  expect text_of(second, "#nourishment") == "{grazed(3).game.stomach.nourishment()}"
  expect leaves_of(second) == leaves_of(first)

  second.click(css("#meals"))
  second.click("Seafood")
  second.click("End it")
  wait(500ms)
  expect text_of(second, "#meals") == "5. Seafood" and text_of(first, "#meals") == "The Long Graze"
}
