// The choice of meals, and the card that sums up a game.
import test_tabs { BrowserTab, css }
import ./helpers { open_game, open_saved, play, text_of }
import ./rules/helpers as games { grazed, sitting_after }
import ./rules/sitting { Sitting }

with test_tabs

fn stars_at(tab: BrowserTab, selector: Str) -> Text? {
  tab.attribute(css("{selector} .stars"), "aria-label")
}

test "the result gives the stars that were earned, and says what's missing" {
  set_time_limit(2m)
  (stone, stars, heading, summary) = each(
    ("H", 1, "A bit of a bellyache", "2 letters are still waiting. Leave none for a second star."),
    ("T", 2, "All digested!", "You got 49 nourishment. Longer words can make it 67."),
    ("P", 3, "A perfect meal!", "You got 67 nourishment, and left nothing over."),
  )

  tab = open_game()
  play(tab, "CATSUP PARSNIP {stone}")
  expect tab.count(css(".outcome")) == 0
  play(tab, "PANTHER")
  expect stars_at(tab, ".outcome") == "{stars} of 3 stars"
  expect text_of(tab, ".outcome h2") == heading and text_of(tab, ".outcome p") == summary
  expect tab.count(css(".outcome .earned")) == stars
}

test "a dinosaur that fills up with words still on the tree earns no star" {
  tab = open_game()
  tab.click(css("#meals"))
  tab.click("Forest Floor")
  play(tab, "FOXGLOVE I BRACKEN")
  expect text_of(tab, "#weight") == "14 / 12" and tab.is_disabled("Feed COWSLIP")
  expect stars_at(tab, ".outcome") == "0 of 3 stars" and tab.is_visible("Too full to finish")
  expect text_of(tab, ".outcome p").starts_with("3 words are still on the tree.")
}

test "an ending with a scrap earns one star, even if it passes the goal" {
  tab = open_saved(Sitting(:meal(:birds)))
  play(tab, "SPARROW G MAGPIE WAGTAIL W PARTRIDGE")
  expect text_of(tab, "#nourishment") == "82" and text_of(tab, "#goal") == "/ 70"
  expect stars_at(tab, ".outcome") == "1 of 3 stars"
  expect text_of(tab, ".outcome h2") == "A bit of a bellyache"
  expect text_of(tab, ".outcome p") == "1 letter is still waiting. Leave none for a second star."
}

test "a result with one word still on the tree says so" {
  tab = open_saved(Sitting(:meal(:garden)))
  play(tab, "PUMPKIN R CHICKPEA")
  expect text_of(tab, "#weight") == "14 / 12" and stars_at(tab, ".outcome") == "0 of 3 stars"
  expect text_of(tab, ".outcome h2") == "Too full to finish"
  expect text_of(tab, ".outcome p") == "1 word is still on the tree. Undo, or try another order."
}

test "the next meal starts afresh, and the best stars outlast a worse try and a reload" {
  set_time_limit(2m)
  tab = open_game()
  play(tab, "CATSUP PARSNIP T PANTHER")
  tab.click("Try again")
  play(tab, "CATSUP PARSNIP H PANTHER")
  tab.click("Next meal")
  tab.reload()
  expect text_of(tab, "#meals") == "2. The Garden" and text_of(tab, "#goal") == "/ 62"
  expect text_of(tab, "#nourishment") == "0" and text_of(tab, ".stone") == "N stone, 1 grind left"
  tab.click(css("#meals"))
  expect stars_at(tab, "[aria-label='First Bites']") == "2 of 3 stars"
  expect stars_at(tab, "[aria-label='The Garden']") == "0 of 3 stars"
  expect text_of(tab, "#total-stars") == "2 of 45 stars"
}

test "choosing the meal that's under way carries on with it" {
  tab = open_game()
  play(tab, "CATSUP")
  tab.click(css("#meals"))
  tab.click("First Bites")
  expect text_of(tab, "#nourishment") == "13" and tab.count(css("dialog")) == 0
}

test "choosing a meal that's finished starts it again" {
  tab = open_saved(sitting_after(:meal(:snack), "CATSUP PARSNIP T PANTHER"))
  expect text_of(tab, "#nourishment") == "49"
  tab.click(css("#meals"))
  tab.click("First Bites")
  expect text_of(tab, "#nourishment") == "0" and tab.is_visible("Feed CATSUP")
}

test "Midnight Feast leads on to Tea Time, and the last meal to the graze" {
  (meal, label, next) =
    each((Meal.feast, "Next meal", "13. Tea Time"), (Meal.castaway, "Go grazing", "The Long Graze"))

  var sitting = Sitting(:meal(meal))
  while sitting.hint() is some(:play(move)) { _ = sitting.play(move) }
  tab = open_saved(sitting)
  tab.click(label)
  expect text_of(tab, "#meals") == next
}

test "a graze that falls short of the best says so, and leaves the best standing" {
  sitting = grazed(1000)
  tab = open_saved(sitting, records: `{"stars": {"snack": 2}, "best_graze": 9000}`)
  expect text_of(tab, ".outcome h2") == "Full at last"
  expect text_of(tab, ".outcome p").ends_with(" words. Your best is 9000.")
  tab.click("Graze again")
  tab.click(css("#meals"))
  expect text_of(tab, "#best-graze") == "Your best: 9000"
}
