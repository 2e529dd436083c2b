// Coughs, played through the page.
import test_tabs { BrowserTab, css, wait }
import ./helpers { offers_in, open_saved, play, speech_in, text_of }
import ./rules/helpers as games { sitting_after }
import ./rules/sitting { Sitting }
import ./scene/fit { fit_to }

with test_tabs

// The nourishment, the coughs in hand, and the stars if the meal is over.
fn standing(tab: BrowserTab) -> (Text, Text, Int?) {
  stars = if tab.count(css(".outcome")) == 0 { none } else { some(tab.count(css(".earned"))) }
  (text_of(tab, "#nourishment"), text_of(tab, "#coughs"), stars)
}

// A click with the mouse, even on a button that's marked as disabled.
fn click_anyway(tab: BrowserTab, target: Str, x: F64 = 50.0, y: F64 = 50.0) {
  tab.point_at(target, x, y)
  tab.pointer_down()
  tab.pointer_up()
  wait(1.5s)
}

test "a full dinosaur coughs up its stone, and the meal goes on" {
  set_time_limit(2m)
  tab = open_saved(Sitting(:meal(:tea)))
  play(tab, "TEACUP KITCHEN")
  expect text_of(tab, "#weight") == "13 / 12" and standing(tab) == ("0", "1", none)
  expect speech_in(tab).ends_with(" Pick a stone for me to cough up.")
  tab.hover("Cough up B")
  expect speech_in(tab) == "Coughing up B would offer me A, C and E.|I'd have 0 coughs left."
  play(tab, "-B")
  expect text_of(tab, ".stone") == "" and text_of(tab, "#weight") == "13 / 12"
  expect offers_in(tab) == "ACE"
  play(tab, "C")
  expect standing(tab) == ("31", "0", none)
  tab.hover("Cough up C")
  expect speech_in(tab) == "I have no coughs left."
  play(tab, "CORNBREAD N")
  expect speech_in(tab).starts_with("OR and BREAD!") and standing(tab) == ("60", "1", 2)
}

test "with a bare tree a hint asks for a cough, 7 makes it, and undo takes it back" {
  set_time_limit(2m)
  tab = open_saved(sitting_after(:meal(:tea), "TEACUP CORNBREAD KITCHEN"))
  expect tab.count(css(".outcome")) == 0
  tab.click("Hint")
  expect text_of(tab, ".bubble strong") == "Try coughing up my B stone."
  tab.press("7")
  wait(1.5s)
  expect offers_in(tab) == "AC" and text_of(tab, "#coughs") == "0"
  tab.click("Undo")
  expect text_of(tab, ".stone") == "B stone, 1 grind left" and text_of(tab, "#coughs") == "1"
  play(tab, "-B C")
  expect standing(tab) == ("63", "0", 3)
  tab.click("Next meal")
  expect text_of(tab, "#meals") == "14. Down on the Farm"
}

test "a click on a stone that can't go says why, and spends nothing" {
  set_time_limit(2m)
  tab = open_saved(Sitting(:meal(:farm)))
  click_anyway(tab, "Cough up C")
  expect speech_in(tab) == "I have no coughs left."
  play(tab, "BUTTERCUP")
  expect standing(tab) == ("40", "1", none) and speech_in(tab).contains("I have 1 cough now. ")
  play(tab, "ORCHARD")
  click_anyway(tab, "Cough up I")
  expect text_of(tab, ".bubble strong") == "I need a new stone first."
  play(tab, "E SCARECROW")
  before = standing(tab)
  click_anyway(tab, "Cough up E")
  expect speech_in(tab) == "No stone could take its place." and standing(tab) == before
  play(tab, "-I D WINDMILL")
  expect standing(tab).0 == "117" and standing(tab).2 == 3
}

test "a cough outlasts a reload, and a word that a new stone frees earns another" {
  set_time_limit(2m)
  tab = open_saved(sitting_after(:meal(:castaway), "PIRATE SAILBOAT ROWBOAT"))
  play(tab, "-D")
  for _ in 0..2 {
    expect offers_in(tab) == "IPR" and text_of(tab, ".stone") == "B stone, 1 grind left"
    expect text_of(tab, "#coughs") == "0"
    tab.reload()
    wait(500ms)
  }

  play(tab, "P")
  expect speech_in(tab).starts_with("IRATE!") and text_of(tab, "#coughs") == "1"
  play(tab, "ISLAND -P S CAPSTAN")
  expect standing(tab).0 == "103" and standing(tab).2 == 3 and tab.is_visible("Go grazing")
}

test "a graze shows its coughs, and its forecast counts those that would be left" {
  tab = open_saved(sitting_after(:graze(1), "CARBON F PUMPKIN JELLYFISH SPARROW R AIRPLANE"))
  expect standing(tab) == ("102", "3", none)
  two = open_saved(sitting_after(:graze(1), "CARBON F PUMPKIN JELLYFISH"))
  two.hover("Cough up F")
  expect text_of(two, ".bubble span") == "I'd have 1 cough left."
}

test "a held stone's button works without a pointer, as a screen reader needs" {
  tab = open_saved(Sitting(:meal(:castaway)))
  tab.focus("Cough up D")
  expect speech_in(tab).starts_with("Coughing up D would offer me ")
  tab.press("enter")
  wait(1.5s)
  expect text_of(tab, ".stone") == "B stone, 3 grinds left"
}

test "one of the first twelve meals shows no coughs, and its stones can't be picked" {
  tab = open_saved(sitting_after(:meal(:sky), "SNOWFLAKE"))
  (screen, canvas) = (tab.screen(), tab.bounding_box(css("canvas")))
  expect text_of(tab, "#nourishment") == "25" and not screen.lower_ascii().contains("cough")
  fit = fit_to(canvas.width, canvas.height)
  stone = fit.corner.plus(fit.stage.held_stone(0, 3).center.times(fit.scale))
  click_anyway(tab, css("canvas"), x: stone.x, y: stone.y)
  tab.press("7")
  wait(1.5s)
  expect tab.screen() == screen
}
