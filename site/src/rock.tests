// The stones on offer, played through the page.
import test_tabs { css, wait }
import ./helpers { offers_in, open_game, open_saved, play, speech_in, text_of }
import ./rules/sitting { Sitting }

with test_tabs

test "no word can be fed while stones are on offer" {
  tab = open_game()
  play(tab, "CATSUP PARSNIP")
  expect tab.is_disabled("Feed PANTHER")
  expect ["H", "P", "T"].all(letter => tab.is_enabled("Swallow {letter}"))
  play(tab, "T")
  expect tab.is_enabled("Feed PANTHER") and not tab.is_visible("Swallow P")
}

test "each offer is labeled with what it frees, and a leaf says why it has to wait" {
  tab = open_game()
  play(tab, "CATSUP PARSNIP")
  expect text_of(tab, ".frees") == "PANT|ANTHER|PAN + HER"
  tab.hover("Feed PANTHER")
  expect text_of(tab, ".bubble strong") == "I need a new stone first."
}

test "when two stones wear away at once, the report names both and each offer is labeled" {
  tab = open_saved(Sitting(:meal(:sky)))
  play(tab, "TORNADO SNOWFLAKE")
  expect speech_in(tab)
    == "FLAKE! That's 25 nourishment.|S and O sit heavily. My N and W stones wore away. Pick a new stone from the rock."
  expect offers_in(tab) == "NPR" and text_of(tab, ".frees") == "MOO + BEAM|AIR + LANE|PLANE"
}

test "a grazer takes a fresh B by its key or a click, and carries on" {
  set_time_limit(2m)
  tab = open_saved(Sitting(:graze(9)))
  play(tab, "ROWBOAT")
  expect speech_in(tab)
    == "ROW and OAT! That's 18 nourishment.|My B stone wore away. Pick a new stone from the rock."
  expect offers_in(tab) == "BCER" and tab.texts(css(".frees"))[0] == "AND + OX"
  tab.hover("Swallow B")
  expect text_of(tab, ".bubble strong") == "B would free AND and OX from SANDBOX."
  if each(true, false) { tab.press("b") } else { tab.click("Swallow B") }
  wait(1.5s)
  expect text_of(tab, ".stone")
    == "P stone, 2 grinds left|S stone, 3 grinds left|B stone, 3 grinds left"
  play(tab, "SANDBOX")
  expect text_of(tab, "#nourishment") == "31"
}

test "the rock shows a worn letter once, and only for the choice that follows it in a graze" {
  set_time_limit(2m)
  (start, moves, rock) = each(
    (Sitting(:graze(9)), "SANDBOX", "BCR"),
    (Sitting(:graze(9)), "AIRPLANE BUTTERCUP", "BCTU"),
    (Sitting(:graze(9)), "AIRPLANE BUTTERCUP U", "IRT"),
    (Sitting(:graze(3)), "-B", "ATY"),
    (Sitting(:graze(3)), "LULLABY", "ABLY"),
    (Sitting(:meal(:garden)), "PUMPKIN", "KPR"),
  )

  tab = open_saved(start)
  play(tab, moves)
  expect offers_in(tab) == rock and tab.count(css(".frees")) == rock.size
}

test "a reload and another tab show the same four stones, and keep the one that's had again" {
  set_time_limit(2m)
  (tab, other) = (open_saved(Sitting(:graze(18))), open_game())
  play(tab, "MOONBEAM")
  expect offers_in(tab) == "BEGN" and offers_in(other) == "BEGN"
  tab.reload()
  wait(500ms)
  expect offers_in(tab) == "BEGN"
  play(tab, "B ICEBERG")
  expect text_of(tab, "#nourishment") == "34"
  tab.reload()
  wait(500ms)
  for shown in [tab, other] { expect text_of(shown, "#nourishment") == "34" }
}
