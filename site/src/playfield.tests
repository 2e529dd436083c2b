// These measure what lies over the canvas: the result, the bubble and the labels on the rock.
import test_tabs { BoundingBox, BrowserTab, css, wait }
import ./helpers { is_inside, open_game, open_phone, open_saved, play, speech_in, windows }
import ./rules/helpers as games { grazed, played_on, sitting_after }
import ./rules/sitting { Sitting }

with test_tabs

fn expect_card_fits(tab: BrowserTab, width: Int, height: Int) {
  tab.resize(width, height)
  wait(1s)
  card = tab.bounding_box(css(".outcome"))
  expect is_inside(card, BoundingBox { x: 0.0, y: 0.0, width: F64(width), height: F64(height) })
  for part in tab.bounding_boxes(css(".outcome *")) { expect is_inside(part, card) }

  // To stand clear of something is not even to touch it.
  surround = BoundingBox {
    x: card.x - 2.0,
    y: card.y - 2.0,
    width: card.width + 4.0,
    height: card.height + 4.0,
  }

  for other in tab.bounding_boxes(css(".bar, .bubble")) { expect not surround.overlaps(other) }

  // A test can't ask for a font's size. But a line is 1.25 times as tall as its text, and the
  // heading is one line of text that's 1.35 times the sentence's, which makes 1.6875.
  size = tab.bounding_box(css(".outcome h2")).height / 1.6875
  lines = tab.bounding_box(css(".outcome p")).height / 1.25 / size
  expect size >= 12.0 and (lines - lines.round()).abs() < 0.01
  for label in tab.bounding_boxes(css(".outcome button span")) {
    expect label.height / 1.25 >= 12.0
  }
}

test "on a small phone, the result can be read and is clear of the bars and the bubble" {
  set_time_limit(2m)
  (width, height) = each((320, 480), (360, 640), (740, 360))

  // With a touch screen the bars are taller and their text is larger.
  tab = if each(false, true) { open_phone() } else { open_game() }
  play(tab, "CATSUP PARSNIP T PANTHER")
  expect_card_fits(tab, width, height)
}

test "every kind of result fits every shape of window" {
  set_time_limit(5m)
  tab = open_saved(
    each(
      sitting_after(:meal(:woods), "FOXGLOVE I BRACKEN"),
      sitting_after(:meal(:snack), "CATSUP PARSNIP H PANTHER"),
      sitting_after(:meal(:snack), "CATSUP PARSNIP T PANTHER"),
      sitting_after(:meal(:snack), "CATSUP PARSNIP P PANTHER"),
      played_on(:meal(:feast), 1000),
      played_on(:meal(:castaway), 1000),
      grazed(1000),
    ),
    records: `{"best_graze": 9000}`,
    has_touch: each(false, true),
  )

  for (width, height) in windows { expect_card_fits(tab, width, height) }
}

// The longest reports that 40,000 random grazes gave, of a game that goes on and of one that's
// over.
const long_report = "PILGRIM PANTHER I LOLLIPOP BEEFSTEAK R DOCTOR ARTICHOKE"
const long_ending = "TORNADO -S R GARLAND TEMPLATE STARLIT N MANDRAKE -P A ALLIGATOR WARDROBE"

fn expect_bubble_fits(tab: BrowserTab, width: Int, height: Int) {
  tab.resize(width, height)
  wait(1s)
  (canvas, bubble) = (tab.bounding_box(css("canvas")), tab.bounding_box(css(".bubble")))
  expect is_inside(bubble, canvas)
  for line in tab.bounding_boxes(css(".bubble *")) { expect is_inside(line, bubble) }

  placing = fit_to(canvas.width, canvas.height)
  for place in 0..3 {
    stone = placing.stage.held_stone(place, 3)
    expect not bubble.overlaps(BoundingBox {
      x: canvas.x + placing.corner.x + stone.left() * placing.scale,
      y: canvas.y + placing.corner.y + stone.top() * placing.scale,
      width: stone.width * placing.scale,
      height: stone.height * placing.scale,
    })
  }
}

test "the bubble shows whole and covers no place of a held stone, in any shape of window" {
  set_time_limit(5m)
  sitting = each(
    Sitting(:meal(:sky)),
    sitting_after(:meal(:woods), "FOXGLOVE I BRACKEN"),
    sitting_after(:graze(21302), long_report),
    sitting_after(:graze(16693), long_ending),
  )

  tab = open_saved(sitting, records: `{"best_graze": 9000}`, has_touch: each(false, true))
  for (width, height) in windows {
    expect_bubble_fits(tab, width, height)
    if sitting.game.phase() == :over {
      expect not tab.bounding_box(css(".outcome")).overlaps(tab.bounding_box(css(".bubble")))
    }
  }
}

test "a tapped stone's warning shows whole and clear of the held stones, in any shape of window" {
  set_time_limit(5m)

  // The grazes have the longest warning that 12,000 random ones gave, and the longest headline.
  (sitting, stone, speech) = each(
    (
      sitting_after(:meal(:town), "MUSTACHE"),
      "T",
      "T would free US and A right now, for 5.|It would leave no scraps. DENTIST would drop from 16 to 9.",
    ),
    (
      sitting_after(:graze(1197), "-B B POISON PARTRIDGE T PADLOCK SNOWFLAKE -S"),
      "D",
      "D would free PA and LOCK right now, for 20.|No new scraps, but 12 letters would still wait, and I'd be full. CORNBREAD would drop from 32 to 16.",
    ),
    (
      sitting_after(:graze(5096), "ALLIGATOR CHICKEN -P E MARIGOLD -B"),
      "I",
      "I would free ALL, GATOR, MAR and GOLD right now, for 59.|No new scraps, but 1 letter would still wait. ISLAND would drop from 17 to 16.",
    ),
  )

  tab = open_saved(sitting, records: `{"best_graze": 9000}`, has_touch: true)
  tab.tap("Swallow {stone}")
  for (width, height) in windows {
    expect_bubble_fits(tab, width, height)
    expect speech_in(tab) == "{speech} Tap again to swallow."
  }
}

test "four stones and their labels show whole and apart, in any shape of window" {
  set_time_limit(5m)
  (sitting, labels) = each(
    (sitting_after(:graze(18), "MOONBEAM"), "ICE + ERG|AM|MAN + ROVE|MA + GROVE"),
    (
      sitting_after(:graze(5646), "-S S ISLAND ROWBOAT"),
      "AIL + OAT|WIN + MILL|WHIR + WIND|WIND + ILL",
    ),
  )

  tab = open_saved(sitting, has_touch: each(false, true))
  expect tab.texts(css(".frees")).join("|") == labels
  for (width, height) in windows {
    tab.resize(width, height)
    wait(1s)
    canvas = tab.bounding_box(css("canvas"))
    scale = fit_to(canvas.width, canvas.height).scale
    boxes = tab.bounding_boxes(css(".frees"))

    // A stone reaches 45 units from its middle, hops up by 7, and has an edge of 5 under it.
    stones = tab.bounding_boxes(css("[aria-label^=Swallow]")).map(button => BoundingBox {
      x: button.x + button.width / 2.0 - 45.0 * scale,
      y: button.y + button.height / 2.0 - 66.0 * scale,
      width: 90.0 * scale,
      height: 102.0 * scale,
    })

    all = boxes + stones + tab.bounding_boxes(css(".bubble"))
    expect all.size == 9 and not tab.overflows_horizontally(css(".frees"))
    for box in all {
      expect is_inside(box, canvas) and all.count(other => box.overlaps(other)) == 1
    }
  }
}
