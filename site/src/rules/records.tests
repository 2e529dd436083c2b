import json

// What might stand where a figure was saved, and the whole number from 0 up that it is.
table Written       | text: Str            | number: Int? {
  zero              | "0"                  | 0
  one               | "1"                  | 1
  two               | "2"                  | 2
  three             | "3"                  | 3
  four              | "4"                  | 4
  large             | "900"                | 900
  with_point        | "2.0"                | 2
  with_exponent     | "9e2"                | 900
  negative          | "-1"                 | none
  fraction          | "2.5"                | none
  too_large_to_hold | "1e400"              | none
  quoted            | `"3"`                | none
  long_and_quoted   | `"9007199254740993"` | none
  word              | `"lots"`             | none
  null              | "null"               | none
  flag              | "true"               | none
  list              | "[3]"                | none
  object            | `{"zoo":3,"zoo":3}`  | none
}

fn Written.stars(self) -> Stars? { Stars.of(try @number) }

fn saved_text(stars: Map<Meal, Written>, best: Written?, is_best_first: Bool) -> Text {
  figures = stars.map((meal, written) => "\"{meal.name}\":{written.text}")
  var members: List<Text> = ["\"stars\":\{{figures.join(",")}}"]
  if best is some(written) { members.push("\"best_graze\":{written.text}") }
  if is_best_first { members.reverse() }
  "\{{members.join(",")}}"
}

test "each saved figure is read as itself if it's good and as 0 if not, whatever the others are" (
  stars: Map<Meal, Written>,
  best: Written?,
  is_best_first: Bool,
) {
  Reading { records, is_damaged } = Records.read(saved_text(stars, best, is_best_first))
  for meal in Meal.all {
    expect records.stars_for(meal) == (stars.get(meal)?.stars() else 0)
  }

  expect records.best_graze == (best?.number else 0)
  expect is_damaged
    == (stars.any((_, written) => written.stars() is none)
      or best is some(score) and score.number is none)
}

test "whatever stands in place of the stars, or beside them, the best graze is kept" {
  (name, written) = (each("stars", "best_graze", "other"), each(Written.all))
  expect Records.read("\{\"best_graze\":901,\"{name}\":{written.text}}").records.best_graze == 901
}

test "a figure is kept beside one that repeats its name, or is nested very deeply" {
  other = each(`"zoo":9`, `"zoo":1`, "\"sea\":{"[".repeat(500)}{"]".repeat(500)}")
  expect Records.read("\{\"stars\":\{\"zoo\":3,{other}}}").records.stars_for(:zoo) == 3
}

test "what's saved reads back the same, even stars for a meal that this version lacks" (
  stars: Map<Text, Stars>,
  best_graze: u32,
) {
  records = Records { stars, best_graze }
  expect Records.read(json.encode(records)) == Reading { records }
}

test "records that can't be read at all start afresh" {
  expect Records.read(each("", "nonsense", "null", "7", "[]", `{"stars":{"zoo":3}`))
    == Reading { is_damaged: true }
}
