// The best that the player has done.
import json { Json }
import ./meals { Meal, Stars }
import ./sitting { Sitting }

pub data Records { stars: Map<Text, Stars> = Map(), best_graze: Int = 0 }
Records is Json

// The records that saved text gave, and whether any of its figures was bad.
pub data Reading { records: Records = Records {}, is_damaged: Bool = false }

// A storage slot asks this of whatever it holds, though only the records are ever saved.
Reading is Json

// One figure of the saved records.
type Figure = stars(meal: Text, count: Stars) | best_graze(score: Int) | bad

// Text that can't be read at all counts as one bad figure.
pub fn Records.read(text: Str) -> Reading {
  // The last line could read any text by itself. But Stet refuses a change that would lose players'
  // records only while the program decodes this type, so that's done here. Its answer is used only
  // for text that's exactly as this page writes it, where the two ways agree.
  if json.try_decode<Records>(text) is some(records)
      and records.best_graze >= 0
      and json.encode(records) == text {
    return Reading { records }
  }

  Reading.of(figures_in(text) else [:bad])
}

// Each figure is read by itself, so that a bad one costs no other.
fn figures_in(text: Str) -> List<Figure>? {
  options = json.Options { allow_duplicates: true, keep_deeper_raw: true }
  saved = json.parse_with(text, options) catch _ { return none }
  var figures = List<Figure>()
  for member in try saved.root().as_object() {
    match member.name {
      "stars" => figures += member.value.as_object()?.map(stars_figure) else [:bad]
      "best_graze" => figures.push(
        if whole_number(member.value) is some(score) { :best_graze(score) } else { :bad }
      )
      else => {}
    }
  }

  figures
}

fn stars_figure(member: json.Member) -> Figure {
  number = whole_number(member.value) else return :bad
  :stars(member.name, Stars.of(number) else return :bad)
}

// This takes 3.0 as well as 3, but nothing under 0.
fn whole_number(value: json.Node) -> Int? {
  if value.value() is not :number(_) { return none }
  value.decimal(0, Int.max_value(), places: 0) catch _ { none }
}

// If a record was saved twice, the better one counts.
fn Reading.of(figures: [Figure]) -> Reading {
  // No good figure is lost, whatever else was saved.
  claim every figure in figures {
    match figure {
      :stars(meal, count) => result.records.stars.get(meal) is some(kept) and kept >= count
      :best_graze(score) => result.records.best_graze >= score
      :bad => true
    }
  }

  // None is made up, so a bad one counts as 0.
  claim every meal, count in result.records.stars { figures.has(:stars(meal, count)) }
  claim result.records.best_graze == 0 or figures.has(:best_graze(result.records.best_graze))
  claim result.is_damaged == figures.has(:bad)

  var records = Records {}, is_damaged = false
  for figure in figures {
    match figure {
      :stars(meal, count) => records.stars[meal] = max(records.stars.get(meal) else 0, count)
      :best_graze(score) => records.best_graze = max(records.best_graze, score)
      :bad => is_damaged = true
    }
  }

  Reading { records, is_damaged }
}

pub fn Records.stars_for(self, meal: Meal) -> Stars { @stars.get(meal.name) else 0 }

pub fn Records.total_stars(self) -> Int { Meal.all.sum(meal => @stars_for(meal)) }

// A graze counts as it goes, so that leaving one early doesn't lose its score.
pub fn Records.note(edit self, sitting: Sitting) {
  // Playing worse never takes a record away.
  claim every meal: Meal { @stars_for(meal) >= (old self).stars_for(meal) }
  claim @best_graze >= old @best_graze

  // Playing better sets the record for what was played, and for nothing else.
  claim every meal: Meal {
    @stars_for(meal) == max(
      (old self).stars_for(meal),
      if sitting.outing == :meal(meal) { meal.stars(sitting.game) } else { 0 },
    )
  }

  claim @best_graze
    == (if sitting.outing is :graze(_) {
      max(old @best_graze, sitting.game.stomach.nourishment())
    } else {
      old @best_graze
    })

  match sitting.outing {
    :meal(meal) => {
      stars = meal.stars(sitting.game)
      if stars > @stars_for(meal) { @stars[meal.name] = stars }
    }
    :graze(_) => @best_graze = max(@best_graze, sitting.game.stomach.nourishment())
  }
}
