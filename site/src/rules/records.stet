// The best that the player has done.
import json { Json }
import ./meals { Meal, Stars }
import ./sitting { Sitting }

pub data Records { stars: Map<Text, Stars> = Map(), best_graze: Int = 0 }
Records is Json

// Returns none if the text can't be read at all.
pub fn Records.read(text: Str) -> Records? { json.try_decode<Records>(text) }

pub fn Records.stars_for(self, meal: Meal) -> Stars { @stars.get(meal.name) else 0 }

pub fn Records.total_stars(self) -> Int { Meal.all.sum(meal => @stars_for(meal)) }

// A graze counts as it goes, so that leaving one early doesn't lose its score.
pub fn Records.note(edit self, sitting: Sitting) {
  // Playing worse never takes a record away.
  claim every meal: Meal { @stars_for(meal) >= (old self).stars_for(meal) }
  claim @best_graze >= old @best_graze

  // Playing better sets the record for what was played, and for nothing else.
  claim every meal: Meal {
    @stars_for(meal) == max(
      (old self).stars_for(meal),
      if sitting.outing == :meal(meal) { meal.stars(sitting.game) } else { 0 },
    )
  }

  claim @best_graze
    == (if sitting.outing is :graze(_) {
      max(old @best_graze, sitting.game.stomach.nourishment())
    } else {
      old @best_graze
    })

  match sitting.outing {
    :meal(meal) => {
      stars = meal.stars(sitting.game)
      if stars > @stars_for(meal) { @stars[meal.name] = stars }
    }
    :graze(_) => @best_graze = max(@best_graze, sitting.game.stomach.nourishment())
  }
}
