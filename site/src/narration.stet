// What the dinosaur says. Each forecast comes from the same rules that will play the move.
import ./rules/game { Game, Move, Turn }
import ./rules/grinding { Piece, extra_harvest }
import ./rules/hints { Hint }
import ./rules/offers { Situation, usefully_splits }
import ./rules/stomach { full_weight }
import ./rules/words { Word, is_digestible, spell }

pub data Speech { headline: Text, detail: Text }

// Joins names as a sentence would, as in "A, B and C".
fn listed(names: [Text]) -> Text {
  if names.size <= 1 { return names.join("") }
  "{names[..names.size - 1].join(", ")} and {names[names.size - 1]}"
}

fn spelled(pieces: [Piece]) -> Text { listed(pieces.map(piece => spell(piece.letters))) }

fn digested_in(turn: Turn) -> List<Piece> {
  turn.after.stomach.digested[turn.before.stomach.digested.size..]
}

fn scraps_from(turn: Turn) -> List<Piece> {
  turn.after.stomach.waiting.filter(piece => not turn.before.stomach.waiting.has(piece))
}

fn gain_in(turn: Turn) -> Int {
  turn.after.stomach.nourishment() - turn.before.stomach.nourishment()
}

fn worn_out_in(turn: Turn) -> List<Text> {
  kept = turn.after.stomach.stone_letters()
  turn.churn.stones.filter(stone => not kept.has(stone.letter)).map(stone => spell([stone.letter]))
}

pub fn greeting(game: Game) -> Speech {
  letters = game.stomach.stones.map(stone => spell([stone.letter]))
  stones = if letters.size == 1 { "stone breaks" } else { "stones break" }
  Speech {
    headline: "I'm hungry! Pick a leaf.",
    detail: "My {listed(letters)} {stones} words at {if letters.size == 1 { "that letter" } else { "those letters" }}. I can only digest short words.",
  }
}

// Which kinds of progress couldn't be got back from the last visit.
pub data Losses { moves: Bool, records: Bool }

// Returns none if nothing was lost.
pub fn apology(game: Game, losses: Losses) -> Speech? {
  var sentences = List<Text>()
  if losses.moves { sentences.push("I've forgotten my last few moves.") }
  if losses.records { sentences.push("I've forgotten some of your records.") }
  if losses.moves and game.phase() != :over { sentences.push("Let's go on from here.") }
  Speech { headline: try sentences.first(), detail: sentences[1..].join(" ") }
}

pub fn chewing(move: Move) -> Speech {
  headline = match move {
    :feed(_) => "Munch, munch…"
    :swallow(_) => "Gulp!"
    :cough(_) => "Cough, cough…"
  }

  Speech { headline, detail: "" }
}

pub fn suggestion(hint: Hint) -> Speech {
  on_track = "That leads to three stars."
  match hint {
    :play(:feed(letters)) => Speech {
      headline: "Try feeding me {spell(letters)}.",
      detail: on_track,
    }
    :play(:swallow(letter)) => Speech {
      headline: "Try the {Char(letter)} stone.",
      detail: on_track,
    }
    :play(:cough(letter)) => Speech {
      headline: "Try coughing up my {Char(letter)} stone.",
      detail: on_track,
    }
    :undo(count) => Speech {
      headline: "Try undoing {count.with_noun("move", "moves")}.",
      detail: "There's no way to three stars from here.",
    }
  }
}

pub fn report(turn: Turn) -> Speech {
  (words, scraps) = (digested_in(turn), scraps_from(turn))
  headline = if not words.is_empty() {
    "{spelled(words)}! That's {gain_in(turn)} nourishment."
  } else if turn.move is :swallow(letter) {
    "My new {Char(letter)} stone is ready."
  } else if turn.move is :cough(letter) {
    "Out comes my {Char(letter)} stone!"
  } else {
    "Oof. I can't digest any of that."
  }

  var sentences = List<Text>()
  if not scraps.is_empty() {
    sentences.push("{spelled(scraps)} {if scraps.size == 1 { "sits" } else { "sit" }} heavily.")
  }

  worn = worn_out_in(turn)
  if not worn.is_empty() {
    sentences.push("My {listed(worn)} {if worn.size == 1 { "stone" } else { "stones" }} wore away.")
  }

  if turn.before.coughs is some(had) and turn.after.coughs is some(has) and has > had {
    sentences.push("I have {has.with_noun("cough", "coughs")} now.")
  }

  sentences.push(prompt(turn.after))
  Speech { headline, detail: sentences.join(" ") }
}

fn prompt(game: Game) -> Text {
  match game.phase() {
    :choosing => "Pick a new stone from the rock."
    :feeding if game.stomach.stones.size < game.room =>
      "No new stone would help yet, so pick a leaf."
    :feeding => "Pick another leaf."
    :coughing => "Pick a stone for me to cough up."
    :over if game.is_clean() => "Delicious, and not a scrap left!"
    :over if game.words_left() > 0 => "I'm too full to eat any more."
    :over => "That's all that I can digest."
  }
}

pub fn forecast(game: Game, move: Move) -> Speech {
  // It never promises an empty stomach that the move wouldn't leave, with a warning or without.
  claim if result.detail == "It would leave no scraps."
      or (move is :swallow(stone)
        and drop_warning(game, stone) is some(warning)
        and result.detail == "It would leave no scraps. {warning}") {
    game.try_move(move) is some(turn) and turn.after.stomach.waiting.is_empty()
  }

  // It does say so of a leaf that would leave one.
  claim if move is :feed(_)
      and game.try_move(move) is some(turn)
      and turn.after.stomach.waiting.is_empty() {
    result.detail == "It would leave no scraps."
  }

  // A stone's forecast ends with the worst drop if there is one, and otherwise tells of none.
  claim if move is :swallow(stone) and game.try_move(move) is some(turn) {
    if game.drop_from(stone) is some(drop) {
      result.detail.ends_with("{spell(drop.leaf)} would drop from {drop.from} to {drop.to}.")
    } else {
      result.detail == "The gray letters show where words would break."
        or result.detail == leftovers(turn)
    }
  }

  turn = game.try_move(move) else return refusal(game, move)
  match move {
    :feed(letters) => word_forecast(turn, spell(letters))
    :swallow(letter) => stone_forecast(turn, letter)
    :cough(letter) => cough_forecast(turn, letter)
  }
}

// What a finger's first tap gives.
pub fn tap_forecast(game: Game, move: Move) -> Speech {
  // It's what pointing gives, and asks for another tap only if the move is allowed.
  spec pointed = forecast(game, move)
  claim result.headline == pointed.headline and result.detail.starts_with(pointed.detail)
  claim (result == pointed) == not game.allows(move)

  speech = forecast(game, move)
  if not game.moves().has(move) { return speech }
  verb = match move {
    :feed(_) => "feed"
    :swallow(_) => "swallow"
    :cough(_) => "cough"
  }

  Speech { ..speech, detail: "{speech.detail} Tap again to {verb}." }
}

fn refusal(game: Game, move: Move) -> Speech {
  if game.phase() == :choosing {
    Speech { headline: "I need a new stone first.", detail: "Pick one from the rock." }
  } else if move is :cough(_) and game.coughs == 0 {
    Speech { headline: "I have no coughs left.", detail: "" }
  } else if move is :cough(_) {
    Speech { headline: "No stone could take its place.", detail: "" }
  } else {
    Speech {
      headline: "I'm too full.",
      detail: "I can't eat with {full_weight} or more letters waiting.",
    }
  }
}

fn word_forecast(turn: Turn, name: Str) -> Speech {
  words = digested_in(turn)
  headline = if not words.is_empty() {
    "{name} would give me {spelled(words)}, for {gain_in(turn)}."
  } else if scraps_from(turn).any(scrap => spell(scrap.letters) == name) {
    "None of my stones would crack {name}."
  } else {
    "{name} would give me no words."
  }

  Speech { headline, detail: leftovers(turn) }
}

fn leftovers(turn: Turn) -> Text {
  claim (result == "It would leave no scraps.") == turn.after.stomach.waiting.is_empty()

  stomach = turn.after.stomach
  if stomach.waiting.is_empty() { return "It would leave no scraps." }
  scraps = scraps_from(turn)
  ending = if stomach.is_full() { ", and I'd be full." } else { "." }
  if scraps.is_empty() {
    "No new scraps, but {stomach.weight().with_noun("letter", "letters")} would still wait{ending}"
  } else {
    "{spelled(scraps)} would sit heavily{ending}"
  }
}

fn stone_forecast(turn: Turn, stone: u8) -> Speech {
  (words, warning) = (digested_in(turn), drop_warning(turn.before, stone))
  if not words.is_empty() {
    headline = "{Char(stone)} would free {spelled(words)} right now, for {gain_in(turn)}."
    scraps = leftovers(turn)
    return Speech {
      headline,
      detail: if warning is some(drop) { "{scraps} {drop}" } else { scraps },
    }
  }

  target = spell(best_use(turn.before, stone))
  Speech {
    headline: "{Char(stone)} would free {listed(words_freed(turn.before, stone))} from {target}.",
    detail: warning else "The gray letters show where words would break.",
  }
}

fn drop_warning(game: Game, stone: u8) -> Text? {
  drop = try game.drop_from(stone)
  "{spell(drop.leaf)} would drop from {drop.from} to {drop.to}."
}

fn cough_forecast(turn: Turn, stone: u8) -> Speech {
  offers = listed(turn.after.offers.map(letter => spell([letter])))
  left = turn.after.coughs else panic("a game without coughs allowed one")
  Speech {
    headline: "Coughing up {Char(stone)} would offer me {offers}.",
    detail: "I'd have {left.with_noun("cough", "coughs")} left.",
  }
}

// The waiting piece that an offered stone does the most for, or failing that the word on the tree.
fn best_use(game: Game, stone: u8) -> Word {
  Situation { held, waiting, uneaten } = game.situation()
  is_for_waiting = waiting.any(letters => usefully_splits(stone, letters, held))
  targets = if is_for_waiting { waiting } else { uneaten }
  targets.max_by(letters => extra_harvest(stone, letters, held))
    else panic("an offered stone has no use")
}

// The words that an offered stone frees in its best use, and that the held stones alone wouldn't.
pub fn words_freed(game: Game, stone: u8) -> List<Text> {
  held = game.stomach.stone_letters()
  target = Piece { start: 0, letters: best_use(game, stone) }
  already = target.grind(held)
  target.grind(held + [stone])
    .filter(part => is_digestible(part.letters) and not already.has(part))
    .map(part => spell(part.letters))
}
