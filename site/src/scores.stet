// The best stars for each round, as the browser saves them.
import json { Json }
import ./salvage { read_or_salvage }

pub const most_stars = 3

pub type Stars = Int where 0 <= it <= most_stars

// These are kept by title, so that rounds can be added or reordered.
pub data Scores { best: Map<Text, Stars> = Map() }
Scores is Json

pub fn Scores.stars(self, title: Str) -> Stars {
  claim if @best.has(title) { result == @best[title] } else { result == 0 }

  @best.get(title) else 0
}

pub fn Scores.record(edit self, title: Str, stars: Stars) {
  claim @stars(title) == max(stars, old @stars(title))

  // Playing again never costs a star, in this round or in any other.
  claim every other, earned in old @best { (@best.get(other) else 0) >= earned }

  // No other round is added, removed or changed.
  claim every other: Text { other == title or @best.get(other) == (old @best).get(other) }

  @best[title] = max(stars, @stars(title))
}

// Reads saved scores, and leaves out any that's damaged. This is none if nothing can be read.
pub fn read_scores(text: Str) -> Scores? { read_or_salvage(text, valid_scores) }

fn valid_scores(saved: json.Node) -> Scores? {
  var entries = List<(Text, Stars?)>()
  for entry in try saved.at("best").as_object() {
    entries.push((entry.name, stars_in(entry.value)))
  }

  without_damaged(entries)
}

// A score is a whole number from 0 to 3, however it's written.
fn stars_in(score: json.Node) -> Stars? {
  if score.value() is not :number(_) { return none }
  score.decimal(0, most_stars, places: 0) catch _ { return none }
}

fn without_damaged(entries: [(Text, Stars?)]) -> Scores {
  // A valid score is never lost or lowered, whatever is saved beside it.
  claim every (title, score) in entries {
    if score is some(stars) { result.stars(title) >= stars }
  }

  // A damaged one earns nothing.
  claim every title, stars in result.best { entries.has((title, some(stars))) }

  var valid = Scores {}
  for (title, score) in entries {
    if score is some(stars) { valid.best[title] = max(stars, valid.stars(title)) }
  }

  valid
}
