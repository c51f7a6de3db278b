// The stars that a win earns, and the best for each pair of words.
import json { Json }

pub const most_stars = 3

pub type Stars = Int where 0 <= it <= most_stars

pub table stars_for(over_par: Int, was_hinted: Bool) -> Stars {
  0     | false => 3
  0..=2 | _     => 2
  _     | _     => 1
}

// These are kept by title, so that rounds can be added or reordered.
pub data Scores { best: Map<Text, Stars> = Map() }
Scores is Json

pub fn Scores.stars(self, title: Str) -> Stars {
  claim if @best.has(title) { result == @best[title] } else { result == 0 }

  @best.get(title) else 0
}

pub fn Scores.record(edit self, title: Str, stars: Stars) {
  claim @stars(title) == max(stars, old @stars(title))

  // Playing again never costs a star, in this round or in any other.
  claim every other, earned in old @best { (@best.get(other) else 0) >= earned }

  // No other round is added, removed or changed.
  claim every other: Text { other == title or @best.get(other) == (old @best).get(other) }

  @best[title] = max(stars, @stars(title))
}
