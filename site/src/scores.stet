// The stars that a win earns, and the best for each pair of words.
import json { Json }
import ./puzzle { Puzzle }

pub const most_stars = 3

pub type Stars = Int where 0 <= it <= most_stars

pub table stars_for(over_par: Int, was_hinted: Bool) -> Stars {
  0     | false => 3
  0..=2 | _     => 2
  _     | _     => 1
}

// These are kept by title, so that rounds can be added or reordered.
pub data Scores { best: Map<Text, Stars> = Map() }
Scores is Json

pub fn Scores.stars(self, puzzle: Puzzle) -> Stars { @best.get(puzzle.title()) else 0 }

pub fn Scores.record(edit self, puzzle: Puzzle, stars: Stars) {
  claim @stars(puzzle) == max(stars, old @stars(puzzle))

  // Playing again never costs a star, in this round or in any other.
  claim every title, earned in old @best { (@best.get(title) else 0) >= earned }

  @best[puzzle.title()] = max(stars, @stars(puzzle))
}
