// How letters and puzzles are written out, to be shown or saved.
import ./puzzle { Puzzle }
import ./wheels { Letters }

// The letters as a word in a sentence, such as "lemon".
pub fn word(letters: Letters) -> Text { letters.utf8_lossy().lower_ascii() }

// Stars are saved under this, so the same words on other wheels have another title.
pub fn title_of(played: Puzzle) -> Text {
  if played.chosen_left() is some(left) {
    "{usual_title_of(played)}, split {left}"
  } else {
    usual_title_of(played)
  }
}

pub fn usual_title_of(played: Puzzle) -> Text { "{word(played.start)} into {word(played.target)}" }

// A win on chosen wheels can't be taken for one on the usual wheels, of these words or any others.
pub proof fn chosen_wheels_have_their_own_title(chosen: Puzzle, other: Puzzle) {
  require chosen.wheels != chosen.usual_wheels
  claim title_of(chosen) != usual_title_of(other)
}
