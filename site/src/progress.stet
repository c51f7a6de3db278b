// How far the drawn object has changed.
import ./game { Game, in_place }
import ./wheels { Letters, most_letters }

part proofs/progress

// This is 0 at the start and 1 when every letter is right. It falls toward -1 if letters that began
// in the right place are moved out of it.
pub fn progress_of(game: Game) -> F64 {
  spec now = in_place(game.letters, game.puzzle.target)
  spec at_start = in_place(game.puzzle.start, game.puzzle.target)
  claim never panics
  claim -1.0 <= result <= 1.0
  claim (result == 1.0) == game.is_spelled()
  claim (result == 0.0) == (now == at_start) and (result < 0.0) == (now < at_start)

  right_at_start = Game(game.puzzle).right_count()
  gained = game.right_count() - right_at_start
  proof all_in_place(game.letters, game.puzzle.target)
  proof all_in_place(game.puzzle.start, game.puzzle.target)
  most = if gained < 0 { right_at_start } else { game.letters.size - right_at_start }
  proof fraction_is_in_range(gained, most)
  F64(gained) / F64(most)
}

// The picture is farther along exactly when more letters are right.
pub proof fn progress_follows_the_letters(one: Game, other: Game) {
  require identical(one.puzzle, other.puzzle)
  claim (progress_of(one) < progress_of(other)) == (one.right_count() < other.right_count())

  spec at_start = in_place(one.puzzle.start, one.puzzle.target)
  spec first = one.right_count() - at_start
  spec second = other.right_count() - at_start
  all_in_place(one.puzzle.start, one.puzzle.target)
  if first < 0 and second < 0 { fractions_keep_order(first, second, at_start) }
  if first >= 0 and second >= 0 {
    fractions_keep_order(first, second, one.letters.size - at_start)
  }
}
