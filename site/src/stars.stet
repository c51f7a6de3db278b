// The stars that a win earns.
import ./game { Game }
import ./puzzle { Puzzle }
import ./scores { Scores, Stars }
import ./titles { title_of, usual_title_of }

table stars_for(swaps_over: Int, was_hinted: Bool) -> Stars {
  0     | false => 3
  0..=2 | _     => 2
  _     | _     => 1
}

pub fn over_par(game: Game) -> Int { game.swaps.size - game.puzzle.par() }

// What the game earns, once the word is spelled.
pub fn stars_of(game: Game) -> Stars {
  spec par = game.puzzle.solution.size
  claim (result == 3) == (game.swaps.size == par and not game.was_hinted)
  claim if game.is_spelled() { (result >= 2) == (game.swaps.size <= par + 2) }

  // A round with no stars counts as not won.
  claim result >= 1

  stars_for(over_par(game), game.was_hinted)
}

// A spelled word is sure to win, so it counts even if the player leaves before the wheels are home.
pub fn record_win(game: Game, edit earned: Scores) {
  spec title = title_of(game.puzzle)

  // An unfinished word never earns a star.
  claim if not game.is_spelled() { identical(earned, old earned) }

  // A win's stars go to its own round, unless that has more, and to no other.
  claim if game.is_spelled() {
    earned.stars(title) == max(stars_of(game), (old earned).stars(title))
  }

  claim every other: Text {
    other == title or earned.best.get(other) == (old earned).best.get(other)
  }

  // A win on other wheels never changes a built-in round's stars, which are under a usual title.
  claim if game.puzzle.wheels != game.puzzle.usual_wheels {
    every other: Puzzle {
      earned.stars(usual_title_of(other)) == (old earned).stars(usual_title_of(other))
    }
  }

  if game.is_spelled() { earned.record(title_of(game.puzzle), stars_of(game)) }
}

// Every challenge can be won in its par, by swaps that the game allows.
pub proof fn challenge_can_be_won(played: Puzzle) {
  require played.mode == :laps
  claim Game.replayed(played, played.solution, false) is some(game)
    and game.is_spelled()
    and stars_of(game) == 3
}
