// A player's own words are kept in the page's address, so that they can be shared.
import router
import ./puzzle { Puzzle, word }

// This fails if the address has words that can't be played.
pub fn linked_puzzle() -> Puzzle? {
  ordinary = Puzzle.between(try router.query("turn"), router.query("into") else "")
  if router.query("mode") == "laps" { ordinary.in_mode(:laps) } else { ordinary }
}

pub fn show_in_address(played: Puzzle) {
  (start, target) = (word(played.start), word(played.target))
  match played.mode() {
    :ordinary => router.replace("?turn={start}&into={target}")
    :laps => router.replace("?turn={start}&into={target}&mode=laps")
  }
}

pub fn is_in_address(played: Puzzle) -> Bool {
  router.query("turn") == word(played.start) and router.query("into") == word(played.target)
}

pub fn clear_address() {
  if router.query("turn") is not none { router.replace("?") }
}
