// A player's own words are kept in the page's address, so that they can be shared.
import router
import ./puzzle { Puzzle, word }

// This fails if the address has words that can't be played.
pub fn linked_puzzle() -> Puzzle? {
  Puzzle.between(try router.query("turn"), router.query("into") else "")
}

pub fn show_in_address(played: Puzzle) {
  router.replace("?turn={word(played.start)}&into={word(played.target)}")
}

pub fn clear_address() {
  if router.query("turn") is not none { router.replace("?") }
}
