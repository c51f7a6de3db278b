// A player's own words are kept in the page's address, so that they can be shared.
import router
import ./puzzle { word }
import ./rounds { Round }

// This fails if the address has words that can't be played.
pub fn linked_round() -> Round? {
  Round.between(try router.query("turn"), router.query("into") else "")
}

pub fn show_in_address(round: Round) {
  if round.position() is none {
    router.replace("?turn={word(round.puzzle.start)}&into={word(round.puzzle.target)}")
  } else if router.query("turn") is not none {
    router.replace("?")
  }
}
