// A player's own words and wheels are kept in the page's address, so that they can be shared.
import router
import ./puzzle { Puzzle }
import ./titles { word }

// This fails if the address has words or wheels that can't be played.
pub fn linked_puzzle() -> Puzzle? {
  start = try router.query("turn")
  ordinary = Puzzle.typed(start, router.query("into") else "", router.query("left") else "")
  if router.query("mode") == "laps" { ordinary.in_mode(:laps) } else { ordinary }
}

pub fn show_in_address(played: Puzzle) {
  (start, target) = (word(played.start), word(played.target))
  match (played.chosen_left(), played.mode) {
    (none, :ordinary) => router.replace("?turn={start}&into={target}")
    (none, :laps) => router.replace("?turn={start}&into={target}&mode=laps")
    (some(left), :ordinary) => router.replace("?turn={start}&into={target}&left={left}")
    (some(left), :laps) => router.replace("?turn={start}&into={target}&left={left}&mode=laps")
  }
}

// A link whose wheels were refused doesn't count, even if it has the words that are being played.
pub fn is_in_address(played: Puzzle) -> Bool {
  router.query("turn") == word(played.start)
    and router.query("into") == word(played.target)
    and router.query("left") == played.chosen_left().map(left => "{left}")
}

pub fn clear_address() {
  if router.query("turn") is not none { router.replace("?") }
}
