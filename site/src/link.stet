// A player's own words and wheels are kept in the page's address, so that they can be shared.
import router
import ./puzzle { Puzzle, can_split, is_the_same_round }
import ./reading { nothing_to_trim, read_puzzle, words_read_back }
import ./titles { word }

// This fails if the address has words or wheels that can't be played.
pub fn linked_puzzle() -> Puzzle? {
  start = try router.query("turn")
  ordinary = read_puzzle(start, router.query("into") else "", router.query("left") else "")
  if router.query("mode") == "laps" { ordinary.in_mode(:laps) } else { ordinary }
}

pub fn show_in_address(played: Puzzle) {
  var address: Href = "?turn={word(played.start)}&into={word(played.target)}"
  if played.chosen_left() is some(left) { address = "{address}&left={left}" }
  if played.mode == :laps { address = "{address}&mode=laps" }
  router.replace(address)
}

// A link whose wheels were refused doesn't count, even if it has the words that are being played.
pub fn is_in_address(played: Puzzle) -> Bool {
  router.query("turn") == word(played.start)
    and router.query("into") == word(played.target)
    and router.query("left") == played.chosen_left().map(left => "{left}")
}

pub fn clear_address() {
  if router.query("turn") is not none { router.replace("?") }
}

// Reading back what a link holds gives the same words on the same wheels, with the same par.
pub proof fn a_link_gives_the_same_round(sent: Puzzle) {
  spec left = if sent.chosen_left() is some(number) { "{number}" } else { "" }
  spec got = read_puzzle(word(sent.start), word(sent.target), left).in_mode(sent.mode)
  claim got.start == sent.start and got.target == sent.target and got.wheels == sent.wheels
  claim got.mode == sent.mode and got.end == sent.end and got.par() == sent.par()

  words_read_back(sent)
  nothing_to_trim(left)
  prove can_split(sent.start, sent.target, sent.wheels.left)
  prove read_puzzle(word(sent.start), word(sent.target), left) succeeds
  prove got.usual_wheels == sent.usual_wheels
  is_the_same_round(got, sent)
}
