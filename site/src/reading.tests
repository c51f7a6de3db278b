import ./titles { title_of }
import ./wheels { Wheels }

expect read_words("lemon", "melon").par() == 1
expect title_of(read_words(" Lemon ", "MELON")) == "lemon into melon"
expect title_of(read_words("\u{feff}lemon", "melon\u{202f}")) == "lemon into melon"
expect read_words("cat", "act").wheels == Wheels { left: 1, right: 2 }

expect read_words("lemon", "mango") fails Refusal.not_anagrams
expect read_words("lemon", "melons") fails Refusal.not_anagrams
expect read_words("loop", "poll") fails Refusal.not_anagrams
expect read_words("lemon", "LEMON") fails Refusal.same_word
expect read_words("on", "no") fails Refusal.wrong_size
expect read_words("", "") fails Refusal.wrong_size
expect read_words("\u{a0}", "melon") fails Refusal.wrong_size
expect read_words("orchestra", "carthorse") fails Refusal.wrong_size
expect read_words("café", "face") fails Refusal.not_letters
expect read_words("a cat", "a act") fails Refusal.not_letters

fn wheels_and_par(start: Str, target: Str, left: Str) -> (Int, Int, Int) {
  puzzle = read_puzzle(start, target, left)
  (puzzle.wheels.left, puzzle.wheels.right, puzzle.par())
}

expect wheels_and_par("alert", "alter", "3") == (3, 2, 2)
expect wheels_and_par("alert", "alter", "") == (2, 3, 4)
expect wheels_and_par("stop", "pots", each(" 3 ", "03", "\u{a0}3\t")) == (3, 1, 4)
expect wheels_and_par("triangle", "integral", "7") == (7, 1, 9)
expect wheels_and_par("lemons", "melons", each("", " ", "4")) == (4, 2, 3)
expect wheels_and_par("lemons", "melons", "1") == (1, 5, 1)

expect read_puzzle(
  "stop",
  "pots",
  each("1.5", "one", "+3", "-1", "3.0", "0 3", "٣", "0x3"),
) fails Refusal.not_a_number

expect read_puzzle(
  "stop",
  "pots",
  each("0", "4", "5", "259", "18446744073709551619"),
) fails Refusal.empty_wheel

expect read_puzzle("stop", "pots", "2") fails Refusal.equal_wheels
expect read_puzzle("lemons", "melons", "2") fails Refusal.kept_apart
expect read_puzzle("triangle", "integral", each("2", "6")) fails Refusal.kept_apart
expect read_puzzle("stop", "pot", each("9", "one")) fails Refusal.not_anagrams
