// Makes a puzzle from text, which may have been typed in the form, linked or saved.
import unicode
import ./puzzle { Puzzle, can_split, fewest_letters, is_all_letters }
import ./refusals { Refusal }
import ./titles { word }
import ./wheels { Letters, most_letters }

part proofs/reading

// Ordinary play, on the usual wheels.
pub fn read_words(first_word: Str, second_word: Str) -> Puzzle fails Refusal {
  spec first = unicode.trim(first_word).upper_ascii().bytes
  spec second = unicode.trim(second_word).upper_ascii().bytes
  spec are_letters = is_all_letters(first) and is_all_letters(second)
  spec sizes_fit = 3 <= first.size <= 8 and 3 <= second.size <= 8
  claim terminates
  claim never panics
  claim if succeeds {
    result.start == first and result.target == second and result.mode == :ordinary
  }

  claim if succeeds { result.wheels == result.usual_wheels }

  // Any two anagrams of 3 to 8 letters are accepted, and nothing else is.
  claim succeeds
    == (are_letters and sizes_fit and first != second and is_permutation(first, second))

  // The reason that a player is given is true.
  claim if fails :not_letters { not are_letters }
  claim if fails :wrong_size { not sizes_fit }
  claim if fails :same_word { first == second }
  claim if fails :not_anagrams { not is_permutation(first, second) }
  claim if fails why { why.fault == :in_words }

  Puzzle.between(letters_of(first_word), letters_of(second_word))
}

// Ordinary play, with `left` letters on the left wheel, or on the usual wheels if that's blank.
pub fn read_puzzle(first_word: Str, second_word: Str, left: Str) -> Puzzle fails Refusal {
  spec first = unicode.trim(first_word).upper_ascii().bytes
  spec second = unicode.trim(second_word).upper_ascii().bytes
  spec given = unicode.trim(left).bytes
  spec is_number = every byte in given { '0' <= byte <= '9' }
  spec number = value_of_digits(given, 10)
  spec words_are_good = read_words(first_word, second_word) succeeds
  claim terminates
  claim never panics
  claim if succeeds {
    result.start == first and result.target == second and result.mode == :ordinary
  }

  claim if succeeds {
    if given.is_empty() {
      result.wheels == result.usual_wheels
    } else {
      result.wheels.left == number
    }
  }

  // Any split with a solution is accepted, and nothing else is.
  claim succeeds
    == (words_are_good and (given.is_empty() or (is_number and can_split(first, second, number))))

  // A fault in the words comes first, and the reason for refusing a number is true.
  claim if fails why { (why.fault == :in_wheels) == words_are_good }
  claim if read_words(first_word, second_word) fails why { fails why }
  claim if fails :not_a_number { not is_number }
  claim if fails :empty_wheel { is_number and not 0 < number < first.size }
  claim if fails :equal_wheels { is_number and 2 * number == first.size }
  claim if fails :kept_apart {
    is_number and 0 < number < first.size and 2 * number != first.size
  }

  usual = read_words(first_word, second_word)
  digits = unicode.trim(left)
  if digits.is_empty() { return usual }
  if not digits.bytes.all(byte => byte.is_digit()) { fail Refusal.not_a_number }

  // A number that's too large for an Int leaves nothing for the right wheel.
  usual.split_after(digits.parse_digits(10) else fail Refusal.empty_wheel)
}

fn letters_of(word: Str) -> Letters {
  capitals = unicode.trim(word).upper_ascii()
  if not capitals.bytes.all(letter => letter is 'A'..='Z') { fail Refusal.not_letters }
  if not fewest_letters <= capitals.size <= most_letters { fail Refusal.wrong_size }
  capitals.bytes
}
