// Why words or wheels can't be played, and what the player is told.

pub type Fault = in_words | in_wheels

pub table Refusal | fault: Fault | reason: Str {
  not_letters     | :in_words    | "Use just the letters A to Z."
  wrong_size      | :in_words    | "Each word needs from 3 to 8 letters."
  same_word       | :in_words    | "Those are the same word, so there'd be nothing to swap."
  not_anagrams    | :in_words    | "No swaps can do that. Both words need exactly the same letters."
  not_a_number    | :in_wheels   | "Give the letters on the left wheel as a whole number, in digits."
  empty_wheel     | :in_wheels   | "Each wheel needs at least one of the word's letters."
  equal_wheels    | :in_wheels   | "The two wheels can't be the same size."
  kept_apart      | :in_wheels   | "No swaps can do that on those wheels, since some letters never meet."
}

pub fn Refusal.warning_for_link(self) -> Text {
  match @fault {
    :in_words => "The words in that link can't be played. {@reason}"
    :in_wheels => "The wheels in that link can't be played. {@reason}"
  }
}
