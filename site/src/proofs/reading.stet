part of reading

pub proof fn nothing_to_trim(text: Str) {
  require every byte in text.bytes { '0' <= byte <= 'z' }
  claim unicode.trim(text) == text
}

proof fn word_reads_back(letters: Letters) {
  require is_all_letters(letters) and letters.size <= most_letters
  claim unicode.trim(word(letters)).upper_ascii().bytes == letters
}

pub proof fn words_read_back(played: Puzzle) {
  claim read_words(word(played.start), word(played.target)) returns again
    and again.start == played.start
    and again.target == played.target
    and again.wheels == played.usual_wheels

  // Each word is read as the letters that it was written from.
  word_reads_back(played.start)
  word_reads_back(played.target)
}
