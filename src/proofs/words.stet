// Lemmas about the words of a text.
part of words

// A character is dropped, begins a word, or adds to the last one.
proof fn words_step(text: [Char], char: Char) {
  spec before = words_in(text)
  claim if is_separator(char) {
    words_in(text + [char]) == before
  } else if text.size == 0 or is_separator(text[text.size - 1]) {
    words_in(text + [char]) == before + [[char]]
  } else {
    before.last() is some(word)
      and word.size > 0
      and words_in(text + [char]) == before[..before.size - 1] + [word + [char]]
  }
}

pub proof fn spaces_add_nothing(text: [Char], spaces: [Char]) {
  require every char in spaces { char == ' ' }

  claim words_in(text + spaces) == words_in(text)

  last = spaces.last() else return
  earlier = spaces[..spaces.size - 1]
  spaces_add_nothing(text, earlier)
  words_step(text + earlier, last)
}

pub proof fn word_is_added(text: [Char], word: [Char]) {
  require is_word(word), text.size == 0 or is_separator(text[text.size - 1])

  claim words_in(text + word) == words_in(text) + [word]

  earlier = word[..word.size - 1]
  last = word[word.size - 1]
  if earlier.size > 0 { word_is_added(text, earlier) }
  words_step(text + earlier, last)
}

// A run of characters is at least as wide as any part of it.
proof fn wider_around(word: [Char], from: Size, to: Size) {
  require from <= to <= word.size

  claim every start in 0..from + 1 {
    every end in to..word.size + 1 { columns_of(word[start..end]) >= columns_of(word[from..to]) }
  }
}

proof fn break_is_added(parts: [List<Char>], part: List<Char>) {
  claim every at: Int {
    if is_break(parts + [part], at) { is_break(parts, at) or at == joined(parts).size + part.size }
  }
}

proof fn words_hold_the_rest(text: [Char]) {
  claim joined(words_in(text)) == text.filter(char => not is_separator(char))

  last = text.last() else return
  words_hold_the_rest(text[..text.size - 1])
  words_step(text[..text.size - 1], last)
}
