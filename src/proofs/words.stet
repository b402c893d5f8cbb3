// Lemmas about the words of a text.
part of words

// A character is dropped, begins a word, or adds to the last one.
proof fn words_step(text: [Char], char: Char) {
  spec before = words_in(text)
  claim if is_separator(char) {
    words_in(text + [char]) == before
  } else if text.size == 0 or is_separator(text[text.size - 1]) {
    words_in(text + [char]) == before + [[char]]
  } else {
    before.last() is some(word)
      and word.size > 0
      and words_in(text + [char]) == before[..before.size - 1] + [word + [char]]
  }
}

proof fn printed_words_step(text: [Char], char: Char, room: Room) {
  spec before = printed_words(text, room)
  claim printed_words(text + [char], room)
    == if is_separator(char) {
      before
    } else if text.size == 0 or is_separator(text[text.size - 1]) {
      before + [[char]]
    } else {
      continued(before, char, room)
    }

  words_step(text, char)
  all = words_in(text)
  prove broken([char], room) == [[char]]
  if not is_separator(char) and text.size > 0 and not is_separator(text[text.size - 1]) {
    word = all[all.size - 1]
    prove broken(word + [char], room) == continued(broken(word, room), char, room)
  }
}

pub proof fn spaces_add_nothing(text: [Char], spaces: [Char]) {
  require every char in spaces { char == ' ' }

  claim words_in(text + spaces) == words_in(text)

  last = spaces.last() else return
  earlier = spaces[..spaces.size - 1]
  spaces_add_nothing(text, earlier)
  words_step(text + earlier, last)
}

pub proof fn word_is_added(text: [Char], word: [Char]) {
  require is_word(word), text.size == 0 or is_separator(text[text.size - 1])

  claim words_in(text + word) == words_in(text) + [word]

  earlier = word[..word.size - 1]
  last = word[word.size - 1]
  if earlier.size > 0 { word_is_added(text, earlier) }
  words_step(text + earlier, last)
}
