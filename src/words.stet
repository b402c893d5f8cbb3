// Measures text, and splits it into words that fit on the paper.
import unicode
import ./money

part proofs/words

pub const narrowest = money.widest_amount
pub const widest = 80

// A paper's width, in characters.
pub type Width = Int where narrowest <= it <= widest

// A printer gives an East Asian character two cells. An accent that's a character of its own counts
// too, so that a line fits however its printer counts.
fn char_columns(char: Char) -> Int {
  if char > '~' and unicode.char_width(char) == 2 { 2 } else { 1 }
}

pub spec fn columns_of(chars: [Char]) -> Int { chars.sum(char => char_columns(char)) }

pub fn columns(chars: [Char]) -> Int {
  claim result == columns_of(chars)
  claim chars.size <= result <= 2 * chars.size
  claim if chars.all(char => char <= '~') { result == chars.size }

  chars.sum(char => char_columns(char))
}

// A control character would be a command to the printer, so it's treated as a space.
pub fn is_separator(char: Char) -> Bool { char.is_space() or char.is_unsafe_to_print() }

// Unicode classes these as symbols or letters, but they're drawn as empty space.
const blank_signs: List<Char> = ['\u{2800}', '\u{fffc}', '\u{13441}', '\u{13442}', '\u{1d159}']

// Whether the character can be seen by itself. One that can't may still belong in a word, as an
// accent or a joiner does, so it isn't a separator.
pub fn is_visible(char: Char) -> Bool {
  claim if is_separator(char) or unicode.is_default_ignorable(char) { not result }
  claim if '!' <= char <= '~' { result }

  if char <= '~' { return char > ' ' }
  not is_separator(char)
    and unicode.char_width(char) > 0
    and not unicode.is_default_ignorable(char)
    and not blank_signs.has(char)
}

pub fn can_be_seen(text: [Char]) -> Bool { text.any(char => is_visible(char)) }

pub spec fn joined(words: [List<Char>]) -> [Char] { words.flat_map(word => word) }

// The words that a reader finds in a text.
pub spec fn words_in(text: [Char]) -> [List<Char>] {
  text.split_where(char => is_separator(char)).filter(word => word.size > 0)
}

pub spec fn is_word(chars: [Char]) -> Bool {
  chars.size > 0 and every char in chars { not is_separator(char) }
}

// The parts that a word is printed in. It's broken only where it reaches the paper's edge.
pub spec fn broken(word: [Char], width: Width) -> [List<Char>] {
  claim joined(result) == word
  claim if word.size > 0 and columns_of(word) <= width { result == [word] }

  last = word.last() else return []
  continued(broken(word[..word.size - 1], width), last, width)
}

// Adds a character to the last part if it has room, and otherwise starts a new part.
spec fn continued(parts: [List<Char>], char: Char, width: Width) -> [List<Char>] {
  if parts.last() is some(part) and columns_of(part + [char]) <= width {
    parts[..parts.size - 1] + [part + [char]]
  } else {
    parts + [[char]]
  }
}

pub spec fn printed_words(text: [Char], width: Width) -> [List<Char>] {
  words_in(text).flat_map(word => broken(word, width))
}

// Returns the words of the text. One that's wider than the paper comes in several parts.
pub fn split(text: [Char], width: Width) -> List<List<Char>> {
  claim every word in result { 0 < columns(word) <= width }
  claim every word in result { is_word(word) }
  claim result == printed_words(text, width)
  claim result.any(word => can_be_seen(word)) == can_be_seen(text)
  claim joined(result) == text.filter(char => not is_separator(char))

  var words = List<List<Char>>(), word = List<Char>()
  for at, char in text {
    invariant joined(words) + word == text[..at].filter(each => not is_separator(each))
    invariant columns(word) <= width
    invariant word.is_empty() == (at == 0 or is_separator(text[at - 1]))
    invariant printed_words(text[..at], width)
      == if word.is_empty() { words } else { words + [word] }

    proof printed_words_step(text[..at], char, width)
    prove text[..at + 1] == text[..at] + [char]

    if not word.is_empty() and (is_separator(char) or columns(word) + char_columns(char) > width) {
      words.push(replace(edit word, []))
    }

    if not is_separator(char) { word.push(char) }
  }

  if not word.is_empty() { words.push(word) }
  words
}
