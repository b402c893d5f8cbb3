// Measures text, and splits it into words that fit on the paper.
import unicode
import ./money

part proofs/words

pub const narrowest = money.widest_amount
pub const widest = 80

// A paper's width, in characters.
pub type Width = Int where narrowest <= it <= widest

// The characters that fit on a line, which at double width are half as many.
pub type Room = Int where narrowest / 2 <= it <= widest

pub fn room_on(width: Width, is_double: Bool) -> Room {
  // Nothing of the paper goes unused, but for an odd column at double width.
  claim if is_double { 0 <= width - 2 * result <= 1 } else { result == width }

  if is_double { width / 2 } else { width }
}

// A printer gives an East Asian character two cells. An accent that's a character of its own counts
// too, so that a line fits however its printer counts.
fn char_columns(char: Char) -> Int {
  if char > '~' and unicode.char_width(char) == 2 { 2 } else { 1 }
}

pub spec fn columns_of(chars: [Char]) -> Int { chars.sum(char => char_columns(char)) }

pub fn columns(chars: [Char]) -> Int {
  claim result == columns_of(chars)
  claim chars.size <= result <= 2 * chars.size
  claim if chars.all(char => char <= '~') { result == chars.size }

  chars.sum(char => char_columns(char))
}

// A control character would be a command to the printer, so it's treated as a space.
pub fn is_separator(char: Char) -> Bool { char.is_space() or char.is_unsafe_to_print() }

// Unicode classes these as symbols or letters, but they're drawn as empty space.
const blank_signs: List<Char> = ['\u{2800}', '\u{fffc}', '\u{13441}', '\u{13442}', '\u{1d159}']

// Whether the character can be seen by itself. One that can't may still belong in a word, as an
// accent or a joiner does, so it isn't a separator.
pub fn is_visible(char: Char) -> Bool {
  claim if is_separator(char) or unicode.is_default_ignorable(char) { not result }
  claim if '!' <= char <= '~' { result }

  if char <= '~' { return char > ' ' }
  not is_separator(char)
    and unicode.char_width(char) > 0
    and not unicode.is_default_ignorable(char)
    and not blank_signs.has(char)
}

pub fn can_be_seen(text: [Char]) -> Bool { text.any(char => is_visible(char)) }

pub spec fn joined(words: [List<Char>]) -> [Char] { words.flat_map(word => word) }

// The words that a reader finds in a text.
pub spec fn words_in(text: [Char]) -> [List<Char>] {
  text.split_where(char => is_separator(char)).filter(word => word.size > 0)
}

pub spec fn is_word(chars: [Char]) -> Bool {
  chars.size > 0 and every char in chars { not is_separator(char) }
}

// Whether it's an accent or another mark, which is drawn as part of the letter before it.
fn is_mark(char: Char) -> Bool {
  char > '~' and char_columns(char) == 1 and unicode.grapheme_count("e{char}") == 1
}

// Whether these neighbors belong on one line, as a letter and its accent do, or those in a price.
fn clings(before: Char, after: Char) -> Bool {
  match (before, after) {
    ('0'..='9' | '$' | '-' | '.' | ',', '0'..='9') => true
    ('0'..='9', '.' | ',') | ('-', '$') | ('$', '-' | '.') => true
    else => is_mark(after)
  }
}

// Whether a price that's typed in the text would have to be broken, on lines with that room.
pub fn has_price_wider_than(text: [Char], room: Room) -> Bool {
  var start = 0
  for end in 1..=text.size {
    if end < text.size and clings(text[end - 1], text[end]) { continue }
    if price_columns(text[start..end]) > room { return true }
    start = end
  }

  false
}

// The width of the price in these characters, which cling together, or else 0. A price is a number
// with a $ or two decimals, and a full stop after it isn't part of it.
fn price_columns(run: [Char]) -> Int {
  last = run.find_last_where(char => char is '0'..='9') else return 0
  is_price = run.has('$') or run.get(last - 2) is some('.' | ',')
  if is_price { columns(run[..last + 1]) } else { 0 }
}

// Whether there's no good place to break these.
spec fn is_unbreakable(chars: [Char]) -> Bool {
  every at in 1..chars.size { clings(chars[at - 1], chars[at]) }
}

// The last place where there's a good break in these, or else 0.
spec fn last_break(chars: [Char]) -> Int {
  claim result == 0 or (0 < result < chars.size and not clings(chars[result - 1], chars[result]))
  claim is_unbreakable(chars[result..])

  if chars.size < 2 { return 0 }
  end = chars.size - 1
  if clings(chars[end - 1], chars[end]) { last_break(chars[..end]) } else { end }
}

// How much of a part stays on its line when there's no room for the next character. Whatever clings
// to that character goes with it, unless that's the whole part.
spec fn kept_of(part: [Char], next: Char) -> Int {
  at = last_break(part + [next])
  if at == 0 { part.size } else { at }
}

fn break_point(part: [Char], next: Char) -> Size {
  claim result == kept_of(part, next)

  // What's carried over fits on the next line.
  claim columns_of(part[result..] + [next]) <= max(columns_of(part), char_columns(next))

  for at in reverse 0..part.size {
    if not clings(part[at], part.get(at + 1) else next) { return at + 1 }
  }

  part.size
}

// The parts that a word is printed in. Each ends at the last good break before the line's end.
pub spec fn broken(word: [Char], room: Room) -> [List<Char>] {
  claim joined(result) == word
  claim if word.size > 0 and columns_of(word) <= room { result == [word] }
  claim every part in result { part.size > 0 }

  // What clings together is parted only if it's wider than the line by itself.
  claim every at in 1..result.size { is_fair_break(result[at - 1], result[at][0], room) }

  last = word.last() else return []
  continued(broken(word[..word.size - 1], room), last, room)
}

spec fn is_fair_break(part: [Char], next: Char, room: Room) -> Bool {
  if part.last() is some(last) and clings(last, next) {
    is_unbreakable(part + [next]) and columns_of(part + [next]) > room
  } else {
    true
  }
}

// Adds a character to the last part if it has room, and otherwise starts a new part.
spec fn continued(parts: [List<Char>], char: Char, room: Room) -> [List<Char>] {
  part = parts.last() else return [[char]]
  earlier = parts[..parts.size - 1]
  if columns_of(part + [char]) <= room { return earlier + [part + [char]] }

  kept = kept_of(part, char)
  earlier + [part[..kept], part[kept..] + [char]]
}

pub spec fn printed_words(text: [Char], room: Room) -> [List<Char>] {
  words_in(text).flat_map(word => broken(word, room))
}

// Returns the words of the text. One that's wider than the line comes in several parts.
pub fn split(text: [Char], room: Room) -> List<List<Char>> {
  claim every word in result { 0 < columns(word) <= room }
  claim every word in result { is_word(word) }
  claim result == printed_words(text, room)
  claim result.any(word => can_be_seen(word)) == can_be_seen(text)
  claim joined(result) == text.filter(char => not is_separator(char))

  var words = List<List<Char>>(), word = List<Char>()
  for at, char in text {
    invariant joined(words) + word == text[..at].filter(each => not is_separator(each))
    invariant columns(word) <= room
    invariant every done in words { 0 < columns(done) <= room }
    invariant word.is_empty() == (at == 0 or is_separator(text[at - 1]))
    invariant printed_words(text[..at], room)
      == if word.is_empty() { words } else { words + [word] }

    proof printed_words_step(text[..at], char, room)
    prove text[..at + 1] == text[..at] + [char]

    if is_separator(char) {
      if not word.is_empty() { words.push(replace(edit word, [])) }
      continue
    }

    if columns(word) + char_columns(char) > room {
      carried = word.split_off(break_point(word, char))
      words.push(replace(edit word, carried))
    }

    word.push(char)
  }

  if not word.is_empty() { words.push(word) }
  prove words.any(each => can_be_seen(each)) == can_be_seen(joined(words))
  words
}
