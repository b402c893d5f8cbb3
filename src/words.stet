// Measures text, and splits it into words that fit on the paper.
import unicode
import ./money
import ./price { is_currency, is_digit, numbers_in, prices_in }

part proofs/words

pub const narrowest = money.widest_amount
pub const widest = 80

// A paper's width, in characters.
pub type Width = Int where narrowest <= it <= widest

// The characters that fit on a line, which at double width are half as many.
pub type Room = Int where narrowest / 2 <= it <= widest

pub fn room_on(width: Width, is_double: Bool) -> Room {
  // Nothing of the paper goes unused, but for an odd column at double width.
  claim if is_double { 0 <= width - 2 * result <= 1 } else { result == width }

  if is_double { width / 2 } else { width }
}

// A printer gives an East Asian character two cells. An accent that's a character of its own counts
// too, so that a line fits however its printer counts.
fn char_columns(char: Char) -> Int {
  if char > '~' and unicode.char_width(char) == 2 { 2 } else { 1 }
}

pub spec fn columns_of(chars: [Char]) -> Int { chars.sum(char => char_columns(char)) }

pub fn columns(chars: [Char]) -> Int {
  claim result == columns_of(chars)
  claim chars.size <= result <= 2 * chars.size
  claim if chars.all(char => char <= '~') { result == chars.size }

  chars.sum(char => char_columns(char))
}

// A control character would be a command to the printer, so it's treated as a space.
pub fn is_separator(char: Char) -> Bool { char.is_space() or char.is_unsafe_to_print() }

// Unicode classes these as symbols or letters, but they're drawn as empty space.
const blank_signs: List<Char> = ['\u{2800}', '\u{fffc}', '\u{13441}', '\u{13442}', '\u{1d159}']

// Whether the character can be seen by itself. One that can't may still belong in a word, as an
// accent or a joiner does, so it isn't a separator.
pub fn is_visible(char: Char) -> Bool {
  claim if is_separator(char) or unicode.is_default_ignorable(char) { not result }
  claim if '!' <= char <= '~' { result }

  if char <= '~' { return char > ' ' }
  not is_separator(char)
    and unicode.char_width(char) > 0
    and not unicode.is_default_ignorable(char)
    and not blank_signs.has(char)
}

pub fn can_be_seen(text: [Char]) -> Bool { text.any(char => is_visible(char)) }

pub spec fn joined(words: [List<Char>]) -> [Char] { words.flat_map(word => word) }

// The words that a reader finds in a text.
pub spec fn words_in(text: [Char]) -> [List<Char>] {
  text.split_where(char => is_separator(char)).filter(word => word.size > 0)
}

pub spec fn is_word(chars: [Char]) -> Bool {
  chars.size > 0 and every char in chars { not is_separator(char) }
}

// Whether it's an accent or another mark, which is drawn as part of the letter before it.
fn is_mark(char: Char) -> Bool {
  char > '~' and char_columns(char) == 1 and unicode.grapheme_count("e{char}") == 1
}

// Whether these neighbors are best kept on one line, as a letter and its accent are, or a number
// and what touches it.
fn clings(before: Char, after: Char) -> Bool {
  match (before, after) {
    ('0'..='9' | '-' | '.' | ',', '0'..='9') => true
    ('0'..='9', '.' | ',') | ('-', '$') | ('$', '-' | '.') => true
    ('0'..='9', _) if is_currency(after) => true
    (_, '0'..='9') if is_currency(before) => true
    else => is_mark(after)
  }
}

// How firmly a character is held to the one before it.
table Bond | strength: Int {
  free     | 0
  clinging | 1
  in_price | 2
}

// Returns the bond at each place in the word, from before its first character to after its last.
fn bonds_in(word: [Char]) -> List<Bond> {
  claim result.size == word.size + 1
  claim every at, bond in result {
    (bond is :in_price) == any each in prices_in(word) { each.start < at < each.end }
  }

  // Neighbors that cling are held together, except after a price or its comma.
  claim every at in 1..word.size {
    if clings(word[at - 1], word[at]) and result[at] is :free {
      any each in prices_in(word) { each.end <= at <= each.end + 1 }
    }
  }

  var bonds = List.filled(word.size + 1, Bond.free)
  for at in 1..word.size {
    if clings(word[at - 1], word[at]) { bonds[at] = :clinging }
  }

  for number in numbers_in(word) {
    for at in number.start + 1..number.end { bonds[at] = :clinging }
  }

  prices = prices_in(word)
  for each in prices {
    // What comes next in a list or a range may start a line.
    next = each.end + Int(word.get(each.end) == ',')
    if is_digit(word.get(next)) or is_currency(word.get(next)) { bonds[next] = :free }
  }

  for each in prices {
    for at in each.start + 1..each.end { bonds[at] = :in_price }
  }

  bonds
}

// Whether a price that's typed in the text would have to be broken, on lines with that room.
pub fn has_price_wider_than(text: [Char], room: Room) -> Bool {
  // These are the prices that `broken` keeps whole.
  claim result == any word in words_in(text) {
    any each in prices_in(word) { columns_of(word[each.start..each.end]) > room }
  }

  text.split_where(char => is_separator(char)).any(word => {
    prices_in(word).any(each => columns(word[each.start..each.end]) > room)
  })
}

// Whether every run of characters that a break there would part is wider than the line. A run lies
// between two bonds that are weaker than the broken one.
spec fn is_fair_break(word: [Char], bonds: [Bond], at: Int, room: Room) -> Bool {
  0 < at <= word.size < bonds.size and every start in 0..at {
    every end in at + 1..word.size + 1 {
      if max(bonds[start].strength, bonds[end].strength) < bonds[at].strength {
        columns_of(word[start..end]) > room
      }
    }
  }
}

// Whether a part runs to the end of its word if that fits, or else to the last of the weakest bonds
// that it could reach.
spec fn is_best_part(word: [Char], bonds: [Bond], start: Int, end: Int, room: Room) -> Bool {
  0 <= start < end <= word.size < bonds.size
    and if columns_of(word[start..]) <= room {
      end == word.size
    } else {
      every other in start + 1..word.size {
        if columns_of(word[start..other]) <= room {
          bonds[end].strength < bonds[other].strength
            or (bonds[end].strength == bonds[other].strength and other <= end)
        }
      }
    }
}

// Returns where the part that begins at `start` ends.
fn part_end(word: [Char], bonds: [Bond], start: Size, room: Room) -> Size {
  proved require start < word.size < bonds.size

  claim start < result <= word.size and columns_of(word[start..result]) <= room
  claim is_fair_break(word, bonds, result, room)
  claim is_best_part(word, bonds, start, result, room)

  var best = start + 1, used = 0
  for at in start..word.size {
    invariant used == columns_of(word[start..at]) and used <= room
    invariant every other in start + 1..at + 1 { bonds[best].strength <= bonds[other].strength }
    invariant every other in best + 1..at + 1 { bonds[best].strength < bonds[other].strength }

    used += char_columns(word[at])
    if used > room {
      proof wider_around(word, start, at + 1)
      return best
    }

    if bonds[at + 1].strength <= bonds[best].strength { best = at + 1 }
  }

  word.size
}

// Whether one of the parts ends at that place in their word.
spec fn is_break(parts: [List<Char>], at: Int) -> Bool {
  any count in 1..parts.size + 1 { joined(parts[..count]).size == at }
}

spec fn are_best_parts(parts: [List<Char>], word: [Char], bonds: [Bond], room: Room) -> Bool {
  every at, part in parts {
    is_best_part(word, bonds, joined(parts[..at]).size, joined(parts[..at]).size + part.size, room)
  }
}

// Returns the parts that a word is printed in.
pub fn broken(word: [Char], room: Room) -> List<List<Char>> {
  claim joined(result) == word
  claim if word.size > 0 and columns_of(word) <= room { result == [word] }
  claim every part in result { 0 < columns(part) <= room }
  claim if is_word(word) {
    every part in result { is_word(part) }
  }

  claim if columns_of(word) > room { are_best_parts(result, word, bonds_in(word), room) }

  // What clings together is parted only if it's wider than the line by itself.
  claim every at in 1..word.size {
    if is_break(result, at) { is_fair_break(word, bonds_in(word), at, room) }
  }

  // No price is split if it fits on a line.
  claim every each in prices_in(word) {
    if columns_of(word[each.start..each.end]) <= room {
      every at in each.start + 1..each.end { not is_break(result, at) }
    }
  }

  if 0 < columns(word) <= room { return [word] }

  bonds = bonds_in(word)
  var parts = List<List<Char>>(), start = 0
  while start < word.size {
    invariant start <= word.size and joined(parts) == word[..start]
    invariant are_best_parts(parts, word, bonds, room)
    invariant every at in 1..word.size {
      if is_break(parts, at) { is_fair_break(word, bonds, at, room) }
    }

    end = part_end(word, bonds, start, room)
    proof break_is_added(parts, word[start..end])
    parts.push(word[start..end])
    start = end
  }

  prove every each in prices_in(word) {
    bonds[each.start] is not :in_price and bonds[each.end] is not :in_price
  }

  parts
}

pub spec fn printed_words(text: [Char], room: Room) -> [List<Char>] {
  words_in(text).flat_map(word => broken(word, room))
}

// Returns the words of the text. One that's wider than the line comes in several parts.
pub fn split(text: [Char], room: Room) -> List<List<Char>> {
  claim every word in result { 0 < columns(word) <= room }
  claim every word in result { is_word(word) }
  claim result == printed_words(text, room)
  claim result.any(word => can_be_seen(word)) == can_be_seen(text)
  claim joined(result) == text.filter(char => not is_separator(char))

  whole = text.split_where(char => is_separator(char)).filter(word => word.size > 0)
  var parts = List<List<Char>>()
  for at, word in whole {
    // The parts so far are those of the words so far, and hold all their characters.
    invariant parts == whole[..at].flat_map(each => broken(each, room))
    invariant joined(parts) == whole[..at].flat_map(each => each)

    parts.append(broken(word, room))
  }

  proof words_hold_the_rest(text)
  prove joined(parts) == text.filter(char => not is_separator(char))
  prove parts.any(each => can_be_seen(each)) == can_be_seen(joined(parts))
  parts
}
