// Splits a text into words, and breaks those that are too wide for the line.
import ./bonds { Bond, bonds_in }
import ./measure { Room, char_columns, columns, columns_of }
import ./price { prices_in }
import ./visible { can_be_seen, is_separator }

part proofs/words

pub spec fn joined(words: [List<Char>]) -> [Char] { words.flat_map(word => word) }

// The words that a reader finds in a text.
pub spec fn words_in(text: [Char]) -> [List<Char>] {
  text.split_where(char => is_separator(char)).filter(word => word.size > 0)
}

pub spec fn is_word(chars: [Char]) -> Bool {
  chars.size > 0 and every char in chars { not is_separator(char) }
}

// Whether a price that's typed in the text would have to be broken, on lines with that room.
pub fn has_price_wider_than(text: [Char], room: Room) -> Bool {
  // These are the prices that `broken` keeps whole.
  claim result == any word in words_in(text) {
    any each in prices_in(word) { columns_of(word[each.start..each.end]) > room }
  }

  text.split_where(char => is_separator(char)).any(word => {
    prices_in(word).any(each => columns(word[each.start..each.end]) > room)
  })
}

// Whether every run of characters that a break there would part is wider than the line. A run lies
// between two bonds that are weaker than the broken one.
spec fn is_fair_break(word: [Char], bonds: [Bond], at: Int, room: Room) -> Bool {
  0 < at <= word.size < bonds.size and every start in 0..at {
    every end in at + 1..word.size + 1 {
      if max(bonds[start].strength, bonds[end].strength) < bonds[at].strength {
        columns_of(word[start..end]) > room
      }
    }
  }
}

// Whether a part runs to the end of its word if that fits, or else to the last of the weakest bonds
// that it could reach.
spec fn is_best_part(word: [Char], bonds: [Bond], start: Int, end: Int, room: Room) -> Bool {
  0 <= start < end <= word.size < bonds.size
    and if columns_of(word[start..]) <= room {
      end == word.size
    } else {
      every other in start + 1..word.size {
        if columns_of(word[start..other]) <= room {
          bonds[end].strength < bonds[other].strength
            or (bonds[end].strength == bonds[other].strength and other <= end)
        }
      }
    }
}

// Returns where the part that begins at `start` ends.
fn part_end(word: [Char], bonds: [Bond], start: Size, room: Room) -> Size {
  proved require start < word.size < bonds.size

  claim start < result <= word.size and columns_of(word[start..result]) <= room
  claim is_fair_break(word, bonds, result, room)
  claim is_best_part(word, bonds, start, result, room)

  var best = start + 1, used = 0
  for at in start..word.size {
    invariant used == columns_of(word[start..at]) and used <= room
    invariant every other in start + 1..at + 1 { bonds[best].strength <= bonds[other].strength }
    invariant every other in best + 1..at + 1 { bonds[best].strength < bonds[other].strength }

    used += char_columns(word[at])
    if used > room {
      proof wider_around(word, start, at + 1)
      return best
    }

    if bonds[at + 1].strength <= bonds[best].strength { best = at + 1 }
  }

  word.size
}

// Whether one of the parts ends at that place in their word.
spec fn is_break(parts: [List<Char>], at: Int) -> Bool {
  any count in 1..parts.size + 1 { joined(parts[..count]).size == at }
}

spec fn are_best_parts(parts: [List<Char>], word: [Char], bonds: [Bond], room: Room) -> Bool {
  every at, part in parts {
    is_best_part(word, bonds, joined(parts[..at]).size, joined(parts[..at]).size + part.size, room)
  }
}

// Returns the parts that a word is printed in.
pub fn broken(word: [Char], room: Room) -> List<List<Char>> {
  claim joined(result) == word
  claim if word.size > 0 and columns_of(word) <= room { result == [word] }
  claim every part in result { 0 < columns(part) <= room }
  claim if is_word(word) {
    every part in result { is_word(part) }
  }

  claim if columns_of(word) > room { are_best_parts(result, word, bonds_in(word), room) }

  // What clings together is parted only if it's wider than the line by itself.
  claim every at in 1..word.size {
    if is_break(result, at) { is_fair_break(word, bonds_in(word), at, room) }
  }

  // No price is split if it fits on a line.
  claim every each in prices_in(word) {
    if columns_of(word[each.start..each.end]) <= room {
      every at in each.start + 1..each.end { not is_break(result, at) }
    }
  }

  if 0 < columns(word) <= room { return [word] }

  bonds = bonds_in(word)
  var parts = List<List<Char>>(), start = 0
  while start < word.size {
    invariant start <= word.size and joined(parts) == word[..start]
    invariant are_best_parts(parts, word, bonds, room)
    invariant every at in 1..word.size {
      if is_break(parts, at) { is_fair_break(word, bonds, at, room) }
    }

    end = part_end(word, bonds, start, room)
    proof break_is_added(parts, word[start..end])
    parts.push(word[start..end])
    start = end
  }

  prove every each in prices_in(word) {
    bonds[each.start] is not :in_price and bonds[each.end] is not :in_price
  }

  parts
}

pub spec fn printed_words(text: [Char], room: Room) -> [List<Char>] {
  words_in(text).flat_map(word => broken(word, room))
}

// Returns the words of the text. One that's wider than the line comes in several parts.
pub fn split(text: [Char], room: Room) -> List<List<Char>> {
  claim every word in result { 0 < columns(word) <= room }
  claim every word in result { is_word(word) }
  claim result == printed_words(text, room)
  claim result.any(word => can_be_seen(word)) == can_be_seen(text)
  claim joined(result) == text.filter(char => not is_separator(char))

  whole = text.split_where(char => is_separator(char)).filter(word => word.size > 0)
  var parts = List<List<Char>>()
  for at, word in whole {
    // The parts so far are those of the words so far, and hold all their characters.
    invariant parts == whole[..at].flat_map(each => broken(each, room))
    invariant joined(parts) == whole[..at].flat_map(each => each)

    parts.append(broken(word, room))
  }

  proof words_hold_the_rest(text)
  prove joined(parts) == text.filter(char => not is_separator(char))
  prove parts.any(each => can_be_seen(each)) == can_be_seen(joined(parts))
  parts
}
