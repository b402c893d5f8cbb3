// Decides how firmly each character of a word is held to the one before it. A word that's too wide
// for its line is broken at the weakest of these bonds.
import unicode
import ./measure { char_columns }
import ./price { is_currency, is_digit, numbers_in, prices_in }

// How firmly a character is held to the one before it.
pub table Bond | strength: Int {
  free         | 0
  clinging     | 1
  in_price     | 2
}

// Returns the bond at each place in the word, from before its first character to after its last.
pub fn bonds_in(word: [Char]) -> List<Bond> {
  claim result.size == word.size + 1
  claim every at, bond in result {
    (bond is :in_price) == any each in prices_in(word) { each.start < at < each.end }
  }

  // Neighbors that cling are held together, except after a price or its comma.
  claim every at in 1..word.size {
    if clings(word[at - 1], word[at]) and result[at] is :free {
      any each in prices_in(word) { each.end <= at <= each.end + 1 }
    }
  }

  var bonds = List.filled(word.size + 1, Bond.free)
  for at in 1..word.size {
    if clings(word[at - 1], word[at]) { bonds[at] = :clinging }
  }

  for number in numbers_in(word) {
    for at in number.start + 1..number.end { bonds[at] = :clinging }
  }

  prices = prices_in(word)
  for each in prices {
    // What comes next in a list or a range may start a line.
    next = each.end + Int(word.get(each.end) == ',')
    if is_digit(word.get(next)) or is_currency(word.get(next)) { bonds[next] = :free }
  }

  for each in prices {
    for at in each.start + 1..each.end { bonds[at] = :in_price }
  }

  bonds
}

// Whether these neighbors are best kept on one line, as a letter and its accent are, or a number
// and what touches it.
fn clings(before: Char, after: Char) -> Bool {
  match (before, after) {
    ('0'..='9' | '-' | '.' | ',', '0'..='9') => true
    ('0'..='9', '.' | ',') | ('-', '$') | ('$', '-' | '.') => true
    ('0'..='9', _) if is_currency(after) => true
    (_, '0'..='9') if is_currency(before) => true
    else => is_mark(after)
  }
}

// Whether it's an accent or another mark, which is drawn as part of the letter before it.
fn is_mark(char: Char) -> Bool {
  char > '~' and char_columns(char) == 1 and unicode.grapheme_count("e{char}") == 1
}
