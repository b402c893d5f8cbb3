// Decides how firmly each character of a word is held to the one before it. A word that's too wide
// for its line is broken at the weakest of these bonds.
import unicode
import ./measure { char_columns }
import ./price { is_currency, is_digit, numbers_in, prices_in }

pub table Bond | strength: Int {
  free         | 0
  // They read better together, but are parted if there's no free place within the line's reach.
  clinging     | 1
  // They're in one price, which is parted only if it's wider than the line by itself.
  in_price     | 2
}

// Returns the bond at each place in the word, from before its first character to after its last.
pub fn bonds_in(word: [Char]) -> List<Bond> {
  claim result.size == word.size + 1
  claim every at, bond in result {
    (bond is :in_price) == any each in prices_in(word) { each.start < at < each.end }
  }

  // Neighbors that cling are held together, except after a price or its comma.
  claim every at in 1..word.size {
    if clings(word[at - 1], word[at]) and result[at] is :free {
      any each in prices_in(word) { each.end <= at <= each.end + 1 }
    }
  }

  // The prices come second, since they overrule what clings. Inside a price the bond is firmer.
  // After one it's weaker, or a list such as 5.00,10.00,250 would cling from end to end.
  var bonds = bonds_without_prices(word)
  for each in prices_in(word) {
    for at in each.start + 1..each.end { bonds[at] = :in_price }

    // What comes next in a list or a range may start a line.
    next = each.end + Int(word.get(each.end) == ',')
    if is_digit(word.get(next)) or is_currency(word.get(next)) { bonds[next] = :free }
  }

  bonds
}

// Both loops only make characters cling, so their order doesn't matter.
fn bonds_without_prices(word: [Char]) -> List<Bond> {
  var bonds = List.filled(word.size + 1, Bond.free)
  for at in 1..word.size {
    if clings(word[at - 1], word[at]) { bonds[at] = :clinging }
  }

  // It takes more than two neighbors to tell that the apostrophe of 1'299 is in a number.
  for number in numbers_in(word) {
    for at in number.start + 1..number.end { bonds[at] = :clinging }
  }

  bonds
}

// Whether these neighbors are best kept on one line. This doesn't say what a price is, which only
// price.stet does. It's for the text around the prices.
fn clings(before: Char, after: Char) -> Bool {
  touches_number(before, after) or is_in_blank_amount(before, after) or is_accent(after)
}

// A digit holds on to the digits and signs beside it, as in a date, in a phone number, or where 42
// meets the price in No.42$12.50.
fn touches_number(before: Char, after: Char) -> Bool {
  match (before, after) {
    ('0'..='9' | '-' | '.' | ',', '0'..='9') | ('0'..='9', '.' | ',') => true
    ('0'..='9', _) => is_currency(after)
    (_, '0'..='9') => is_currency(before)
    else => false
  }
}

// An amount with no digits, such as -$____ or $.--, isn't a price, but its dollar sign still keeps
// its minus or its point. No other currency's does.
fn is_in_blank_amount(before: Char, after: Char) -> Bool {
  (before, after) is ('-', '$') | ('$', '-' | '.')
}

// Whether it's drawn as part of the letter before it, as an accent or a vowel sign is.
fn is_accent(char: Char) -> Bool {
  char > '~' and char_columns(char) == 1 and unicode.grapheme_count("e{char}") == 1
}
