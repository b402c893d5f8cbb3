// Finds the numbers and the prices in a text, by the rule in README.md.
import unicode

// The characters from `start` up to `end`.
pub data Extent { start: Size, end: Size }

// Whether they're all in a text of that size, in order, and none is empty or overlaps another.
pub spec fn are_apart(extents: [Extent], size: Int) -> Bool {
  (every extent in extents { extent.start < extent.end <= size })
    and every later in 0..extents.size {
      every earlier in 0..later { extents[earlier].end <= extents[later].start }
    }
}

pub fn is_currency(char: Char?) -> Bool {
  char is some(sign) and unicode.category(sign) is :currency_symbol
}

fn is_minus(char: Char?) -> Bool { char is some('-' | '\u{2212}') }

pub fn is_digit(char: Char?) -> Bool { char is some('0'..='9') }

fn is_dash(char: Char) -> Bool {
  is_minus(char) or unicode.category(char) is :dash_punctuation
}

pub fn numbers_in(text: [Char]) -> List<Extent> {
  claim are_apart(result, text.size)

  var numbers = List<Extent>(), at = 0
  while at < text.size {
    start = at
    at += 1
    if not starts_number(text, start) { continue }
    while at < text.size and continues_number(text[start..at], text[at], text.get(at + 1)) {
      at += 1
    }

    numbers.push(Extent { start, end: at })
  }

  numbers
}

// A point starts a number only after a currency sign, as in $.50. Elsewhere it may be the last of a
// row of dots, or a full stop.
fn starts_number(text: [Char], at: Size) -> Bool {
  if text[at] != '.' { return is_digit(text[at]) }
  is_digit(text.get(at + 1)) and is_currency(text.get(at - 1 - Int(is_minus(text.get(at - 1)))))
}

fn continues_number(number: [Char], char: Char, next: Char?) -> Bool {
  match char {
    '0'..='9' => true
    '.' | '\'' | '’' => is_digit(next)
    ',' => is_digit(next) and number.get(number.size - 3) != '.'
    else => false
  }
}

// Whether it ends in two digits after its only point or its only comma.
fn has_cents(number: [Char]) -> Bool {
  point = number.get(number.size - 3) else return false
  point is '.' | ',' and number.count(char => char == point) == 1
}

// Each price comes with its signs, and with the dash between it and the next price.
pub fn prices_in(text: [Char]) -> List<Extent> {
  claim are_apart(result, text.size)

  numbers = numbers_in(text)
  var prices = List<Extent>()
  for at, number in numbers {
    // A sign that the previous price has taken can't be this one's too. The rest are cut to those
    // that could be signs, so that a long text isn't copied backward for every number.
    taken = prices.last()?.end else 0
    before = signs_in(text[taken..number.start].last_items(most_signs).reversed())
    var gap = text[number.end..numbers.get(at + 1)?.start else text.size]
    if numbers.get(at + 1) is some(next) {
      next_has_currency = signs_in(text[next.end..]).has_currency
      gap = gap[..reach_into_gap(gap, before.has_currency, next_has_currency)]
    }

    after = signs_in(gap)
    if before.has_currency or after.has_currency or has_cents(text[number.start..number.end]) {
      start = number.start - before.size

      // A dash between two prices stays with the first, so that the second doesn't start a line
      // looking like a refund. The first gets it only now, when there's known to be a second.
      if start == taken + 1 and is_dash(text[taken]) and edit prices.last() is some(previous) {
        previous.end = start
      }

      prices.push(Extent { start, end: number.end + after.size })
    }
  }

  prices
}

// The most on one side of a number are a currency sign and a minus on each side of that.
const most_signs = 3

data Signs { size: Size, has_currency: Bool }

// The signs on one side of a number, given the characters there from the nearest outward. They're a
// minus, or a currency sign which may have a minus on either side.
fn signs_in(outward: [Char]) -> Signs {
  claim result.size <= outward.size

  minus = Int(is_minus(outward.get(0)))
  if not is_currency(outward.get(minus)) { return Signs { size: minus, has_currency: false } }
  Signs { size: minus + 1 + Int(is_minus(outward.get(minus + 1))), has_currency: true }
}

// How much of the gap between two numbers the first may take its signs from. A currency sign that
// could be either's goes to the second, as in $5$10 and 5-$10, unless it's more like the first's,
// as in 5€10€ and 5€-10.
fn reach_into_gap(gap: [Char], first_has_currency: Bool, second_has_currency: Bool) -> Size {
  claim result <= gap.size

  at = Int(is_minus(gap.get(0)))
  if not is_currency(gap.get(at)) { return gap.size }
  is_shared = gap[at + 1..].size <= 1 and gap[at + 1..].all(char => is_minus(char))
  suits_first = at == 0 and not first_has_currency and (second_has_currency or gap.size > 1)
  if is_shared and not suits_first { at } else { gap.size }
}
