// These tests write texts from prices that they've drawn, so they know where each price is without
// asking the program. Then they look for the prices in the printed lines.
import ./measure { Width }
import ./outline { Cell, Row }
import ./receipt
import ./sale { Sale, Sample }
import ./sketch { samples }

table Notation | thousands: Str | point: Str {
  plain        | ""             | "."
  plain_comma  | ""             | ","
  english      | ","            | "."
  german       | "."            | ","
  swiss        | "'"            | "."
  typeset      | "’"            | "."
}

// In a pattern, N stands for the number, C for the currency sign and M for the minus.
table Signs     | pattern: Str {
  bare          | "N"
  minus_before  | "MN"
  minus_after   | "NM"
  before        | "CN"
  both_before   | "MCN"
  minus_inside  | "CMN"
  minus_last    | "CNM"
  after         | "NC"
  minus_first   | "MNC"
  both_after    | "NCM"
  currency_last | "NMC"
}

table Currency | sign: Str {
  dollar       | "$"
  euro         | "€"
  pound        | "£"
  yen          | "¥"
  rupee        | "₹"
  wide_yen     | "￥"
}

data Style { notation: Notation, signs: Signs, currency: Currency, is_hyphen: Bool, is_whole: Bool }

fn Style.write(self, cents: u32) -> Text {
  var number = Int(cents / 100).with_commas().replace(",", @notation.thousands)
  if not (@is_whole and @signs.pattern.contains("C")) {
    number += "{@notation.point}{Int(cents % 100).zero_pad(2)}"
  }

  @signs.pattern
    .replace("N", number)
    .replace("C", @currency.sign)
    .replace("M", if @is_hyphen { "-" } else { "\u{2212}" })
}

// Where a text is typed.
type Use = fixed_text | label | value

// The prices are given in order.
fn expect_whole(prices: [Text], text: Str, use: Use, is_double: Bool, width: Width) {
  cell = match use {
    :fixed_text => Cell { text }
    :label => Cell { text, field: :time }
    :value => Cell.of(:address)
  }

  sample = Sample { ..samples[0], sale: Sale { ..samples[0].sale, address: text } }
  lines = receipt.print_row(Row { align: :left, cells: [cell], is_double }, sample, width)
  has_room = prices.all(price => 2 * measure.columns(price.char_list()) <= width)
  expect lines.all(line => line.is_double == (is_double and has_room))

  var unread = lines.map(line => Text.from_chars(line.chars())).join("\n")
  for price in prices {
    expect unread.contains(price)
    unread = "{unread.cut_text(price).1 else ""}"
  }
}

test "prices of any styles are whole among other text, and a mark gives way just to them" (
  drawn: List<(Style, u32)>,
  use: Use,
  is_double: Bool,
  width: Width,
) {
  prices = drawn.first_items(6).map(((style, cents)) => style.write(cents))
  between = each(" ", "/", "x", "......", "店", "e\u{301}", ":1234567890123456789012:")
  text = between + prices.join(between) + each("", ".", "です")

  // A shift of each size brings the paper's edge to each place in a price.
  for shift in 0..width {
    expect_whole(prices, "x".repeat(shift) + text, use, is_double, width)
  }
}

test "so are prices of one style that have only a comma, a dash or their signs between them" (
  style: Style,
  amounts: List<u32>,
  is_double: Bool,
  width: Width,
) {
  (pattern, between) = (style.signs.pattern, each(",", "-", "–", ""))
  is_readable = match between {
    "," => pattern != "N" or style.notation.point == "."
    "" => pattern.contains("C") and not pattern.contains("M")
    else => not pattern.contains("M")
  }

  if not is_readable { return }
  written = amounts.first_items(8).map(cents => style.write(cents))

  // A dash stays with the price before it.
  prices = List.filled_by(written.size, at => {
    written[at] + if between != "," and at + 1 < written.size { between } else { "" }
  })

  for shift in 0..width {
    expect_whole(prices, "x".repeat(shift) + written.join(between), :fixed_text, is_double, width)
  }
}

test "a mark never gives way to a number with no currency and no single point or comma" (
  groups: (u8, u8, u8, List<u8>),
  use: Use,
  width: Width,
) {
  all = [groups.0, groups.1, groups.2] + groups.3
  number = all.map(group => Int(group).zero_pad(2)).join(each(".", ",", "'", "-", ""))
  expect_whole([], each("", "Tel.") + number + each("", "."), use, true, width)
}
