// How prices and other numbers in a text are printed: that they stay whole, and when a mark for
// double width gives way to them. price.tests checks which characters are a price.
import ./driver { start }
import ./keystrokes { to_row }
import ./measure { Width }
import ./money { Amount }
import ./outline { Cell, Outline, Row }
import ./printing { parts, printed_lines }
import ./receipt { print_row }
import ./sale { Sale, Sample }
import ./sketch { Seed, nested, samples, sketched }
import ./starter
import ./words { has_price_wider_than }

fn plain_row(text: Str) -> Outline { nested([(u8(0), Seed.row(:left, Cell { text }, []))]) }

fn marked_row(text: Str) -> Outline { nested([(u8(0), Seed.double(:left, Cell { text }, []))]) }

// First, where a word with a price or a number in it is broken.

test "a price that's typed in a long word isn't split" {
  expect parts("SURCHARGE......$12.50").any(part => part.contains("$12.50"))
  expect parts("返品手数料は一回$12.50です").any(part => part.contains("$12.50"))
}

test "a number that fits on a line is whole too, even straight after a price" {
  expect parts("Membership:1'299'000") == ["Membership:", "1'299'000"]
  expect parts("5.00,10.00,15.00,250") == ["5.00,10.00,15.00,", "250"]
  expect parts("$1,000,000.00-250000") == ["$1,000,000.00-", "250000"]
}

test "a price that just fits is whole, whatever clings to it" {
  price = "$99,999,999,999.99"
  expect parts("{price}.") == [price, "."] and parts("{price}\u{301}") == [price, "\u{301}"]
  expect parts("7{price}") == ["7", price]
}

test "a price that's wider than the line is broken at the line's end" {
  expect parts("Fee:$999,999,999,999.99") == ["Fee:", "$999,999,999,999.9", "9"]
  expect parts("x99999999999999999￥") == ["x", "99999999999999999", "￥"]
}

test "a price with a space in it is parted there" {
  expect parts("$ 12.50 1\u{a0}250,00 2\u{202f}500") == ["$", "12.50", "1", "250,00", "2", "500"]
}

type Padding = Int where 0 <= it <= 100

test "an amount is whole in one part, wherever it's typed in a word" (
  amount: Amount,
  lengths: (Padding, Padding),
  width: Width,
) {
  price = Text.from_chars(money.written(amount))
  before = each("x", ".", "-", "店")
  after = each("x", ".", ",", "店")

  // A shift of each size brings the paper's edge to each place in the amount.
  for shift in 0..width {
    word = before.repeat(lengths.0 + shift) + price + after.repeat(lengths.1)
    expect words.split(word.char_list(), width).any(part => Text.from_chars(part).contains(price))
  }
}

test "a list of prices is broken between them" {
  tips = "Tips: 5.00,10.00,15.00,20.00,25.00"
  expect printed_lines(plain_row(tips), samples[0], 24)
    == ["Tips:", "5.00,10.00,15.00,20.00,", "25.00"]
  expect printed_lines(marked_row(tips), samples[0], 24)
    == ["2x Tips:", "2x 5.00,10.00,", "2x 15.00,20.00,", "2x 25.00"]
}

test "a price goes to the next line with its signs" {
  (label, price) = each(
    ("Refund:", "-€12.50"),
    ("Change:", "12.50$"),
    ("Rabatt:", "1'299.50"),
    ("Refund:", "12.50-"),
    ("Refunded:", "\u{2212}$12.50"),
  )
  expect printed_lines(marked_row(label + price), samples[0], 24) == ["2x {label}", "2x {price}"]
}

test "a dash between two prices stays with the first" {
  expect printed_lines(marked_row("Gift cards $10.00-$500.00"), samples[0], 24)
    == ["2x Gift cards", "2x $10.00-", "2x $500.00"]
}

test "a currency sign between two numbers stays with its own" {
  expect printed_lines(marked_row("5€10€15€20€25€"), samples[0], 24) == ["2x 5€10€15€20€", "2x 25€"]
  expect printed_lines(marked_row("$5$10$15$20$25"), samples[0], 24) == ["2x $5$10$15$20", "2x $25"]
}

test "a point stays with the digits that follow it" {
  expect printed_lines(marked_row("Tel.01.42.68.53.00"), samples[0], 24)
    == ["2x Tel", "2x .01.42.68.53", "2x .00"]
}

// Next, when a mark gives way.

test "a price is measured without what's around it" {
  for text in ["$10,000.00", "Fee:-$1,000.00.", "$1,000,000", "€123456.50", "1234567,50 €"] {
    expect has_price_wider_than(text.char_list(), 9)
    expect not has_price_wider_than(text.char_list(), 10)
  }

  for text in ["", "$1,000.00.", "$1.00/$2.00/$3.00", "No.1234567890", "09.01.2027", "$$$$$$$$$$"] {
    expect not has_price_wider_than(text.char_list(), 9)
  }
}

test "a typed price is whole on a marked row, which gives way only if it has to" (
  amount: Amount,
  width: Width,
) {
  price = Text.from_chars(money.written(amount))
  text = each("", "Fee ", "x", "SURCHARGE......", "店店店") + price + each("", ".", "です")
  sample = Sample { ..samples[0], sale: Sale { ..samples[0].sale, address: text } }
  cell = each(
    Cell { text },
    Cell { text, field: :total },
    Cell { text, field: :time },
    Cell.of(:address),
  )
  lines = print_row(Row { align: :left, cells: [cell], is_double: true }, sample, width)
  expect lines.any(each => Text.from_chars(each.chars()).contains(price))
  expect lines.all(each => each.is_double == (2 * price.size <= width))
}

test "a mark gives way to a price in any currency" {
  price = each("1,249,992.00$", "¥1,249,992,000", "1.249.992,00€", "$1,249,992.00")
  expect printed_lines(marked_row(price), samples[0], 24) == [price]
}

test "a mark doesn't give way to a long number, or to a price that isn't printed" {
  expect printed_lines(sketched(["2x 1234567890"]), samples[0], 18) == ["2x 123456789", "2x 0"]

  unprinted = Cell { text: "$1,000,000.00", field: each(:tip, :cardholder) }
  row = Row { align: :left, cells: [unprinted, Cell.of(:time)], is_double: true }
  expect print_row(row, samples[0], 18).map(each => each.is_double) == [true]
}

test "a mark doesn't give way to a dotted number" {
  expect printed_lines(marked_row("2027.01.09"), samples[0], 18) == ["2x 2027.01.0", "2x 9"]

  networked = Sample { ..samples[0], sale: Sale { ..samples[0].sale, terminal: "192.168.100.12" } }
  expect printed_lines(sketched(["2x terminal"]), networked, 24)
    == ["2x Term", "2x 192.168.100.", "2x           12"]
}

test "a marked address with a phone number takes the same paper, with dots or with dashes" {
  var driver = start()
  address = each("Tel. 01-42-68-53-00", "Tel. 01.42.68.53.00")
  driver.state.change_sale(0, Sale { ..starter.sales[0], address })
  screen = driver.press("www" + to_row(:address) + "d")
  expect screen.contains("24 wide, 15 lines") and screen.contains("24 wide: 153.9 m")
}

// The rest write texts from prices that they've drawn, so they know where each price is without
// asking the program. Then they look for the prices in the printed lines.

table Notation | thousands: Str | point: Str {
  plain        | ""             | "."
  plain_comma  | ""             | ","
  english      | ","            | "."
  german       | "."            | ","
  swiss        | "'"            | "."
  typeset      | "’"            | "."
}

// In a pattern, N stands for the number, C for the currency sign and M for the minus.
table Signs     | pattern: Str {
  bare          | "N"
  minus_before  | "MN"
  minus_after   | "NM"
  before        | "CN"
  both_before   | "MCN"
  minus_inside  | "CMN"
  minus_last    | "CNM"
  after         | "NC"
  minus_first   | "MNC"
  both_after    | "NCM"
  currency_last | "NMC"
}

table Currency | sign: Str {
  dollar       | "$"
  euro         | "€"
  pound        | "£"
  yen          | "¥"
  rupee        | "₹"
  wide_yen     | "￥"
}

data Style { notation: Notation, signs: Signs, currency: Currency, is_hyphen: Bool, is_whole: Bool }

fn Style.write(self, cents: u32) -> Text {
  var number = Int(cents / 100).with_commas().replace(",", @notation.thousands)
  if not (@is_whole and @signs.pattern.contains("C")) {
    number += "{@notation.point}{Int(cents % 100).zero_pad(2)}"
  }

  @signs.pattern
    .replace("N", number)
    .replace("C", @currency.sign)
    .replace("M", if @is_hyphen { "-" } else { "\u{2212}" })
}

// Where a text is typed.
type Use = fixed_text | label | value

// The prices are given in order.
fn expect_whole(prices: [Text], text: Str, use: Use, is_double: Bool, width: Width) {
  cell = match use {
    :fixed_text => Cell { text }
    :label => Cell { text, field: :time }
    :value => Cell.of(:address)
  }

  sample = Sample { ..samples[0], sale: Sale { ..samples[0].sale, address: text } }
  lines = print_row(Row { align: :left, cells: [cell], is_double }, sample, width)
  has_room = prices.all(price => 2 * measure.columns(price.char_list()) <= width)
  expect lines.all(line => line.is_double == (is_double and has_room))

  var unread = lines.map(line => Text.from_chars(line.chars())).join("\n")
  for price in prices {
    expect unread.contains(price)
    unread = "{unread.cut_text(price).1 else ""}"
  }
}

test "prices of any styles are whole among other text, and a mark gives way just to them" (
  drawn: List<(Style, u32)>,
  use: Use,
  is_double: Bool,
  width: Width,
) {
  prices = drawn.first_items(6).map(((style, cents)) => style.write(cents))
  between = each(" ", "/", "x", "......", "店", "e\u{301}", ":1234567890123456789012:")
  text = between + prices.join(between) + each("", ".", "です")

  // A shift of each size brings the paper's edge to each place in a price.
  for shift in 0..width {
    expect_whole(prices, "x".repeat(shift) + text, use, is_double, width)
  }
}

test "so are prices of one style that have only a comma, a dash or their signs between them" (
  style: Style,
  amounts: List<u32>,
  is_double: Bool,
  width: Width,
) {
  (pattern, between) = (style.signs.pattern, each(",", "-", "–", ""))
  is_readable = match between {
    "," => pattern != "N" or style.notation.point == "."
    "" => pattern.contains("C") and not pattern.contains("M")
    else => not pattern.contains("M")
  }

  if not is_readable { return }
  written = amounts.first_items(8).map(cents => style.write(cents))

  // A dash stays with the price before it.
  prices = List.filled_by(written.size, at => {
    written[at] + if between != "," and at + 1 < written.size { between } else { "" }
  })

  for shift in 0..width {
    expect_whole(prices, "x".repeat(shift) + written.join(between), :fixed_text, is_double, width)
  }
}

test "a mark never gives way to a number with no currency and no single point or comma" (
  groups: (u8, u8, u8, List<u8>),
  use: Use,
  width: Width,
) {
  all = [groups.0, groups.1, groups.2] + groups.3
  number = all.map(group => Int(group).zero_pad(2)).join(each(".", ",", "'", "-", ""))
  expect_whole([], each("", "Tel.") + number + each("", "."), use, true, width)
}
