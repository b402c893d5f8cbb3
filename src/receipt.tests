import unicode
import ./sale { Sale }
import ./sketch { Seed, nested, sample_named, samples, sketched }
import ./starter

fn text_lines(outline: Outline, sample: Sample, width: Width) -> List<Text> {
  print(outline, sample, width).printed.flatten().map(each => Text.from_chars(each.chars()))
}

test "the starter's receipt for a tipped sale" {
  expect text_lines(starter.first_outline, sample_named("Tipped credit, merchant copy"), 24) == [
    "   THE OLD LIGHTHOUSE",
    "   OYSTER BAR & GRILL",
    "   1180 North Harbor",
    "Boulevard, Port Townsend",
    "------------------------",
    "2027-01-09         21:47",
    "Term               T0412",
    "No.               004217",
    "      CREDIT SALE",
    "AMERICAN EXPRESS",
    "****0005",
    "Auth              A81C07",
    "------------------------",
    "Subtotal         $186.40",
    "Tip               $37.28",
    "TOTAL            $223.68",
    "",
    "   X_________________",
    "   MARIA DA CONCEIÇÃO",
    "      ALBUQUERQUE",
    "     Merchant copy",
  ]
}

test "a row is printed only if every block around it is" {
  blocks = sketched(["?refund", "  a", "  ?merchant_copy", "    b", "  c", "?credit", "  d", "e"])
  expect text_lines(blocks, sample_named("Refund, merchant copy"), 32) == ["a", "b", "c", "e"]
  expect text_lines(blocks, sample_named("Refund, customer copy"), 32) == ["a", "c", "e"]
  expect text_lines(blocks, sample_named("Small credit, merchant copy"), 32) == ["d", "e"]
}

test "a field with no value takes no room, and nor does its label" {
  expect text_lines(sketched(["tip", "tip total"]), samples[0], 18) == ["TOTAL        $4.75"]

  unapproved = Sample { ..samples[0], sale: Sale { ..samples[0].sale, approval_code: " " } }
  expect text_lines(sketched(["approval_code"]), unapproved, 18).is_empty()
}

test "the widest amount fits whole on the narrowest paper" {
  largest = Sample { ..samples[0], sale: Sale { ..samples[0].sale, total: -9_999_999_999.99 } }
  expect text_lines(sketched(["total"]), largest, 18) == ["TOTAL", "-$9,999,999,999.99"]
}

test "no line is too wide" (seeds: List<(u8, Seed)>, sample: Sample, width: Width) {
  for printed in print(nested(seeds), sample, width).printed.flatten() {
    text = Text.from_chars(printed.chars())
    stretch = if printed.is_double { 2 } else { 1 }
    expect stretch * text.char_count() <= width and stretch * unicode.display_width(text) <= width
  }
}

// Returns the text of each line, with 2x before one that's at double width.
fn marked_lines(lines: [Str], sample: Sample, width: Width) -> List<Text> {
  print(sketched(lines), sample, width).printed.flatten().map(each => {
    (if each.is_double { "2x " } else { "" }) + Text.from_chars(each.chars())
  })
}

test "a marked row has half the room, rounded down" {
  expect marked_lines(["2x total", "time"], samples[0], each(32, 33))
    == ["2x TOTAL      $4.75", "08:15"]
  expect marked_lines(["2x approval_code"], samples[0], 18) == ["2x Auth", "2x    A81C07"]
  expect marked_lines(["2x ご来店ありがとう"], samples[0], 19) == ["2x ご来店あ", "2x りがとう"]
}

type WideEnoughToHalve = Int where 36 <= it <= 80

test "a marked row is filled and aligned as on paper half as wide" (
  row: Row,
  sale: u8,
  width: WideEnoughToHalve,
) {
  sample = samples[sale % samples.size]
  (plain, marked) = (Row { ..row, is_double: false }, Row { ..row, is_double: true })
  has_wide_price = row.cells.any(cell => {
    words.has_price_wider_than(cell.text.char_list(), width / 2)
      and not cell_words(cell, 0, sample, width).is_empty()
  })

  expect print_row(marked, sample, width)
    == if has_wide_price {
      print_row(plain, sample, width)
    } else {
      print_row(plain, sample, width / 2).map(each => Line { ..each, is_double: true })
    }
}

test "a marked row prints at normal width just where an amount wouldn't fit" {
  large = sample_named("Large sale, customer copy")
  expect marked_lines(["2x total"], large, 26) == ["2x TOTAL", "2x $1,249,992.00"]
  expect marked_lines(["2x total", "2x time"], large, 25)
    == ["TOTAL       $1,249,992.00", "2x 11:30"]
  expect marked_lines(["2x total"], samples[0], 25) == ["2x TOTAL  $4.75"]

  largest = Sample { ..samples[0], sale: Sale { ..samples[0].sale, total: -9_999_999_999.99 } }
  expect marked_lines(["2x total"], largest, 18) == ["TOTAL", "-$9,999,999,999.99"]
  expect marked_lines(["2x total"], largest, 35) == ["TOTAL            -$9,999,999,999.99"]
  expect marked_lines(["2x total"], largest, 36) == ["2x TOTAL", "2x -$9,999,999,999.99"]
}

test "a typed price is whole on a marked row, which gives way only if it has to" (
  amount: Amount,
  width: Width,
) {
  price = Text.from_chars(money.written(amount))
  text = each("", "Fee ", "x", "SURCHARGE......", "店店店") + price + each("", ".", "です")
  sample = Sample { ..samples[0], sale: Sale { ..samples[0].sale, address: text } }
  cell = each(
    Cell { text },
    Cell { text, field: :total },
    Cell { text, field: :time },
    Cell.of(:address),
  )
  lines = print_row(Row { align: :left, cells: [cell], is_double: true }, sample, width)
  expect lines.any(each => Text.from_chars(each.chars()).contains(price))
  expect lines.all(each => each.is_double == (2 * price.size <= width))
}

test "a mark doesn't give way to a long number, or to a price that isn't printed" {
  expect marked_lines(["2x 1234567890"], samples[0], 18) == ["2x 123456789", "2x 0"]

  unprinted = Cell { text: "$1,000,000.00", field: each(:tip, :cardholder) }
  row = Row { align: :left, cells: [unprinted, Cell.of(:time)], is_double: true }
  expect print_row(row, samples[0], 18).map(each => each.is_double) == [true]
}

// The lines of a row that has just this text, as `marked_lines` gives them.
fn typed_lines(text: Str, is_double: Bool, width: Width = 24) -> List<Text> {
  print_row(Row { align: :left, cells: [Cell { text }], is_double }, samples[0], width)
    .map(each => {
      (if each.is_double { "2x " } else { "" }) + Text.from_chars(each.chars())
    })
}

test "a list of prices is broken between them" {
  tips = "Tips: 5.00,10.00,15.00,20.00,25.00"
  expect typed_lines(tips, false) == ["Tips:", "5.00,10.00,15.00,20.00,", "25.00"]
  expect typed_lines(tips, true) == ["2x Tips:", "2x 5.00,10.00,", "2x 15.00,20.00,", "2x 25.00"]
}

test "a price goes to the next line with its signs" {
  (label, price) = each(
    ("Refund:", "-€12.50"),
    ("Change:", "12.50$"),
    ("Rabatt:", "1'299.50"),
    ("Refund:", "12.50-"),
    ("Refunded:", "\u{2212}$12.50"),
  )
  expect typed_lines(label + price, true) == ["2x {label}", "2x {price}"]
}

test "a dash between two prices stays with the first" {
  expect typed_lines("Gift cards $10.00-$500.00", true)
    == ["2x Gift cards", "2x $10.00-", "2x $500.00"]
}

test "a currency sign between two numbers stays with its own" {
  expect typed_lines("5€10€15€20€25€", true) == ["2x 5€10€15€20€", "2x 25€"]
  expect typed_lines("$5$10$15$20$25", true) == ["2x $5$10$15$20", "2x $25"]
}

test "a point stays with the digits that follow it" {
  expect typed_lines("Tel.01.42.68.53.00", true) == ["2x Tel", "2x .01.42.68.53", "2x .00"]
}

test "a mark gives way to a price in any currency" {
  price = each("1,249,992.00$", "¥1,249,992,000", "1.249.992,00€", "$1,249,992.00")
  expect typed_lines(price, true) == [price]
}

test "a mark doesn't give way to a dotted number" {
  expect typed_lines("2027.01.09", true, 18) == ["2x 2027.01.0", "2x 9"]

  networked = Sample { ..samples[0], sale: Sale { ..samples[0].sale, terminal: "192.168.100.12" } }
  expect marked_lines(["2x terminal"], networked, 24)
    == ["2x Term", "2x 192.168.100.", "2x           12"]
}

// This works from the printed text alone.
test "a row prints all of its text, with each amount whole" (
  row: Row,
  sample: Sample,
  width: Width,
) {
  lines = print_row(row, sample, width).map(each => Text.from_chars(each.chars()))
  var expected = ""
  for cell in row.cells {
    value = if cell.field is some(field) { field.value_in(sample) } else { :absent }
    if cell.field is none { expected += ink(cell.text) }
    if value is :text(text) and visible.can_be_seen(text.char_list()) {
      expected += ink(cell.text) + ink(text)
    }

    if value is :amount(amount) {
      written = Text.from_chars(money.written(amount))
      expect lines.any(each => each.words().has(written))
      expected += ink(cell.text) + written
    }
  }

  expect ink(lines.join("")) == expected
}

fn ink(text: Str) -> Text {
  Text.from_chars(text.char_list().filter(char => not visible.is_separator(char)))
}
