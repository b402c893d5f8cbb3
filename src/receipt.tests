import unicode
import ./printing { printed_lines }
import ./sale { Sale }
import ./sketch { Seed, nested, sample_named, samples, sketched }
import ./starter

test "the starter's receipt for a tipped sale" {
  expect printed_lines(starter.first_outline, sample_named("Tipped credit, merchant copy"), 24) == [
    "   THE OLD LIGHTHOUSE",
    "   OYSTER BAR & GRILL",
    "   1180 North Harbor",
    "Boulevard, Port Townsend",
    "------------------------",
    "2027-01-09         21:47",
    "Term               T0412",
    "No.               004217",
    "      CREDIT SALE",
    "AMERICAN EXPRESS",
    "****0005",
    "Auth              A81C07",
    "------------------------",
    "Subtotal         $186.40",
    "Tip               $37.28",
    "TOTAL            $223.68",
    "",
    "   X_________________",
    "   MARIA DA CONCEIÇÃO",
    "      ALBUQUERQUE",
    "     Merchant copy",
  ]
}

test "a row is printed only if every block around it is" {
  blocks = sketched(["?refund", "  a", "  ?merchant_copy", "    b", "  c", "?credit", "  d", "e"])
  expect printed_lines(blocks, sample_named("Refund, merchant copy"), 32) == ["a", "b", "c", "e"]
  expect printed_lines(blocks, sample_named("Refund, customer copy"), 32) == ["a", "c", "e"]
  expect printed_lines(blocks, sample_named("Small credit, merchant copy"), 32) == ["d", "e"]
}

test "a field with no value takes no room, and nor does its label" {
  expect printed_lines(sketched(["tip", "tip total"]), samples[0], 18) == ["TOTAL        $4.75"]

  unapproved = Sample { ..samples[0], sale: Sale { ..samples[0].sale, approval_code: " " } }
  expect printed_lines(sketched(["approval_code"]), unapproved, 18).is_empty()
}

test "the widest amount fits whole on the narrowest paper" {
  largest = Sample { ..samples[0], sale: Sale { ..samples[0].sale, total: -9_999_999_999.99 } }
  expect printed_lines(sketched(["total"]), largest, 18) == ["TOTAL", "-$9,999,999,999.99"]
}

test "no line is too wide" (seeds: List<(u8, Seed)>, sample: Sample, width: Width) {
  for printed in print(nested(seeds), sample, width).printed.flatten() {
    text = Text.from_chars(printed.chars())
    stretch = if printed.is_double { 2 } else { 1 }
    expect stretch * text.char_count() <= width and stretch * unicode.display_width(text) <= width
  }
}

test "a marked row has half the room, rounded down" {
  expect printed_lines(sketched(["2x total", "time"]), samples[0], each(32, 33))
    == ["2x TOTAL      $4.75", "08:15"]
  expect printed_lines(sketched(["2x approval_code"]), samples[0], 18)
    == ["2x Auth", "2x    A81C07"]
  expect printed_lines(sketched(["2x ご来店ありがとう"]), samples[0], 19)
    == ["2x ご来店あ", "2x りがとう"]
}

type WideEnoughToHalve = Int where 36 <= it <= 80

test "a marked row is filled and aligned as on paper half as wide" (
  row: Row,
  sale: u8,
  width: WideEnoughToHalve,
) {
  sample = samples[sale % samples.size]
  (plain, marked) = (Row { ..row, is_double: false }, Row { ..row, is_double: true })
  has_wide_price = row.cells.any(cell => {
    words.has_price_wider_than(cell.text.char_list(), width / 2)
      and not cell_words(cell, 0, sample, width).is_empty()
  })

  expect print_row(marked, sample, width)
    == if has_wide_price {
      print_row(plain, sample, width)
    } else {
      print_row(plain, sample, width / 2).map(each => Line { ..each, is_double: true })
    }
}

test "a marked row prints at normal width just where an amount wouldn't fit" {
  large = sample_named("Large sale, customer copy")
  expect printed_lines(sketched(["2x total"]), large, 26) == ["2x TOTAL", "2x $1,249,992.00"]
  expect printed_lines(sketched(["2x total", "2x time"]), large, 25)
    == ["TOTAL       $1,249,992.00", "2x 11:30"]
  expect printed_lines(sketched(["2x total"]), samples[0], 25) == ["2x TOTAL  $4.75"]

  largest = Sample { ..samples[0], sale: Sale { ..samples[0].sale, total: -9_999_999_999.99 } }
  expect printed_lines(sketched(["2x total"]), largest, 18) == ["TOTAL", "-$9,999,999,999.99"]
  expect printed_lines(sketched(["2x total"]), largest, 35)
    == ["TOTAL            -$9,999,999,999.99"]
  expect printed_lines(sketched(["2x total"]), largest, 36) == ["2x TOTAL", "2x -$9,999,999,999.99"]
}

// This works from the printed text alone.
test "a row prints all of its text, with each amount whole" (
  row: Row,
  sample: Sample,
  width: Width,
) {
  lines = print_row(row, sample, width).map(each => Text.from_chars(each.chars()))
  var expected = ""
  for cell in row.cells {
    value = if cell.field is some(field) { field.value_in(sample) } else { :absent }
    if cell.field is none { expected += ink(cell.text) }
    if value is :text(text) and visible.can_be_seen(text.char_list()) {
      expected += ink(cell.text) + ink(text)
    }

    if value is :amount(amount) {
      written = Text.from_chars(money.written(amount))
      expect lines.any(each => each.words().has(written))
      expected += ink(cell.text) + written
    }
  }

  expect ink(lines.join("")) == expected
}

fn ink(text: Str) -> Text {
  Text.from_chars(text.char_list().filter(char => not visible.is_separator(char)))
}
