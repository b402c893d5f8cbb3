import unicode
import ./measure { Width }
import ./money

fn parts(text: Str) -> List<Text> {
  split(text.char_list(), 18).map(word => Text.from_chars(word))
}

expect parts("  Thank you,   come again ") == ["Thank", "you,", "come", "again"]
expect parts(" \t\n").is_empty()
expect parts("cut\x1bi\x1dV\u{9b}here") == ["cut", "i", "V", "here"]
expect parts("123456789012345678") == ["123456789012345678"]
expect parts("example.com/receipts/42") == ["example.com/receip", "ts/42"]
expect parts("aご来店ありがとうございました") == ["aご来店ありがとう", "ございました"]
expect parts("$ 12.50 1\u{a0}250,00 2\u{202f}500") == ["$", "12.50", "1", "250,00", "2", "500"]

test "a word fits, counted in characters or in cells" (text: Text) {
  for word in parts(text.repeat(5)) {
    expect word.char_count() <= 18 and unicode.display_width(word) <= 18
  }
}

test "what can't be seen by itself stays in its word" {
  for word in ["e\u{301}", "می\u{200c}خواهم", "👩\u{200d}🍳"] {
    expect parts(word) == [word] and can_be_seen(word.char_list())
  }
}

test "a price that's typed in a long word isn't split" {
  expect parts("SURCHARGE......$12.50").any(part => part.contains("$12.50"))
  expect parts("返品手数料は一回$12.50です").any(part => part.contains("$12.50"))
}

test "a price is measured without what's around it" {
  for text in ["$10,000.00", "Fee:-$1,000.00.", "$1,000,000", "€123456.50", "1234567,50 €"] {
    expect has_price_wider_than(text.char_list(), 9)
    expect not has_price_wider_than(text.char_list(), 10)
  }

  for text in ["", "$1,000.00.", "$1.00/$2.00/$3.00", "No.1234567890", "09.01.2027", "$$$$$$$$$$"] {
    expect not has_price_wider_than(text.char_list(), 9)
  }
}

test "a number that fits on a line is whole too, even straight after a price" {
  expect parts("Membership:1'299'000") == ["Membership:", "1'299'000"]
  expect parts("5.00,10.00,15.00,250") == ["5.00,10.00,15.00,", "250"]
  expect parts("$1,000,000.00-250000") == ["$1,000,000.00-", "250000"]
}

test "a price that just fits is whole, whatever clings to it" {
  price = "$99,999,999,999.99"
  expect parts("{price}.") == [price, "."] and parts("{price}\u{301}") == [price, "\u{301}"]
  expect parts("7{price}") == ["7", price]
}

test "a price that's wider than the line is broken at the line's end" {
  expect parts("Fee:$999,999,999,999.99") == ["Fee:", "$999,999,999,999.9", "9"]
  expect parts("x99999999999999999￥") == ["x", "99999999999999999", "￥"]
}

type Padding = Int where 0 <= it <= 100

test "an amount is whole in one part, wherever it's typed in a word" (
  amount: money.Amount,
  lengths: (Padding, Padding),
  width: Width,
) {
  price = Text.from_chars(money.written(amount))
  before = each("x", ".", "-", "店")
  after = each("x", ".", ",", "店")

  // A shift of each size brings the paper's edge to each place in the amount.
  for shift in 0..width {
    word = before.repeat(lengths.0 + shift) + price + after.repeat(lengths.1)
    expect split(word.char_list(), width).any(part => Text.from_chars(part).contains(price))
  }
}

test "signs that aren't in a price still cling to a digit, or to a dollar sign" {
  edge = "x".repeat(17)
  clinging = each("-$____", "$-____", "$.--", "7$12.50", "7€12.50", "-7", ",7", "7.")
  expect parts(edge + clinging) == [edge, clinging]
  expect parts("{edge}-€____") == ["{edge}-", "€____"]
}

test "a long word isn't broken between a letter and its accent" {
  expect parts("abcdefghijklmnopqe\u{301}x") == ["abcdefghijklmnopq", "e\u{301}x"]
}

// Wide emoji that are made of several characters may still be parted.
test "every accent that Unicode joins to a letter stays on that letter's line" {
  edge = "a".repeat(17)
  var parted = List<Char>()
  for code in 0..0x11_0000 {
    accent = Char.of(u32(code)) else continue
    if columns([accent]) > 1 or unicode.grapheme_count("e{accent}") > 1 { continue }
    if parts("{edge}e{accent}") != [edge, "e{accent}"] { parted.push(accent) }
  }

  expect parted.size == 0
}
