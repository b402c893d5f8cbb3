import unicode
import ./printing { parts }

expect parts("  Thank you,   come again ") == ["Thank", "you,", "come", "again"]
expect parts(" \t\n").is_empty()
expect parts("cut\x1bi\x1dV\u{9b}here") == ["cut", "i", "V", "here"]
expect parts("123456789012345678") == ["123456789012345678"]
expect parts("example.com/receipts/42") == ["example.com/receip", "ts/42"]
expect parts("aご来店ありがとうございました") == ["aご来店ありがとう", "ございました"]

test "a word fits, counted in characters or in cells" (text: Text) {
  for word in parts(text.repeat(5)) {
    expect word.char_count() <= 18 and unicode.display_width(word) <= 18
  }
}

test "what can't be seen by itself stays in its word" {
  for word in ["e\u{301}", "می\u{200c}خواهم", "👩\u{200d}🍳"] {
    expect parts(word) == [word] and can_be_seen(word.char_list())
  }
}

test "signs that aren't in a price still cling to a digit, or to a dollar sign" {
  edge = "x".repeat(17)
  clinging = each("-$____", "$-____", "$.--", "7$12.50", "7€12.50", "-7", ",7", "7.")
  expect parts(edge + clinging) == [edge, clinging]
  expect parts("{edge}-€____") == ["{edge}-", "€____"]
}

test "a long word isn't broken between a letter and its accent" {
  expect parts("abcdefghijklmnopqe\u{301}x") == ["abcdefghijklmnopq", "e\u{301}x"]
}

// Wide emoji that are made of several characters may still be parted.
test "every accent that Unicode joins to a letter stays on that letter's line" {
  edge = "a".repeat(17)
  var parted = List<Char>()
  for code in 0..0x11_0000 {
    accent = Char.of(u32(code)) else continue
    if columns([accent]) > 1 or unicode.grapheme_count("e{accent}") > 1 { continue }
    if parts("{edge}e{accent}") != [edge, "e{accent}"] { parted.push(accent) }
  }

  expect parted.size == 0
}
