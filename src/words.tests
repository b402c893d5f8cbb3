fn parts(text: Str) -> List<Text> {
  split(text.char_list(), 18).map(word => Text.from_chars(word))
}

expect parts("  Thank you,   come again ") == ["Thank", "you,", "come", "again"]
expect parts(" \t\n").is_empty()
expect parts("cut\x1bi\x1dV\u{9b}here") == ["cut", "i", "V", "here"]
expect parts("123456789012345678") == ["123456789012345678"]
expect parts("example.com/receipts/42") == ["example.com/receip", "ts/42"]
expect parts("aご来店ありがとうございました") == ["aご来店ありがとう", "ございました"]
expect columns("CONCEIÇÃO".char_list()) == 9

test "a word fits, counted in characters or in cells" (text: Text) {
  for word in parts(text.repeat(5)) {
    expect word.char_count() <= 18 and unicode.display_width(word) <= 18
  }
}
