import ./visible { is_visible }

expect columns("e\u{301}".char_list()) == 2
expect columns("CONCEIÇÃO".char_list()) == 9

// This is the part of the width rule that rests on Unicode's tables.
test "no character is wider than it's counted, and every cased letter and digit can be seen" {
  var unseen = List<Char>()
  for code in 0..0x11_0000 {
    char = Char.of(u32(code)) else continue
    expect unicode.char_width(char) <= columns([char])
    is_alphabetic =
      unicode.category(char) is :uppercase_letter | :lowercase_letter | :decimal_number
    if is_alphabetic and not is_visible(char) { unseen.push(char) }
  }

  expect unseen == []
}
