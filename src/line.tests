// Lays out cells on paper of 20 characters. In a cell, = stands between a label and its value.
fn lines(align: Align, cells: [Str]) -> List<Text> {
  var all = List<Word>()
  for cell, source in cells {
    for part, text in source.split('=').list() {
      for at, chars in words.split(text.char_list(), 20) {
        starts: Start = if at > 0 { :nothing } else if part > 0 { :value } else { :cell }
        all.push(Word { chars, starts, cell, field: none, leans_right: part > 0 })
      }
    }
  }

  lay_out(all, align, 20).map(line => Text.from_chars(line.chars()))
}

test "a line is aligned" {
  expect lines(:left, ["Tip=$2.00", "OK"]) == ["Tip $2.00  OK"]
  expect lines(:center, ["Tip=$2.00", "OK"]) == ["   Tip $2.00  OK"]
  expect lines(:right, ["Tip=$2.00", "OK"]) == ["       Tip $2.00  OK"]
}

test "a spread row reaches both edges" {
  expect lines(:spread, ["Tip=$2.00"]) == ["Tip            $2.00"]
  expect lines(:spread, ["Tip=$2.00", "OK"]) == ["Tip $2.00         OK"]
  expect lines(:spread, ["a", "b", "c"]) == ["a        b         c"]
  expect lines(:spread, ["Thank you"]) == ["Thank you"]
}

test "a line may be exactly as wide as the paper" {
  expect lines(:spread, ["123456789", "123456789"]) == ["123456789  123456789"]
  expect lines(:spread, ["123456789", "1234567890"]) == ["123456789", "1234567890"]
}

test "text wraps between words" {
  expect lines(:center, ["Keep this receipt for your records"])
    == [" Keep this receipt", "  for your records"]
}

test "a value that doesn't fit beside its label goes whole to the next line" {
  expect lines(:spread, ["Grand total=$1,249,992.00"]) == ["Grand total", "       $1,249,992.00"]
  expect lines(:spread, ["Card=AMERICAN EXPRESS"]) == ["Card", "    AMERICAN EXPRESS"]
}

test "a label moves to the next line with its value" {
  expect lines(:spread, ["Tip=$2.00", "Total=$12.00"])
    == ["Tip            $2.00", "Total         $12.00"]
}

expect lines(:left, []).is_empty()
