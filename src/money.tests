fn text_of(amount: Amount) -> Text { Text.from_chars(written(amount)) }

expect text_of(0) == "$0.00"
expect text_of(0.05) == "$0.05"
expect text_of(999.99) == "$999.99"
expect text_of(1000) == "$1,000.00"
expect text_of(-64.5) == "-$64.50"
expect text_of(-9_999_999_999.99) == "-$9,999,999,999.99"

test "an amount has the digits that the standard library writes" (amount: Amount) {
  expect text_of(amount).replace("$", "") == amount.text().with_commas()
}

test read_typed {
  "1299"                        => 1299
  "1,299.0"                     => 1299
  "$1,299.00"                   => 1299
  "-$9,999,999,999.99"          => -9_999_999_999.99
  "9999999999.99"               => 9_999_999_999.99
  "-0.5"                        => -0.50
  "0.05"                        => 0.05
  "-0"                          => 0
  "0000000000000000000000004.2" => 4.20
}

test "anything else that's typed is refused" {
  typed =
    each("", "4.755", "4.750", "12,50", "1234,567", "1,234567", "1e3", "$-5", "+5", " 5", "５")
  expect read_typed(typed) fails Unreadable.malformed
}

test "an amount beyond the limit is refused" {
  typed: Text = each("10000000000", "-$10,000,000,000.0", "10000000000.00", "9".repeat(40))
  expect read_typed(typed) fails Unreadable.too_large
}

test "an amount can be typed as it's printed, or plainly" (amount: Amount) {
  expect read_typed(text_of(amount)) == amount and read_typed(amount.text()) == amount
}

// Every form that an amount of up to seven characters can take, with a 5 for each digit.
fn short_forms() -> Set<Text> {
  var forms = Set<Text>()
  for sign in ["", "-", "$", "-$"] {
    for digit_count in 1..=7 {
      whole = "5".repeat(digit_count)
      for fraction in ["", ".5", ".55"] {
        forms.extend(["{sign}{whole}{fraction}", "{sign}{whole.with_commas()}{fraction}"])
      }
    }
  }

  forms
}

test "of all short texts, just the amounts are read, and as the standard library reads them" {
  forms = short_forms()
  var texts: List<Text> = [""]
  for _ in 0..7 {
    texts = texts.flat_map(text => ["5", ",", ".", "$", "-"].map(sign => "{text}{sign}"))
    for text in texts {
      if forms.has(text) {
        expect read_typed(text) == Dollars.read(text.replace("$", "").replace(",", ""))
      } else {
        expect read_typed(text) fails Unreadable.malformed
      }
    }
  }
}
