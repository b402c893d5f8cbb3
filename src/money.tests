fn text_of(amount: Amount) -> Text { Text.from_chars(written(amount)) }

expect text_of(0) == "$0.00"
expect text_of(0.05) == "$0.05"
expect text_of(999.99) == "$999.99"
expect text_of(1000) == "$1,000.00"
expect text_of(-64.5) == "-$64.50"
expect text_of(-9_999_999_999.99) == "-$9,999,999,999.99"

test "an amount has the digits that the standard library writes" (amount: Amount) {
  expect text_of(amount).replace("$", "") == amount.text().with_commas()
}
