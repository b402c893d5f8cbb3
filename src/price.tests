// Which characters of a text are a number or a price. printed_prices.tests checks how they're
// printed.

fn found(text: Str, extents: [Extent]) -> List<Text> {
  extents.map(extent => Text.from_chars(text.char_list()[extent.start..extent.end]))
}

fn numbers(text: Str) -> List<Text> { found(text, numbers_in(text.char_list())) }

fn prices(text: Str) -> List<Text> { found(text, prices_in(text.char_list())) }

test "a number is digits, with single points, commas or apostrophes between them" {
  expect numbers("No.1'299.50. 1.249.992,00, 3’000") == ["1'299.50", "1.249.992,00", "3’000"]
  expect numbers("1..2,,3.,4''5") == ["1", "2", "3", "4", "5"]
  expect numbers("１，２４９ ١٢").is_empty()
}

test "a comma after a point and two digits ends a number" {
  expect numbers("5.00,1,000.00,2.5,3") == ["5.00", "1,000.00", "2.5,3"]
  expect numbers("$.50,1.00") == [".50", "1.00"]

  // These points aren't in the number.
  expect numbers("Fee....12,345.00 Rs.12,345.00") == ["12,345.00", "12,345.00"]
}

test "a price has a currency sign, or two digits after its only point or its only comma" {
  price = each("$5", "5€", "£1.2.3", "¥1,000", "₩5", "5.00", "5,00", "1,000.00", "1.000,00", "$.50")
  expect prices(price) == [price] and prices("({price}).") == [price]
}

test "other numbers aren't prices" {
  text = each("", "$", "-", "5", "-5", "5.0", "5.000", "5'00", ".50", "1,23,45", "01.42.68", "$ 5")
  expect prices(text).is_empty()
}

test "a price has its signs, on either side" {
  price = each("-$5", "$-5", "$-.50", "-$.50", "$5-", "-5€", "5€-", "5-€", "−5.00", "5.00−", "$5$")
  expect prices("x{price}x") == [price]
  expect prices("---$5---") == ["-$5-"] and prices("$$$5") == ["$5"]
}

test "a dash between two prices stays with the first" {
  expect prices("$10-$20") == ["$10-", "$20"] and prices("10€-20€") == ["10€-", "20€"]
  expect prices("1.00-$2.00") == ["1.00-", "$2.00"] and prices("1€-2.00") == ["1€-", "2.00"]
  expect prices("-$5.00--$1.00") == ["-$5.00-", "-$1.00"]
  expect prices("$10–$20") == ["$10–", "$20"]

  // Here there's only one price.
  expect prices("10-$20") == ["-$20"] and prices("–$20–x") == ["$20"]
}

test "a currency sign between two numbers goes with one of them" {
  expect prices("$5$10$-15") == ["$5", "$10", "$-15"]
  expect prices("5€10€15€") == ["5€", "10€", "15€"]
  expect prices("No.004217$12.50") == ["$12.50"]
}
