// These tests mark rows for double width by their keys, and read the screen.
import ./driver { screen_after, start, state_after }
import ./keystrokes { to_entry, to_row }
import ./starter

test "d marks a row for double width, and takes the mark off again" {
  var driver = start()
  screen = driver.press(to_row(:total) + "d")
  expect screen.count("2x spread") == 1 and screen.contains(">T O T A L             $ 4 . 7 5 │")
  expect screen.contains("No required field is missing") and screen.contains("5 rows to combine")
  expect screen.contains("13 lines") and screen.contains("unsaved")
  expect driver.press("nnnn").contains(">T O T A L     $ 1 , 2 9 9 . 0 0 │")
  expect driver.press("NNNNd") == screen_after(to_row(:total))
    and not driver.state.has_unsaved_changes()
}

test "a long name at double width takes more lines, and more paper" {
  screen = screen_after("dnn")
  expect ["32 wide: 141.0 m", "42 wide: 134.7 m", "19 lines"].all(text => screen.contains(text))
  expect screen.lines().filter_map(line => line.cut('>').1).map(rest => rest.trim_end()) == [
    "        T H E   O L D           │",
    "      L I G H T H O U S E       │",
    "    O Y S T E R   B A R   &     │",
    "          G R I L L             │",
  ]
}

test "at double width, an odd column stays blank at the right" {
  expect screen_after(to_row(:sale_type) + "d+nnnn").contains(">I N S T A L L M E N T   S A L E  │")
  expect screen_after(to_row(:sale_type) + "d+NN").contains(">          R E F U N D            │")
}

test "two marked rows are combined into a marked one" {
  var driver = start((100, 30))
  expect driver.press("ww").contains("6 rows to combine")
  expect driver.press(to_row(:terminal) + "d").contains("4 rows to combine")
  screen = driver.press(to_row(:receipt_number) + "d")
  expect screen.contains("4 rows to combine") and screen.contains("48 wide: 133.1 m")
  expect driver.highlight_after(to_row(:terminal) + "c").contains("Terminal + Receipt number")
  expect driver.press("\r").contains("48 wide: 125.6 m") and driver.state.entries()[4].is_double()
  for _ in 0..10 {
    expect driver.press("n").contains(">T e r m   T 0 4 1 2         N o .   0 0 4 2 1 7 │")
  }
}

test "d on a cell marks its row, and the cell keeps the mark in a row of its own" {
  var driver = start()
  screen = driver.press(to_row(:date) + "lld")
  expect screen.contains(">2 0 2 7 - 0 1 - 0 9             │")
  expect screen.contains(">0 8 : 1 5                       │")
  expect screen.contains("32 wide: 143.9 m")
  expect driver.press("o").count("2x spread") == 2
  expect driver.state.entries()[3..5].all(entry => entry.is_double())
  expect driver.press("uu").contains("32 wide: 136.4 m")
  expect driver.state.template.value == starter.first_template
}

test "d on anything but a row changes nothing" {
  // The last of these empties the outline.
  keys = each(to_entry(:divider), to_entry(:block(:refund)), to_entry(:blank), "x".repeat(30))
  expect screen_after(keys + "d").contains("Select a row first.")
  expect state_after(keys + "d").template == state_after(keys).template
  expect state_after(keys + "d").past == state_after(keys).past
}

test "d doesn't mark a row from inside a dialog" {
  keys = "+" + each("f", "e", "c", "S", "?", "q")
  expect not state_after(keys + "d").entries()[0].is_double()
}

test "an amount that's too wide to double is previewed whole" {
  var driver = start()
  expect driver.press(to_row(:total) + "dwww").contains(">T O T A L     $ 4 . 7 5 │")
  expect driver.press("nnnnnn").contains(">TOTAL      $1,249,992.00│")
}
