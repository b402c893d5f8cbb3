import ./driver { screen_after, state_after }
import ./keystrokes { choose, down, enclose, to_addition, to_row }
import ./starter

test "a field is picked from a list" {
  expect screen_after("f" + down.repeat(17)).contains("required for refunds")
  expect screen_after(to_row(:terminal) + "f" + to_addition(:card_brand) + "\r")
    .contains(">Term T0412                  VISA│")
  expect state_after("fj\x1b").template.value == starter.first_template
}

test "a text is typed into a new row, where letters aren't commands" {
  expect screen_after("r\rquick exit\r").contains(">           quick exit           │")
  expect state_after("r\r  \r").dialog == :add_text(:new_row)
  expect state_after("r\r\u{2800}\r").dialog == :add_text(:new_row)
}

test "a label is edited, and may be empty" {
  expect screen_after(to_row(:terminal) + "e\x15Till\r")
    .contains(">Till                       T0412│")
  expect screen_after(to_row(:terminal) + "\r\x15\r").contains(">T0412                           │")
}

test "a row in a new block is printed only for some sales" {
  expect not screen_after(enclose(:address, :refund)).contains("Mill St")
    and screen_after(enclose(:address, :refund) + "N").contains("Mill St")
  expect screen_after(enclose(:address, :refund) + "e" + choose(:credit)).contains("Mill St")
  expect state_after(enclose(:address, :refund) + "B").template.value == starter.first_template
}
