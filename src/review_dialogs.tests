// The lists of flags and of offers. review_panes.tests follows a risk from the checks to its list.
import ./driver { screen_after, start, state_after }
import ./keystrokes { enclose, to_last, to_row }
import ./outline { Place }

test "! goes to a flagged field, and to a sample that lacks it" {
  state = state_after(enclose(:total, :not_refund) + to_row(:merchant_name) + "!\r")
  expect state.selected == Place { entry: 16, cell: 0 } and state.sample_index == 8
  expect screen_after("x!\r").contains("Press f or r to add Merchant name.")
  expect screen_after("x".repeat(30)).contains("✗ 12 more")
}

test "c combines two rows, and the paper that it promised is saved" {
  expect screen_after("c").contains("Terminal + Receipt number")
  expect screen_after("c").contains("saves 7.5 m")
  screen = screen_after(to_row(:terminal) + "c\r")
  expect screen.contains(">Term T0412            No. 004217│")
    and screen.contains("32 wide: 128.9 m")
}

test "the list of offers starts at the next one below, or else at the first" {
  below = screen_after(to_row(:total) + "c\r")
  expect below.contains("[Installment count] [Installment") and below.contains("32 wide: 135.0 m")

  first = screen_after(to_last + "c\r")
  expect first.contains("[Date] [Time] [Terminal]") and first.contains("32 wide: 128.9 m")
}

test "a spread row and a centered one are combined into a spread one" {
  var driver = start()
  expect driver.press(to_row(:receipt_number) + "c\r")
    .contains(">No. 004217           CREDIT SALE│")
  expect driver.state.entries()[5].part is :row(row) and row.align is :spread
}

test "the offers follow the width" {
  expect screen_after("c").contains("Subtotal + Tip")
  expect not screen_after("wwwc").contains("Subtotal + Tip")
  expect screen_after("-".repeat(14) + "c").contains("No two rows fit on one line in every sample.")
}
