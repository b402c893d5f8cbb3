// How the screen is arranged, for each sample, width and window.
import ./driver { screen_after }
import ./edits
import ./keystrokes { to_entry }
import ./outline { Cell }

test "the outline is beside a receipt" {
  screen = screen_after("")
  expect screen.contains("[Date] [Time]") and screen.contains("│ [Original receipt]")
  expect screen.contains("│2027-01-09                 08:15│")
}

test "n and N go round the samples" {
  expect screen_after("nn").contains("Tipped credit, customer copy")
  expect screen_after("N").contains("Sample 10 of 10") and screen_after("N").contains("-$64.50")
}

test "the receipt is wrapped again when the width changes" {
  expect screen_after("www").contains("│2027-01-09         08:15│")
  expect screen_after("--+").contains("31 wide")
  expect screen_after("-".repeat(15)).contains("Paper is from 18 to 80 characters wide.")
}

test "a wide window compares samples or widths" {
  expect screen_after("", (170, 30)).contains("Tipped credit, customer copy")
  across_widths = screen_after("v", (200, 30))
  expect ["32 wide", "42 wide", "48 wide"].all(width => across_widths.contains(width))
}

test "a receipt is never shown clipped" {
  screen = screen_after("", (58, 24))
  expect screen.contains("Widen the window") and not screen.contains("$")
  expect screen_after("", (59, 24)).contains("$4.75│")
}

test "a long receipt follows the selection" {
  expect not screen_after("", (80, 12)).contains("Thank you!  ")
  expect screen_after(to_entry(edits.row_of(Cell { text: "Thank you!" })), (80, 12))
    .contains(">           Thank you!")
}

test "a screen of any size can be drawn" (columns: u8, rows: u8) {
  _ = screen_after(each("v", "f", "?"), (Int(columns), Int(rows)))
}
