import ./driver { screen_after, start, start_with, state_after }
import ./edits
import ./keystrokes {
  choose, down, enclose, hide_total, left, right, to_addition, to_entry, to_item, to_last, to_row,
}
import ./moves { Direction }
import ./outline { Cell, Place }
import ./sale { Sale }
import ./starter
import ./template { Template }

test "the outline is beside a receipt" {
  screen = screen_after("")
  expect screen.contains("[Date] [Time]") and screen.contains("│ [Original receipt]")
  expect screen.contains("│2027-01-09                 08:15│")
}

test "n and N go round the samples" {
  expect screen_after("nn").contains("Tipped credit, customer copy")
  expect screen_after("N").contains("Sample 10 of 10") and screen_after("N").contains("-$64.50")
}

test "the receipt is wrapped again when the width changes" {
  expect screen_after("www").contains("│2027-01-09         08:15│")
  expect screen_after("--+").contains("31 wide")
  expect screen_after("-".repeat(15)).contains("Paper is from 18 to 80 characters wide.")
}

test "a wide window compares samples or widths" {
  expect screen_after("", (170, 30)).contains("Tipped credit, customer copy")
  across_widths = screen_after("v", (200, 30))
  expect ["32 wide", "42 wide", "48 wide"].all(width => across_widths.contains(width))
}

test "a receipt is never shown clipped" {
  screen = screen_after("", (58, 24))
  expect screen.contains("Widen the window") and not screen.contains("$")
  expect screen_after("", (59, 24)).contains("$4.75│")
}

test "a long receipt follows the selection" {
  expect not screen_after("", (80, 12)).contains("Thank you!  ")
  expect screen_after(to_entry(edits.row_of(Cell { text: "Thank you!" })), (80, 12))
    .contains(">           Thank you!")
}

test "the arrows select a row, and then its cells" {
  expect state_after(down.repeat(3) + right.repeat(5)).selected == Place { entry: 3, cell: 1 }
  expect state_after("jjjl" + left + left).selected == Place { entry: 3 }
  expect state_after("kjjl").selected == Place { entry: 2 }
  expect screen_after("jjjll").contains("[Date] »Time«")
}

test "the receipt is laid out again after every move" {
  expect screen_after(to_row(:date) + "lL").contains(">08:15                 2027-01-09│")
  expect screen_after(to_row(:date) + "llJ").contains(">08:15                 Term T0412│")
  expect screen_after(to_row(:date) + "llo").contains(">08:15                           │")
  expect screen_after("K").contains("That's already at the top.")
}

test "a goes round the alignments" {
  expect screen_after(to_row(:terminal) + "a").contains(">Term T0412                      │")
  expect screen_after(to_row(:terminal) + "aa").contains(">           Term T0412           │")
  expect screen_after(to_row(:terminal) + "aaa").contains(">                      Term T0412│")
  expect state_after(to_row(:terminal) + "aaaa").template.value == starter.first_template
}

test "a notice goes when an arrow moves the selection" {
  expect not screen_after("K" + down).contains("That's already at the top.")
}

test "the hint about combining fits beside wide paper" {
  expect screen_after("ww").contains(" rows to combine (c)")
}

test "Shift and an arrow moves too" {
  expect state_after("\x1b[1;2B\x1b[1;2B\x1b[1;2A").template == state_after("J").template
  expect state_after(to_row(:date) + "l\x1b[1;2C").template
    == state_after(to_row(:date) + "lL").template
}

test "moves can be undone and redone" {
  expect state_after("JJuu").template.value == starter.first_template
  expect state_after("JJuuU").template == state_after("J").template
  expect state_after("JJuuU").selected == Place { entry: 1 }
  expect screen_after("JujJU").contains("There's nothing to redo.")
}

test "a field is picked from a list" {
  expect screen_after("f" + down.repeat(17)).contains("required for refunds")
  expect screen_after(to_row(:terminal) + "f" + to_addition(:card_brand) + "\r")
    .contains(">Term T0412                  VISA│")
  expect state_after("fj\x1b").template.value == starter.first_template
}

test "a text is typed into a new row, where letters aren't commands" {
  expect screen_after("r\rquick exit\r").contains(">           quick exit           │")
  expect state_after("r\r  \r").dialog == :add_text(:new_row)
  expect state_after("r\r\u{2800}\r").dialog == :add_text(:new_row)
}

test "a label is edited, and may be empty" {
  expect screen_after(to_row(:terminal) + "e\x15Till\r")
    .contains(">Till                       T0412│")
  expect screen_after(to_row(:terminal) + "\r\x15\r").contains(">T0412                           │")
}

test "a row in a new block is printed only for some sales" {
  expect not screen_after(enclose(:address, :refund)).contains("Mill St")
    and screen_after(enclose(:address, :refund) + "N").contains("Mill St")
  expect screen_after(enclose(:address, :refund) + "e" + choose(:credit)).contains("Mill St")
  expect state_after(enclose(:address, :refund) + "B").template.value == starter.first_template
}

test "an empty outline can be built up again" {
  emptied = "x".repeat(30)
  expect screen_after(emptied + "KJHLoaeBlj").contains("The outline is empty.")
  expect screen_after(emptied + "b\rfj\r").contains("│ ✗[Merchant name]")
}

test "a required field that slips into a block is flagged at once" {
  expect screen_after("").contains("No required field is missing")
  screen = screen_after(hide_total)
  expect screen.contains("✗ Total is missing from 8 samples: inside")
    and screen.contains(`"If tipped"`)
  expect screen.contains("│ ✗[Total]") and screen.contains("✗ Missing Total")
  expect not screen_after(hide_total + "nn").contains("✗ Missing Total")
  expect screen_after(hide_total + "u").contains("No required field is missing")
}

test "a value that can't be seen is flagged, in the last sale as in any other" {
  unapproved = Sale { ..starter.sales[0], share: 0, approval_code: "\u{200b}" }
  sales = starter.sales + [unapproved]
  var driver = start_with(Template { ..starter.first_template, sales }, (160, 30))
  screen = driver.press("!\r")
  expect screen.contains("Approval code is missing from 2 samples")
    and screen.contains("has no value")
  expect screen.contains("Sample 11 of 12") and screen.count("✗ Missing Approval code") == 2
}

test "! goes to a flagged field, and to a sample that lacks it" {
  state = state_after(enclose(:total, :not_refund) + to_row(:merchant_name) + "!\r")
  expect state.selected == Place { entry: 16, cell: 0 } and state.sample_index == 8
  expect screen_after("x!\r").contains("Press f or r to add Merchant name.")
  expect screen_after("x".repeat(30)).contains("✗ 12 more")
}

const add_blank_line = "r" + to_item(2) + "\r"

test "paper use follows the outline" {
  expect screen_after("").contains("32 wide: 136.4 m")
    and screen_after("").contains("13 lines, 64 mm")
  expect screen_after(add_blank_line).contains("32 wide: 143.9 m")
}

test "paper use follows the mix of sales" {
  expect screen_after("m\r\x1560\r").contains("60 of 500 sales")
  expect screen_after("m\r\x15-1\r").contains("Type a number")

  // These leave only the refund, whose two copies have 14 and 16 lines.
  emptied = "m" + "\r\x150\rj".repeat(4)
  expect screen_after(emptied + "\x1b").contains("32 wide: 142.5 m")
  expect screen_after(emptied + "\r\x150\r\x1b").contains("32 wide: no sales")
}

test "c combines two rows, and the paper that it promised is saved" {
  expect screen_after("c").contains("Terminal + Receipt number")
  expect screen_after("c").contains("saves 7.5 m")
  screen = screen_after(to_row(:terminal) + "c\r")
  expect screen.contains(">Term T0412            No. 004217│")
    and screen.contains("32 wide: 128.9 m")
}

test "the list of offers starts at the next one below, or else at the first" {
  below = screen_after(to_row(:total) + "c\r")
  expect below.contains("[Installment count] [Installment") and below.contains("32 wide: 135.0 m")

  first = screen_after(to_last + "c\r")
  expect first.contains("[Date] [Time] [Terminal]") and first.contains("32 wide: 128.9 m")
}

test "a spread row and a centered one are combined into a spread one" {
  var driver = start()
  expect driver.press(to_row(:receipt_number) + "c\r")
    .contains(">No. 004217           CREDIT SALE│")
  expect driver.state.entries()[5].part is :row(row) and row.align is :spread
}

test "the offers follow the width" {
  expect screen_after("c").contains("Subtotal + Tip")
  expect not screen_after("wwwc").contains("Subtotal + Tip")
  expect screen_after("-".repeat(14) + "c").contains("No two rows fit on one line in every sample.")
}

test "d marks a row for double width, and takes the mark off again" {
  var driver = start()
  screen = driver.press(to_row(:total) + "d")
  expect screen.count("2x spread") == 1 and screen.contains(">T O T A L             $ 4 . 7 5 │")
  expect screen.contains("No required field is missing") and screen.contains("5 rows to combine")
  expect screen.contains("13 lines") and screen.contains("unsaved")
  expect driver.press("nnnn").contains(">T O T A L     $ 1 , 2 9 9 . 0 0 │")
  expect driver.press("NNNNd") == screen_after(to_row(:total))
    and not driver.state.has_unsaved_changes()
}

test "a long name at double width takes more lines, and more paper" {
  screen = screen_after("dnn")
  expect ["32 wide: 141.0 m", "42 wide: 134.7 m", "19 lines"].all(text => screen.contains(text))
  expect screen.lines().filter_map(line => line.cut('>').1).map(rest => rest.trim_end()) == [
    "        T H E   O L D           │",
    "      L I G H T H O U S E       │",
    "    O Y S T E R   B A R   &     │",
    "          G R I L L             │",
  ]
}

test "at double width, an odd column stays blank at the right" {
  expect screen_after(to_row(:sale_type) + "d+nnnn").contains(">I N S T A L L M E N T   S A L E  │")
  expect screen_after(to_row(:sale_type) + "d+NN").contains(">          R E F U N D            │")
}

test "two marked rows are combined into a marked one" {
  var driver = start((100, 30))
  expect driver.press("ww").contains("6 rows to combine")
  expect driver.press(to_row(:terminal) + "d").contains("4 rows to combine")
  screen = driver.press(to_row(:receipt_number) + "d")
  expect screen.contains("4 rows to combine") and screen.contains("48 wide: 133.1 m")
  expect driver.highlight_after(to_row(:terminal) + "c").contains("Terminal + Receipt number")
  expect driver.press("\r").contains("48 wide: 125.6 m") and driver.state.entries()[4].is_double()
  for _ in 0..10 {
    expect driver.press("n").contains(">T e r m   T 0 4 1 2         N o .   0 0 4 2 1 7 │")
  }
}

test "d on a cell marks its row, and the cell keeps the mark in a row of its own" {
  var driver = start()
  screen = driver.press(to_row(:date) + "lld")
  expect screen.contains(">2 0 2 7 - 0 1 - 0 9             │")
  expect screen.contains(">0 8 : 1 5                       │")
  expect screen.contains("32 wide: 143.9 m")
  expect driver.press("o").count("2x spread") == 2
  expect driver.state.entries()[3..5].all(entry => entry.is_double())
  expect driver.press("uu").contains("32 wide: 136.4 m")
  expect driver.state.template.value == starter.first_template
}

test "d on anything but a row changes nothing" {
  // The last of these empties the outline.
  keys = each(to_entry(:divider), to_entry(:block(:refund)), to_entry(:blank), "x".repeat(30))
  expect screen_after(keys + "d").contains("Select a row first.")
  expect state_after(keys + "d").template == state_after(keys).template
  expect state_after(keys + "d").past == state_after(keys).past
}

test "d doesn't mark a row from inside a dialog" {
  keys = "+" + each("f", "e", "c", "S", "?", "q")
  expect not state_after(keys + "d").entries()[0].is_double()
}

test "an amount that's too wide to double is previewed whole" {
  var driver = start()
  expect driver.press(to_row(:total) + "dwww").contains(">T O T A L     $ 4 . 7 5 │")
  expect driver.press("nnnnnn").contains(">TOTAL      $1,249,992.00│")
}

test "a key that's refused changes nothing, and says why just once" {
  (selection, key, notice) = each(
    (to_row(:merchant_name), "B", "Select a block first."),
    (to_row(:merchant_name), "o", "Select one of several cells in a row first."),
    (to_row(:merchant_name), "u", "There's nothing to undo."),
    (to_row(:merchant_name), "!", "No required field is missing."),
    (to_entry(:divider), "e", "There's nothing to edit there."),
    (to_entry(:divider), "a", "Select a row first."),
  )

  var driver = start()
  before = driver.press(selection).lines().map(line => "{line}")
  after = driver.press(key.repeat(each(1, 2))).lines().map(line => "{line}")
  expect after == before[..before.size - 1] + ["{notice}"]
  expect driver.state.template.value == starter.first_template and driver.state.past.is_empty()
}

test "? lists every key" {
  screen = screen_after("?")
  expect keys.Command.all.all(command => screen.contains(command.help))
}

test "no keys or clicks lose the selection, and undo goes all the way back" (choices: List<u8>) {
  var driver = start()
  _ = driver.press("")
  for choice in choices.first_items(60) {
    events = driver.session.active_events()
    driver.session.send_event(events[choice % events.size])
    _ = driver.press("")
    expect driver.state.entries().is_empty()
      or driver.state.template.outline.has(driver.state.selected)
  }

  while not driver.state.past.is_empty() { driver.state.undo() }
  expect driver.state.template.value == starter.first_template
}

test "a screen of any size can be drawn" (columns: u8, rows: u8) {
  _ = screen_after(each("v", "f", "?"), (Int(columns), Int(rows)))
}

type Step =
  | move(Direction)
  | select(u8)
  | next_cell
  | split_off
  | realign
  | toggle_double
  | remove
  | combine
  | widen
  | undo
  | redo

test "undo and redo agree with a plain list of templates" (steps: List<Step>) {
  var state = App.new(starter.first_template)
  var history: List<Template> = [starter.first_template], now = 0
  for step in steps.first_items(40) {
    match step {
      :move(direction) => state.move(direction)
      :select(entry) => state.select_entry(entry % 27)
      :next_cell => state.step_cell(1)
      :split_off => state.split_off()
      :realign => state.realign()
      :toggle_double => state.toggle_double()
      :remove => state.remove()
      :combine => if not state.review.offers.is_empty() { state.accept_offer(0) }
      :widen => state.set_width(state.template.width + 1)
      :undo => {
        state.undo()
        now = max(now - 1, 0)
      }
      :redo => {
        state.redo()
        now = min(now + 1, history.size - 1)
      }
    }

    if step is not (:undo | :redo) and state.template.value != history[now] {
      now += 1
      history = history[..now] + [state.template.value]
    }

    expect state.template.value == history[now]
    expect state.has_unsaved_changes() == (history[now] != starter.first_template)
  }
}

test "in a short window, the field that Enter would add can be seen" {
  var driver = start((80, 12))
  expect driver.highlight_after("f" + to_addition(:installment_count))
    .contains("[Installment count]")
}

test "in every list and window, each choice can be seen in its turn" {
  set_time_limit(120s)
  var small = start((each(40, 80), each(6..=20))), large = start((50, 24))

  // The deletions leave fields to flag.
  var keys = "xxxx" + each("f", "r", "b", "!", "c", "m", "S")
  for step in 0..22 {
    chosen = large.highlight_after(keys).first_bytes(12)
    expect not chosen.is_blank() and small.highlight_after(keys).starts_with(chosen)
    keys = if step % 2 == 0 { "j" } else { down }
  }
}
