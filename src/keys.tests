// The keys that work while no dialog is open.
import ./driver { screen_after, start, state_after }
import ./keystrokes { down, left, right, to_entry, to_row }
import ./outline { Place }
import ./starter

test "the arrows select a row, and then its cells" {
  expect state_after(down.repeat(3) + right.repeat(5)).selected == Place { entry: 3, cell: 1 }
  expect state_after("jjjl" + left + left).selected == Place { entry: 3 }
  expect state_after("kjjl").selected == Place { entry: 2 }
  expect screen_after("jjjll").contains("[Date] »Time«")
}

test "the receipt is laid out again after every move" {
  expect screen_after(to_row(:date) + "lL").contains(">08:15                 2027-01-09│")
  expect screen_after(to_row(:date) + "llJ").contains(">08:15                 Term T0412│")
  expect screen_after(to_row(:date) + "llo").contains(">08:15                           │")
  expect screen_after("K").contains("That's already at the top.")
}

test "a goes round the alignments" {
  expect screen_after(to_row(:terminal) + "a").contains(">Term T0412                      │")
  expect screen_after(to_row(:terminal) + "aa").contains(">           Term T0412           │")
  expect screen_after(to_row(:terminal) + "aaa").contains(">                      Term T0412│")
  expect state_after(to_row(:terminal) + "aaaa").template.value == starter.first_template
}

test "a notice goes when an arrow moves the selection" {
  expect not screen_after("K" + down).contains("That's already at the top.")
}

test "Shift and an arrow moves too" {
  expect state_after("\x1b[1;2B\x1b[1;2B\x1b[1;2A").template == state_after("J").template
  expect state_after(to_row(:date) + "l\x1b[1;2C").template
    == state_after(to_row(:date) + "lL").template
}

test "moves can be undone and redone" {
  expect state_after("JJuu").template.value == starter.first_template
  expect state_after("JJuuU").template == state_after("J").template
  expect state_after("JJuuU").selected == Place { entry: 1 }
  expect screen_after("JujJU").contains("There's nothing to redo.")
}

test "an empty outline can be built up again" {
  emptied = "x".repeat(30)
  expect screen_after(emptied + "KJHLoaeBlj").contains("The outline is empty.")
  expect screen_after(emptied + "b\rfj\r").contains("│ ✗[Merchant name]")
}

test "a key that's refused changes nothing, and says why just once" {
  (selection, key, notice) = each(
    (to_row(:merchant_name), "B", "Select a block first."),
    (to_row(:merchant_name), "o", "Select one of several cells in a row first."),
    (to_row(:merchant_name), "u", "There's nothing to undo."),
    (to_row(:merchant_name), "!", "No required field is missing."),
    (to_entry(:divider), "e", "There's nothing to edit there."),
    (to_entry(:divider), "a", "Select a row first."),
  )

  var driver = start()
  before = driver.press(selection).lines().map(line => "{line}")
  after = driver.press(key.repeat(each(1, 2))).lines().map(line => "{line}")
  expect after == before[..before.size - 1] + ["{notice}"]
  expect driver.state.template.value == starter.first_template and driver.state.past.is_empty()
}

test "? lists every key" {
  screen = screen_after("?")
  expect Command.all.all(command => screen.contains(command.help))
}

test "no keys or clicks lose the selection, and undo goes all the way back" (choices: List<u8>) {
  var driver = start()
  _ = driver.press("")
  for choice in choices.first_items(60) {
    events = driver.session.active_events()
    driver.session.send_event(events[choice % events.size])
    _ = driver.press("")
    expect driver.state.entries().is_empty()
      or driver.state.template.outline.has(driver.state.selected)
  }

  while not driver.state.past.is_empty() { driver.state.undo() }
  expect driver.state.template.value == starter.first_template
}
