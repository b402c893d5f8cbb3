// These tests edit the sample sales by their keys, in a window of 80 by 24.
import ./driver { screen_after, start, state_after }
import ./sale { Sale }
import ./starter

fn sale_names(state: App) -> List<Text> { state.template.sales.map(sale => sale.name) }

test "S lists the sales, starting at the one that's previewed" {
  expect starter.sales.all(sale => screen_after("S").contains(sale.name))

  var driver = start()
  expect driver.highlight_after("nnnnnS").starts_with("Installments")
}

test "a copy follows its original, and has no share of the mix" {
  var driver = start()
  expect driver.highlight_after("Sc").starts_with("Small credit 2")
  duplicate = Sale { ..starter.sales[0], name: "Small credit 2", share: 0 }
  expect driver.state.template.sales == starter.sales[..1] + [duplicate] + starter.sales[1..]

  screen = driver.press("\x1b")
  expect screen.contains("Small credit 2, customer copy") and screen.contains("Sample 3 of 12")
  expect screen.contains("32 wide: 136.4 m") and screen.contains("unsaved")
}

test "after a deletion, the next sale is previewed, or else the last" {
  expect state_after("Sjx").sample().title() == "Installments, customer copy"
  expect state_after("nSj\x1b[3~").sample().title() == "Installments, merchant copy"

  screen = screen_after("Sjjjjx\x1b")
  expect screen.contains("Large sale, customer copy") and screen.contains("32 wide: 136.1 m")
  expect screen.contains("No required field is missing")
}

test "the only sale can't be deleted" {
  expect screen_after("Sjxxxxx").contains("The only sale can't be deleted.")

  state = state_after("Sjxxxxx")
  expect sale_names(state) == ["Small credit"] and state.past.size == 4
}

test "undo and redo leave a sale previewed when they take the last one away" {
  var driver = start()
  _ = driver.press("NSc\x1b")
  expect driver.press("u").contains("Sample 10 of 10") and not driver.state.has_unsaved_changes()

  _ = driver.press("Sx\x1b")
  expect driver.press("unnU").contains("Sample 8 of 8")
}
