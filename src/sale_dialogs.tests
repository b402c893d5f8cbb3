// These tests edit the sample sales by their keys, in a window of 80 by 24.
import ./driver { Driver, screen_after, start, start_with, state_after }
import ./finding { findings_in }
import ./keystrokes { pay_by, to_detail, to_item, to_payment, to_sale }
import ./sale { Plan, Refund }
import ./starter
import ./template { Template }

const open_installments = "S" + to_sale("Installments") + "\r"

fn sale_names(state: App) -> List<Text> { state.template.sales.map(sale => sale.name) }

test "S lists the sales, starting at the one that's previewed" {
  expect starter.sales.all(sale => screen_after("S").contains(sale.name))

  var driver = start()
  expect driver.highlight_after("nnnnnS").starts_with("Installments")
}

test "a copy follows its original, and has no share of the mix" {
  var driver = start()
  expect driver.highlight_after("Sc").starts_with("Small credit 2")
  duplicate = Sale { ..starter.sales[0], name: "Small credit 2", share: 0 }
  expect driver.state.template.sales == starter.sales[..1] + [duplicate] + starter.sales[1..]

  screen = driver.press("\x1b")
  expect screen.contains("Small credit 2, customer copy") and screen.contains("Sample 3 of 12")
  expect screen.contains("32 wide: 136.4 m") and screen.contains("unsaved")
}

test "after a deletion, the next sale is previewed, or else the last" {
  expect state_after("Sjx").sample().title() == "Installments, customer copy"
  expect state_after("nSj\x1b[3~").sample().title() == "Installments, merchant copy"

  screen = screen_after("S" + to_sale("Refund") + "x\x1b")
  expect screen.contains("Large sale, customer copy") and screen.contains("32 wide: 136.1 m")
  expect screen.contains("No required field is missing")
}

test "the only sale can't be deleted" {
  expect screen_after("Sjxxxxx").contains("The only sale can't be deleted.")

  state = state_after("Sjxxxxx")
  expect sale_names(state) == ["Small credit"] and state.past.size == 4
}

test "undo and redo leave a sale previewed when they take the last one away" {
  var driver = start()
  _ = driver.press("NSc\x1b")
  expect driver.press("u").contains("Sample 10 of 10") and not driver.state.has_unsaved_changes()

  _ = driver.press("Sx\x1b")
  expect driver.press("unnU").contains("Sample 8 of 8")
}

// Selects the line with that title in the open sale, and presses Enter.
fn Driver.choose_line(edit self, title: Str) {
  var line = @highlight_after("k".repeat(20))
  for _ in 0..20 {
    if line.cut_text("  ").0 != title { line = @highlight_after("j") }
  }

  expect line.cut_text("  ").0 == title
  _ = @press("\r")
}

// Replaces a detail of the open sale, and returns the screen after Enter.
fn Driver.retype(edit self, title: Str, text: Str) -> Text {
  @choose_line(title)
  @press("\x15{text}\r")
}

// Closes the dialogs, and returns the screen that was behind them.
fn Driver.leave_sales(edit self) -> Text {
  while @state.dialog is not none { _ = @press("\x1b") }
  @press("")
}

// Opens the previewed sale, replaces a detail, and closes it.
fn Driver.change(edit self, title: Str, text: Str) -> Text {
  _ = @press("S\r")
  _ = @retype(title, text)
  @leave_sales()
}

test "an open sale shows all that's saved for it at once" {
  sale = Sale {
    ..starter.sales[1],
    payment: :installments(Plan { count: 4, each: -9_999_999_999.99 }),
  }

  var driver = start_with(Template { ..starter.first_template, sales: [sale] })
  lines = driver.press("S\r").lines().map(line => line.replace("│", "").words().list().join(" "))
  expect lines[2..21] == [
    "Name Tipped credit",
    "Share of the mix 220",
    "Payment Installments",
    "Installment count 4",
    "Installment amount -$9,999,999,999.99",
    "Merchant name THE OLD LIGHTHOUSE OYSTER BAR & GRILL",
    "Address 1180 North Harbor Boulevard, Port Townsend",
    "Terminal T0412",
    "Date 2027-01-09",
    "Time 21:47",
    "Receipt number 004217",
    "Card brand AMERICAN EXPRESS",
    "Card number ****0005",
    "Cardholder MARIA DA CONCEIÇÃO ALBUQUERQUE",
    "Approval code A81C07",
    "Subtotal $186.40",
    "Tip $37.28",
    "Total $223.68",
    "Signed Yes",
  ]
}

test "a long text wraps in an open sale" {
  var driver = start()
  _ = driver.press("S\r")
  expect driver.retype("Address", "Long Road ".repeat(20) + "Dover").contains("Dover")
}

test "in a narrow window, an open sale shows an amount whole or not at all" {
  columns = each(8..=50)
  var driver = start((columns, 24))
  driver.state.change_sale(0, Sale { ..starter.sales[0], total: -9_999_999_999.99 })
  line = driver.highlight_after("S\r" + to_detail(:total))

  // The dialog takes five of the columns.
  expect if columns >= 23 { line.contains("-$9,999,999,999.99") } else { not line.contains("9") }
}

test "in a small window, each line of an open sale can be seen in its turn" {
  var small = start((each(40, 80), each(6, 7, 12, 20))), large = start()
  var keys = open_installments
  for _ in 0..19 {
    expect small.highlight_after(keys).words().list() == large.highlight_after(keys).words().list()
    keys = "j"
  }
}

test "Esc goes back one dialog at a time, to the line that was chosen" {
  var driver = start()
  _ = driver.press("S" + to_sale("Refund") + "\r")
  title = each("Payment", "Total")
  driver.choose_line(title)
  _ = driver.press("j")
  expect driver.highlight_after("\x1b").starts_with(title)
  expect driver.highlight_after("\x1b").starts_with("Refund")
  expect not driver.press("\x1b").contains("Sample sales") and driver.state.past.is_empty()
}

test "the offers follow a copy's terminal, and its original keeps its own" {
  var driver = start()
  _ = driver.press("Sc\x1b")
  expect driver.change("Terminal", "LANE-412").contains("5 rows to combine")
  expect driver.press("c").contains("Date, Time + Terminal")

  _ = driver.leave_sales()
  expect driver.change("Terminal", "LANE-0412").contains("4 rows to combine")
  expect not driver.press("c").contains("Date, Time + Terminal")
  expect driver.state.template.sales[..2].map(sale => sale.terminal) == ["T0412", "LANE-0412"]
}

test "a total that's typed is printed whole" {
  var driver = start()
  expect driver.change("Total", each("1299", "1,299.0", "$1,299.00")).contains(" $1,299.00│")
  expect driver.change("Total", "-$9,999,999,999.99").contains(" -$9,999,999,999.99│")
}

test "what's refused gets a reason, and changes nothing" {
  (title, typed, reason) = each(
    ("Total", "4.755", "two decimals at most"),
    ("Total", "12,50", "Type an amount"),
    ("Total", "1234,567", "Type an amount"),
    ("Total", "1e3", "Type an amount"),
    ("Total", "10000000000", "to $9,999,999,999.99."),
    ("Total", "", "Type an amount"),
    ("Name", "", "A sale needs a name."),
    ("Installment count", "1", "from 2"),
  )

  var driver = start()
  _ = driver.press(if title == "Installment count" { open_installments } else { "S\r" })
  expect driver.retype(title, typed).contains(reason)
  expect driver.leave_sales().contains("Sample 1 of 10")
  expect driver.state.template.value == starter.first_template and driver.state.past.is_empty()
}

test "the receipts, paper and flags follow a tip, a payment and an approval code" {
  var driver = start()
  tipped = driver.change("Tip", "0")
  expect tipped.contains("│Tip                        $0.00│") and not tipped.contains("│Subtotal")
  expect tipped.contains(" $4.75│") and tipped.contains("32 wide: 140.6 m")
  expect driver.change("Tip", "").contains("32 wide: 136.4 m")

  _ = driver.press("S\r" + pay_by(:installments))
  screen = driver.leave_sales()
  expect screen.contains("INSTALLMENT SALE") and screen.contains("32 wide: 144.8 m")
  expect screen.contains("│Payments                       2│")
  expect screen.contains("│Each                       $0.00│")

  expect driver.change("Approval code", "").contains("Approval code is missing from 2 samples")
  expect findings_in(driver.state.review)[0].cause(driver.state.template) is :no_value(_)
}

test "a new payment starts afresh, and the one that a sale has is kept" {
  expect state_after("S\r" + pay_by(:refund)).template.sales[0]
    == Sale { ..starter.sales[0], payment: :refund(Refund { original_receipt: "000000" }) }
  expect state_after(open_installments + pay_by(:credit)).template.sales[2]
    == Sale { ..starter.sales[2], payment: :credit }
  expect state_after(list_at(each(0..5)) + "\r" + to_payment + "\r\r").past.is_empty()
}

test "each change is one step for undo, and previews its sale" {
  var driver = start()
  _ = driver.press(open_installments)
  driver.choose_line("Signed")
  signed = Sale { ..starter.sales[2], is_signed: true }
  expect driver.state.sample().sale == signed

  _ = driver.retype("Name", "Sofa")
  expect driver.leave_sales().contains("Sofa, customer copy")
  expect driver.press("u").contains("unsaved") and driver.state.sample().sale == signed
  expect not driver.press("u").contains("unsaved")
}

test "Enter alone keeps a text as it was, whatever a file put in it" (address: Text) {
  sale = Sale { ..starter.sales[0], address: "{address}\n\t\x1b " }
  var driver = start_with(Template { ..starter.first_template, sales: [sale] })
  _ = driver.press("S\r" + to_detail(:address) + "\r\r")
  expect driver.state.dialog == :sale(0) and driver.state.template.sales == [sale]
}

type SaleStep =
  | duplicate(u8)
  | delete(u8)
  | change_total(u8, money.Amount)
  | preview(u8)
  | undo
  | redo

test "editing sales agrees with a plain list of them" (steps: List<SaleStep>) {
  var driver = start()
  var history: List<List<Sale>> = [starter.sales], now = 0
  for step in steps.first_items(20) {
    var sales = copy history[now], previewed: Int? = none
    match step {
      :duplicate(choice) => {
        at = choice % sales.size
        _ = driver.press(list_at(at) + "c")
        sales.insert(at + 1, Sale { ..sales[at], name: sales[at].name + " 2", share: 0 })
        previewed = at + 1
      }
      :delete(choice) => {
        at = choice % sales.size
        _ = driver.press(list_at(at) + "x")
        if sales.size > 1 { sales.remove(at) }
        previewed = if at < sales.size { at } else { at - 1 }
      }
      :change_total(choice, total) => {
        at = choice % sales.size
        _ = driver.press(list_at(at) + "\r\x1b[Fk\r\x15{total.text()}\r")
        sales[at].total = total
        previewed = at
      }
      :preview(count) => _ = driver.press("N".repeat(count % 4))
      :undo => {
        _ = driver.press("u")
        now = max(now - 1, 0)
      }
      :redo => {
        _ = driver.press("U")
        now = min(now + 1, history.size - 1)
      }
    }

    if step is not (:undo | :redo) and sales != history[now] {
      now += 1
      history = history[..now] + [sales]
    }

    _ = driver.leave_sales()
    expect driver.state.template.value == Template { ..starter.first_template, sales: history[now] }
    expect driver.state.has_unsaved_changes() == (history[now] != starter.sales)
    if previewed is some(at) { expect driver.state.sale_index() == at }
  }
}

// The keys that list the sales, and select the one at that position.
fn list_at(at: Size) -> Text { "S" + to_item(at) }

test "no keys or clicks in the sales' dialogs change the outline" (choices: List<u8>) {
  var driver = start()
  for choice in choices.first_items(60) {
    _ = driver.press(if driver.state.dialog is none { "S" } else { "" })
    events = driver.session.active_events()
    driver.session.send_event(events[choice % events.size])
    _ = driver.press("")
    expect driver.state.template.outline == starter.first_outline
  }

  while not driver.state.past.is_empty() { driver.state.undo() }
  expect driver.state.template.value == starter.first_template
}

test "paper use follows the mix of sales" {
  expect screen_after("m\r\x1560\r").contains("60 of 500 sales")
  expect screen_after("m\r\x15-1\r").contains("Type a number")

  // These leave only the refund, whose two copies have 14 and 16 lines.
  emptied = "m" + "\r\x150\rj".repeat(4)
  expect screen_after(emptied + "\x1b").contains("32 wide: 142.5 m")
  expect screen_after(emptied + "\r\x150\r\x1b").contains("32 wide: no sales")
}

test "a share that's changed under m leaves the preview where it was" {
  var driver = start()
  expect driver.highlight_after("m" + to_sale("Refund") + "\r\x15400\r").words().list().join(" ")
    == "Refund 400 of 1,360 sales"

  screen = driver.press("\x1b")
  expect screen.contains("32 wide: 138.0 m") and screen.contains("Sample 1 of 10")
}

test "the same change under S previews its sale" {
  var driver = start()
  _ = driver.press("S" + to_sale("Refund") + "\r")
  _ = driver.retype("Share of the mix", "400")
  screen = driver.leave_sales()
  expect screen.contains("32 wide: 138.0 m") and screen.contains("Sample 9 of 10")
  expect driver.state.template == state_after("m" + to_sale("Refund") + "\r\x15400\r").template
}

test "Esc at a share closes the mix too" {
  state = state_after("m\r\x1b")
  expect state.dialog is none and not state.has_unsaved_changes()
}
