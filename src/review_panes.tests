// These tests read flags, risks and estimates off the screen, and choose the risks.
import ./driver { Driver, screen_after, start, start_with }
import ./keystrokes {
  enclose, hide_original_receipt, hide_total, to_detail, to_item, to_last, to_row, to_sale,
}
import ./measure
import ./outline
import ./sale { Condition, Refund, Sale }
import ./starter
import ./template { Template }

// Returns the text in the box with that title, as if it were on one line.
fn box_text(screen: Str, title: Str) -> Text {
  lines = screen.lines().map(line => line.trim_start())
  top = lines.find_where(line => line.contains("╭ {title} ")) else panic("there's no such box")
  below = lines[top + 1..]
  inside = below[..below.find_where(line => not line.starts_with("│")) else below.size]
  inside.flat_map(line => line.split_text("│").list()[1].words().list()).join(" ")
}

fn checks_in(screen: Str) -> Text { box_text(screen, "Checks") }

fn Driver.notice_of_saving(edit self) -> Text {
  @state.mark_saved()
  @state.notice
}

const unsigned_refund_risk = `Original receipt would be missing from "Refund, no tip, unsigned", customer copy: inside "If signed"`

test "a required field that slips into a block is flagged at once" {
  expect screen_after("").contains("No required field is missing")
  screen = screen_after(hide_total)
  expect screen.contains("✗ Total is missing from 8 samples: inside")
    and screen.contains(`"If tipped"`)
  expect screen.contains("│ ✗[Total]") and screen.contains("✗ Missing Total")
  expect not screen_after(hide_total + "nn").contains("✗ Missing Total")
  expect screen_after(hide_total + "u").contains("No required field is missing")
}

test "a value that can't be seen is flagged, in the last sale as in any other" {
  unapproved = Sale { ..starter.sales[0], share: 0, approval_code: "\u{200b}" }
  sales = starter.sales + [unapproved]
  var driver = start_with(Template { ..starter.first_template, sales }, (160, 30))
  screen = driver.press("!\r")
  expect screen.contains("Approval code is missing from 2 samples")
    and screen.contains("has no value")
  expect screen.contains("Sample 11 of 12") and screen.count("✗ Missing Approval code") == 2
}

test "a field that only the samples happen to have is shown as a risk" {
  expect checks_in(screen_after("")) == "✓ No required field is missing ↓ 5 rows to combine (c)"
  expect checks_in(screen_after(hide_original_receipt))
    == "? {unsigned_refund_risk} ↓ 5 rows to combine (c)"

  listed = screen_after(hide_original_receipt + "!")
  expect box_text(listed, "Required fields that are missing or at risk")
    .contains(unsigned_refund_risk)
  expect not listed.contains("No required field is missing")
}

test "choosing a risk adds a sale that makes it a flag, and one u takes that back" {
  var driver = start()
  _ = driver.press(hide_original_receipt)
  expect driver.notice_of_saving() == "Saved, with 1 required field at risk."

  screen = driver.press("!\r")
  added = Sale { ..starter.sales[4], name: "Refund, no tip, unsigned", share: 0, is_signed: false }
  expect driver.state.template.sales == starter.sales + [added]
  expect driver.state.sample().title() == "Refund, no tip, unsigned, customer copy"
  expect screen.contains("»Original receipt«") and screen.contains("32 wide: 136.4 m")
  expect checks_in(screen)
    == `✗ Original receipt is missing from 2 samples: inside "If signed" ↓ 5 rows to combine (c)`

  undone = driver.press("u")
  expect checks_in(undone).contains(unsigned_refund_risk) and undone.contains("Sample 9 of 10")
  expect not driver.state.has_unsaved_changes()
}

test "a risk for a payment that no sale has is shown by a copy of the first sale" {
  var driver = start()
  expect checks_in(driver.press("S" + to_sale("Refund") + "x\x1b"))
    .starts_with("✓ No required field is missing")
  expect checks_in(driver.press(to_row(:original_receipt) + "x")).contains(
    `Original receipt would be missing from "Refund, no tip, unsigned", customer copy: not in the outline`
  )

  expect driver.press("!\r").contains("Press f or r to add Original receipt.")
  expect driver.state.sample().sale == Sale {
    ..starter.sales[0],
    name: "Refund, no tip, unsigned",
    share: 0,
    payment: :refund(Refund { original_receipt: "000000" }),
  }
}

// Leaves only "Small credit", with its signature in "If tipped" and its total in "If credit".
fn with_two_risks(size: (Int, Int) = (80, 24)) -> Driver {
  var driver = start(size)
  _ = driver.press("Sjxxxx\x1b")
  _ = driver.press(enclose(:signature, :tipped) + enclose(:total, :credit))
  driver
}

const total_risk =
  `Total would be missing from "Installments, no tip, unsigned", customer copy: inside "If credit"`

const signature_risk =
  `Signature line would be missing from "Credit, no tip, signed", merchant copy: inside "If tipped"`

const empty_terminal = "S\r" + to_detail(:terminal) + "\r\x15\r"

test "risks come after flags, and a save warns of both" {
  var driver = with_two_risks()
  expect checks_in(driver.press("")).starts_with("? {total_risk} ? {signature_risk} ↓")
  expect driver.notice_of_saving() == "Saved, with 2 required fields at risk."

  _ = driver.press(empty_terminal + "\x1b")
  flag = "Terminal is missing from 2 samples: the sale has no value"
  expect checks_in(driver.press("\x1b")).starts_with("✗ {flag} ? {total_risk} ? {signature_risk} ↓")
  expect driver.notice_of_saving() == "Saved, with 1 required field missing and 2 at risk."

  // The last one that's listed is on the merchant's copy.
  expect driver.highlight_after("!") == flag
  _ = driver.press(to_last + "\r")
  expect driver.state.sample().title() == "Credit, no tip, signed, merchant copy"
  expect driver.state.selected_cell().field == :signature
}

// Leaves only "Small credit", with every row in "If credit".
fn with_many_risks(size: (Int, Int)) -> Driver {
  block = outline.Entry { depth: 0, part: :block(:credit) }
  enclosed = outline.Outline {
    entries: [block] + outline.deepened(starter.first_outline.entries, 1),
  }

  start_with(Template { width: 32, outline: enclosed, sales: [starter.sales[0]] }, size)
}

test "each risk is spelled out or counted, and the outline keeps some room" {
  (rows, width) = (each(24, 40, 130), each(32, 42, 53))
  var driver = with_many_risks((80, rows))
  driver.state.set_width(width)
  screen = driver.press("")
  expect outline_lines(screen) >= 6 and screen.contains("[Merchant")

  // There the first risk would take six rows, and leave the outline four.
  if (rows, width) == (24, 53) {
    expect checks_in(screen).starts_with("? 14 at risk (!)")
    return
  }

  shown = checks_in(screen).count("would be missing")
  expect shown > 0
  expect shown == 14 or checks_in(screen).contains("? {14 - shown} more at risk (!)")
}

test "each risk can be read in the list, and chosen, even in a small window" {
  var driver = with_many_risks(each((80, 24), (80, 6), (40, 10)))
  at = each(0..14)
  risk = driver.state.review.risks[at]
  expect driver.highlight_after("!" + "j".repeat(at)).words().list().join(" ")
    == Finding.risk(risk).describe(driver.state.template)

  _ = driver.press("\r")
  expect driver.state.selected_cell().field == risk.field and driver.state.past.size == 1
  expect driver.state.sample().title() == "{risk.kind.name()}, {risk.recipient.name} copy"
}

fn outline_lines(screen: Str) -> Int {
  (screen.lines().find_where(line => line.starts_with("╰")) else panic("there's no outline")) - 1
}

// Returns how many flags, or risks, are spelled out in the checks, and how many are only counted.
fn tally(screen: Str, sign: Str) -> (Int, Int) {
  counts = checks_in(screen).split_text("{sign} ").list()[1..].map(rest => rest.cut(' ').0.to_int())
  (counts.count(count => count is none), counts.filter_map(count => count).sum())
}

// Deleting these two rows loses the date, the time and the merchant's name.
const three_flags_and_a_risk =
  hide_original_receipt + to_row(:date) + "x" + to_row(:merchant_name) + "x"

test "three flags and a risk leave the outline six lines" {
  var driver = start()
  _ = driver.press("ww" + three_flags_and_a_risk)
  driver.state.set_width(each(32, 42, 48, 53, 80))
  screen = driver.press("")
  expect outline_lines(screen) >= 6

  (flags, risks) = (tally(screen, "✗"), tally(screen, "?"))
  expect flags.0 + flags.1 == 3 and risks.0 + risks.1 == 1

  listed = box_text(driver.press("!"), "Required fields that are missing or at risk")
  expect ["Merchant name is", "Date is", "Time is", "Original receipt would"].all(
    name => listed.contains(name)
  )
}

test "even a tall window spells out only two flags, and a cramped one counts them all" {
  expect checks_in(screen_after(three_flags_and_a_risk, (80, 60))).starts_with(
    "✗ Merchant name is missing from 10 samples: not in the outline "
      + "✗ Date is missing from 10 samples: not in the outline "
      + "✗ 1 more (!) ? 1 at risk (!) ↓"
  )

  expect checks_in(screen_after(three_flags_and_a_risk + "+".repeat(53 - 32)))
    .starts_with("✗ 3 missing (!) ? 1 at risk (!) ↓")
}

// A change to one of the starter's rows or blocks.
type Slip = delete(u8) | enclose(u8, Condition)

fn slipped(slips: [Slip], sales: template.Sales, width: measure.Width) -> App {
  var state = App.new(Template { ..starter.first_template, sales, width })
  for slip in slips.first_items(8) {
    (:delete(entry) | :enclose(entry, _)) = slip
    state.select_entry(entry % state.entries().size)
    if slip is :enclose(_, condition) { state.add_block(condition) } else { state.remove() }
  }

  state
}

test "whatever is wrong, the outline has six lines and the checks account for it all, flags first" (
  slips: List<Slip>,
  width: measure.Width,
  extra_rows: u8,
) {
  // With few sales, what's misplaced is more often a risk than a flag.
  sales = each(starter.sales, [starter.sales[0]], [starter.sales[4]])
  var driver = Driver.new(slipped(slips, sales, width), (80, 24 + each(0, extra_rows % 20)))
  screen = driver.press("")
  expect outline_lines(screen) >= 6

  (flags, risks) = (tally(screen, "✗"), tally(screen, "?"))
  expect flags.0 + flags.1 == driver.state.review.flags.size
  expect risks.0 + risks.1 == driver.state.review.risks.size
  expect flags.1 == 0 or risks.0 == 0
}

test "the hint about combining fits beside wide paper" {
  expect screen_after("ww").contains(" rows to combine (c)")
}

const add_blank_line = "r" + to_item(2) + "\r"

test "paper use follows the outline" {
  expect screen_after("").contains("32 wide: 136.4 m")
    and screen_after("").contains("13 lines, 64 mm")
  expect screen_after(add_blank_line).contains("32 wide: 143.9 m")
}
