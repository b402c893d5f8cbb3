// Helpers for tests, which give the keys that reach a row or a choice by its name. They start with
// Home, so it doesn't matter what was selected.
import ./detail { Detail }
import ./field { Field }
import ./outline { Outline, Part }
import ./sale { Condition, Method }
import ./starter

pub const down = "\x1b[B"
pub const right = "\x1b[C"
pub const left = "\x1b[D"
pub const to_last = "\x1b[F"

// Selects the item at that position, in the outline or in a dialog's list.
pub fn to_item(at: Size?) -> Text { "\x1b[H" + "j".repeat(at else panic("there's no such item")) }

// Selects the first row that holds the field. Pass the outline if its entries have moved.
pub fn to_row(field: Field, outline: Outline = starter.first_outline) -> Text {
  to_item(outline.entries.find_where(entry => entry.cells().any(cell => cell.field == field)))
}

// Selects the first entry like that in the sample template, such as a divider or a block.
pub fn to_entry(part: Part) -> Text {
  to_item(starter.first_outline.entries.find_where(entry => entry.part == part))
}

// Selects one of the sample template's sales, under `S` or `m`.
pub fn to_sale(name: Str) -> Text { to_item(starter.sales.find_where(sale => sale.name == name)) }

// Selects the payment of an open sale, which follows its name and its share.
pub const to_payment = to_item(2)

// Selects a detail that comes after the payment, in an open credit sale.
pub fn to_detail(detail: Detail) -> Text {
  details = Detail.all.filter(each => each.text_in(starter.sales[0]) is not none)
  to_item(details.find(detail).map(at => at + 1))
}

// Changes the payment of an open sale.
pub fn pay_by(method: Method) -> Text { to_payment + "\r" + to_item(Int(method)) + "\r" }

// Selects a field under `f`, where a fixed text comes first.
pub fn to_addition(field: Field) -> Text { to_item(1 + Int(field)) }

// Chooses a condition, in the list of them.
pub fn choose(condition: Condition) -> Text { to_item(Int(condition)) + "\r" }

// Puts the field's row in a new block.
pub fn enclose(field: Field, condition: Condition) -> Text {
  to_row(field) + "b" + choose(condition)
}

// Slips [Total] into "If tipped", where it's flagged.
pub const hide_total = to_row(:total) + "L"

// Puts [Original receipt] in a new "If signed" block, where it's at risk.
pub const hide_original_receipt = enclose(:original_receipt, :signed)
