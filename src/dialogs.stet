// The dialogs, of which one at most is open.
import extra/term_ui as ui
import ./app { App, Dialog, Save, Target }
import ./detail { Detail, Refusal, parse_share }
import ./field { Field }
import ./keys { Command }
import ./money
import ./outline { Cell }
import ./paper
import ./review_panes
import ./sale { Condition, Method, Sale }
import ./styles
import ./visible

const contents_columns = 76
const title_columns = 20

// The most rows that a list takes. An open sale has room for all of its lines.
const list_rows = 14
const sale_rows = 20

pub fn show(edit state: App) {
  dialog = state.dialog else return

  // It's as wide as the window, since beside a narrower one, part of an amount could show.
  ui.dialog("{dialog}", title(state, dialog), width: :fill, () => {
    ui.column(width: :fixed(contents_columns), () => contents(edit state, dialog))
    if ui.is_pressed(:escape) { leave(edit state, dialog) }
  })
}

// A sale's dialogs each go back to the one that they were opened from.
fn leave(edit state: App, dialog: Dialog) {
  match dialog {
    :sale(sale_index) => state.open(:sales, sale_index)
    :detail(sale_index, detail) => return_to_sale(edit state, sale_index, :typed(detail))
    :payment(sale_index) => return_to_sale(edit state, sale_index, :payment)
    else => state.close()
  }
}

fn contents(edit state: App, dialog: Dialog) {
  match dialog {
    :add(target) => add(edit state, target)
    :add_text(target) => if prompt_for_text(edit state, may_be_blank: false) {
      state.add_cell(target, Cell { text: state.typed })
    }
    :edit_text => if prompt_for_text(
      edit state,
      may_be_blank: state.selected_cell().field is not none,
    ) {
      state.set_text(state.typed)
    }
    :add_block => if pick_condition(edit state) is some(condition) { state.add_block(condition) }
    :edit_block => if pick_condition(edit state) is some(condition) {
      state.set_condition(condition)
    }
    :flags => flags(edit state)
    :offers => offers(edit state)
    :mix => mix(edit state)
    :share(sale_index) => share(edit state, sale_index)
    :sales => sale_list(edit state)
    :sale(sale_index) => open_sale(edit state, sale_index)
    :detail(sale_index, detail) => type_detail(edit state, sale_index, detail)
    :payment(sale_index) => pick_payment(edit state, sale_index)
    :help => help()
    :confirm_quit => confirm_quit(edit state)
    :confirm_overwrite(save) => confirm_overwrite(edit state, save)
  }
}

fn title(state: App, dialog: Dialog) -> Text {
  match dialog {
    :add(:this_row) => "Add to this row"
    :add(:new_row) => "Add a row"
    :add_text(_) => "New text"
    :edit_text => if state.selected_cell().field is some(field) {
      "Label for {field.title}"
    } else {
      "Text"
    }
    :add_block => "Print this only…"
    :edit_block => "Print this block only…"
    :flags => if state.review.risks.is_empty() {
      "Required fields that are missing"
    } else {
      "Required fields that are missing or at risk"
    }
    :offers => "Rows that fit on one line of {state.template.width} in every sample"
    :mix => "The mix of sales"
    :share(sale_index) => "How many sales like {state.template.sales[sale_index].name}?"
    :sales => "Sample sales"
    :sale(sale_index) => "Sale: {state.template.sales[sale_index].name}"
    :detail(sale_index, detail) => "{detail.title} of {state.template.sales[sale_index].name}"
    :payment(sale_index) => "Payment of {state.template.sales[sale_index].name}"
    :help => "Keys"
    :confirm_quit => "Save your changes before quitting?"
    :confirm_overwrite(_) => "The file has changed since you opened or saved it"
  }
}

// A list of choices, each with a remark. At Enter, it closes the dialog and returns the choice.
fn pick(edit state: App, count: Size, item: fn(Size) -> (Text, Text)) -> Size? {
  pick_drawn(edit state, count, at => {
    (name, remark) = item(at)
    show_with_remark(name, remark)
  })
}

fn show_with_remark(name: Str, remark: Str) {
  ui.with_size(height: :fit, (columns, _) => ui.row(gap: 2, () => {
    ui.label(name, width: :fill)
    ui.label(remark, style: styles.muted, width: :at_most(columns / 2))
  }))
}

// The same, for choices that the caller draws.
fn pick_drawn(
  edit state: App,
  count: Size,
  hint: Str = "Enter choose",
  rows: Size = list_rows,
  show_item: fn(Size),
) -> Size? {
  state.choice =
    ui.list("choices", count, state.choice, height: :at_most(rows), at => show_item(at))
  ui.label("{hint}  Esc close", style: styles.muted)
  if ui.is_pressed(:char('j')) and state.choice + 1 < count { state.choice += 1 }
  if ui.is_pressed(:char('k')) and state.choice > 0 { state.choice -= 1 }
  if not ui.is_pressed(:enter) { return none }
  state.close()
  state.choice
}

// An input. At Enter, it closes the dialog and returns true, unless there's an objection to show.
fn prompt(edit state: App, objection: fn(Str) -> Text?) -> Bool {
  is_entered = ui.text_input("typed", edit state.typed)
  problem = objection(state.typed)
  ui.label("{problem else "Enter accept"}  Esc close", style: styles.muted)
  if not is_entered or problem is not none { return false }
  state.close()
  true
}

// A label may be blank, but a fixed text that's blank would print nothing.
fn prompt_for_text(edit state: App, may_be_blank: Bool) -> Bool {
  prompt(edit state, typed => {
    if may_be_blank or visible.can_be_seen(typed.char_list()) { none } else { "Type something." }
  })
}

fn pick_condition(edit state: App) -> Condition? {
  samples = state.template.samples()
  choice = try pick(edit state, Condition.all.size, at => {
    condition = Condition.all[at]
    (
      "{condition.title}",
      "{samples.count(sample => condition.holds_for(sample))} of {samples.size} samples",
    )
  })

  Condition.all[choice]
}

type Addition = text | divider | blank | field(Field)

fn add(edit state: App, target: Target) {
  var additions: List<Addition> = if target is :new_row {
    [:text, :divider, :blank]
  } else {
    [:text]
  }

  for field in Field.all { additions.push(:field(field)) }

  choice = pick(edit state, additions.size, at => match additions[at] {
    :text => ("Fixed text…", "")
    :divider => ("Divider", "")
    :blank => ("Blank line", "")
    :field(field) => ("[{field.title}]", "{field.need.title}")
  })

  match additions[choice else return] {
    :text => state.open(:add_text(target))
    :divider => state.add_entry(:divider)
    :blank => state.add_entry(:blank)
    :field(field) => state.add_cell(target, Cell.of(field))
  }
}

// The risks follow the flags. They're wrapped, since they're too long for one line.
fn flags(edit state: App) {
  found = state.review
  lines = found.flags.map(flag => review_panes.describe(state, flag))
    + found.risks.map(risk => review_panes.describe_risk(state, risk))
  flag_count = found.flags.size
  hint = if state.choice < flag_count { "Enter choose" } else { "Enter add a sale like that" }
  choice = pick_drawn(edit state, lines.size, hint, at => if at < flag_count {
    show_with_remark(lines[at], "")
  } else {
    ui.text(lines[at])
  }) else return

  if choice < flag_count {
    state.go_to(found.flags[choice])
  } else {
    state.add_sale_for(found.risks[choice - flag_count])
  }
}

fn offers(edit state: App) {
  items = state.review.offers.map(offer => {
    rows = state.entries()[offer.entry..offer.entry + 2]
    names = rows.map(row => row.cells().map(cell => cell.name()).join(", "))
    saving: Text = if offer.saving is none { "" } else { "saves {paper.in_meters(offer.saving)}" }
    (names.join(" + "), saving)
  })

  if pick(edit state, items.size, at => items[at]) is some(choice) { state.accept_offer(choice) }
}

fn mix(edit state: App) {
  sales = copy state.template.sales
  total = sales.sum(sale => Int(sale.share)).with_commas()
  choice = pick(
    edit state,
    sales.size,
    at => (sales[at].name, "{Int(sales[at].share).with_commas()} of {total} sales"),
  )
  if choice is some(at) { state.open(:share(at), typed: "{sales[at].share}") }
}

fn share(edit state: App, sale_index: Size) {
  is_entered = prompt(edit state, typed => {
    if parse_share(typed) is none { Refusal.bad_share.message } else { none }
  })

  if is_entered and parse_share(state.typed) is some(count) {
    state.set_share(sale_index, count)
    state.open(:mix, sale_index)
  }
}

fn sale_list(edit state: App) {
  template = state.template
  choice = pick_drawn(edit state, template.sales.size, hint: "Enter open  c copy  x delete", at => {
    show_with_remark(template.sales[at].name, "")
  })

  if choice is some(at) { state.open(:sale(at)) }
  if ui.is_pressed(:char('c')) {
    state.copy_sale(state.choice)
    state.choice = state.sale_index()
  }

  if ui.is_pressed(:char('x')) or ui.is_pressed(:delete) {
    state.delete_sale(state.choice)
    state.choice = state.sale_index()
  }
}

// A line of an open sale.
type SaleLine = typed(Detail) | payment | signed

// The payment comes after the name and the share, and before its own details.
fn lines_of(sale: Sale) -> List<SaleLine> {
  typed = Detail.all
    .filter(detail => detail.text_in(sale) is not none)
    .map(detail => SaleLine.typed(detail))
  typed[..2] + [SaleLine.payment] + typed[2..] + [SaleLine.signed]
}

fn open_sale(edit state: App, sale_index: Size) {
  sale = state.template.sales[sale_index]
  lines = lines_of(sale)
  choice = pick_drawn(
    edit state,
    lines.size,
    hint: "Enter change",
    rows: sale_rows,
    at => match lines[at] {
      :typed(detail) => show_value(detail.title, shown(detail, sale))
      :payment => show_value("Payment", sale.payment.method().title)
      :signed => show_value("Signed", if sale.is_signed { "Yes" } else { "No" })
    },
  )

  match lines[choice else return] {
    :typed(detail) => state.open(:detail(sale_index, detail), typed: shown(detail, sale))
    :payment => state.open(:payment(sale_index), Int(sale.payment.method()))
    :signed => {
      state.change_sale(sale_index, Sale { ..sale, is_signed: not sale.is_signed })
      return_to_sale(edit state, sale_index, :signed)
    }
  }
}

fn shown(detail: Detail, sale: Sale) -> Text {
  detail.text_in(sale) else panic("a sale has lines only for its own details")
}

// A value wraps. In a narrow window it goes below its title, so that an amount stays whole.
fn show_value(title: Str, value: Str) {
  ui.with_size(height: :fit, (columns, _) => {
    if columns < money.widest_amount { return ui.label("Widen the window") }
    if columns < title_columns + money.widest_amount {
      ui.label(title, style: styles.muted)
      return ui.text(value)
    }

    ui.row(() => {
      ui.label(title, style: styles.muted, width: :fixed(title_columns))
      ui.text(value, width: :fill)
    })
  })
}

fn return_to_sale(edit state: App, sale_index: Size, line: SaleLine) {
  at = lines_of(state.template.sales[sale_index]).find(line) else panic("the sale has that line")
  state.open(:sale(sale_index), at)
}

fn type_detail(edit state: App, sale_index: Size, detail: Detail) {
  sale = state.template.sales[sale_index]
  if not prompt(edit state, typed => detail.objection_to(sale, typed)) { return }

  changed = detail.typed_into(sale, state.typed) catch _ { panic("there was no objection") }
  state.change_sale(sale_index, changed)
  return_to_sale(edit state, sale_index, :typed(detail))
}

fn pick_payment(edit state: App, sale_index: Size) {
  choice = pick(edit state, Method.all.size, at => ("{Method.all[at].title}", "")) else return
  state.change_sale(sale_index, state.template.sales[sale_index].paid_by(Method.all[choice]))
  return_to_sale(edit state, sale_index, :payment)
}

fn help() {
  ui.row(
    gap: 2,
    () => for half in Command.all.chunks(Command.all.size.ceil_div(2)) {
      ui.column(
        width: :fill,
        () => for command in half { ui.label("{command.key}  {command.help}") },
      )
    },
  )

  ui.label("Esc close", style: styles.muted)
}

fn confirm_quit(edit state: App) {
  ui.label("s save and quit  d discard and quit  Esc keep working")
  if ui.is_pressed(:char('d')) { ui.quit() }
  if ui.is_pressed(:char('s')) {
    state.close()
    state.requested_save = Save { then_quits: true }
  }
}

fn confirm_overwrite(edit state: App, save: Save) {
  ui.label("y overwrite it  Esc leave it alone")
  if ui.is_pressed(:char('y')) {
    state.close()
    state.requested_save = Save { ..save, overwrites: true }
  }
}
