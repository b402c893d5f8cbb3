// The dialogs, of which one at most is open.
import extra/term_ui as ui
import extra/tui { Style }
import ./app { App, Dialog, Save, Target }
import ./detail { Refusal, parse_share }
import ./field { Field }
import ./keys { Command }
import ./outline { Cell }
import ./paper
import ./review_panes
import ./sale { Condition }
import ./words

const muted = Style { dim: true }
const contents_columns = 76

pub fn show(edit state: App) {
  dialog = state.dialog else return

  // It's as wide as the window, since beside a narrower one, part of an amount could show.
  ui.dialog("{dialog}", title(state, dialog), width: :fill, () => {
    if ui.is_pressed(:escape) { state.close() }
    ui.column(width: :fixed(contents_columns), () => contents(edit state, dialog))
  })
}

fn contents(edit state: App, dialog: Dialog) {
  match dialog {
    :add(target) => add(edit state, target)
    :add_text(target) => if prompt_for_text(edit state, may_be_blank: false) {
      state.add_cell(target, Cell { text: state.typed })
    }
    :edit_text => if prompt_for_text(
      edit state,
      may_be_blank: state.selected_cell().field is not none,
    ) {
      state.set_text(state.typed)
    }
    :add_block => if pick_condition(edit state) is some(condition) { state.add_block(condition) }
    :edit_block => if pick_condition(edit state) is some(condition) {
      state.set_condition(condition)
    }
    :flags => flags(edit state)
    :offers => offers(edit state)
    :mix => mix(edit state)
    :share(sale_index) => share(edit state, sale_index)
    :sales => sale_list(edit state)
    :help => help()
    :confirm_quit => confirm_quit(edit state)
    :confirm_overwrite(save) => confirm_overwrite(edit state, save)
  }
}

fn title(state: App, dialog: Dialog) -> Text {
  match dialog {
    :add(:this_row) => "Add to this row"
    :add(:new_row) => "Add a row"
    :add_text(_) => "New text"
    :edit_text => if state.selected_cell().field is some(field) {
      "Label for {field.title}"
    } else {
      "Text"
    }
    :add_block => "Print this only…"
    :edit_block => "Print this block only…"
    :flags => "Required fields that are missing"
    :offers => "Rows that fit on one line of {state.template.width} in every sample"
    :mix => "The mix of sales"
    :share(sale_index) => "How many sales like {state.template.sales[sale_index].name}?"
    :sales => "Sample sales"
    :help => "Keys"
    :confirm_quit => "Save your changes before quitting?"
    :confirm_overwrite(_) => "The file has changed since you opened or saved it"
  }
}

// A list of choices, each with a remark. At Enter, it closes the dialog and returns the choice.
fn pick(edit state: App, count: Size, item: fn(Size) -> (Text, Text)) -> Size? {
  pick_drawn(edit state, count, at => {
    (name, remark) = item(at)
    show_with_remark(name, remark)
  })
}

fn show_with_remark(name: Str, remark: Str) {
  ui.with_size(height: :fit, (columns, _) => ui.row(gap: 2, () => {
    ui.label(name, width: :fill)
    ui.label(remark, style: muted, width: :at_most(columns / 2))
  }))
}

// The same, for choices that the caller draws.
fn pick_drawn(
  edit state: App,
  count: Size,
  hint: Str = "Enter choose",
  show_item: fn(Size),
) -> Size? {
  state.choice = ui.list("choices", count, state.choice, height: :at_most(14), at => show_item(at))
  ui.label("{hint}  Esc close", style: muted)
  if ui.is_pressed(:char('j')) and state.choice + 1 < count { state.choice += 1 }
  if ui.is_pressed(:char('k')) and state.choice > 0 { state.choice -= 1 }
  if not ui.is_pressed(:enter) { return none }
  state.close()
  state.choice
}

// An input. At Enter, it closes the dialog and returns true, unless there's an objection to show.
fn prompt(edit state: App, objection: fn(Str) -> Str?) -> Bool {
  is_entered = ui.text_input("typed", edit state.typed)
  problem = objection(state.typed)
  ui.label("{problem else "Enter accept"}  Esc close", style: muted)
  if not is_entered or problem is not none { return false }
  state.close()
  true
}

// A label may be blank, but a fixed text that's blank would print nothing.
fn prompt_for_text(edit state: App, may_be_blank: Bool) -> Bool {
  prompt(edit state, typed => {
    if may_be_blank or words.can_be_seen(typed.char_list()) { none } else { "Type something." }
  })
}

fn pick_condition(edit state: App) -> Condition? {
  samples = state.template.samples()
  choice = try pick(edit state, Condition.all.size, at => {
    condition = Condition.all[at]
    (
      "{condition.title}",
      "{samples.count(sample => condition.holds_for(sample))} of {samples.size} samples",
    )
  })

  Condition.all[choice]
}

type Addition = text | divider | blank | field(Field)

fn add(edit state: App, target: Target) {
  var additions: List<Addition> = if target is :new_row {
    [:text, :divider, :blank]
  } else {
    [:text]
  }

  for field in Field.all { additions.push(:field(field)) }

  choice = pick(edit state, additions.size, at => match additions[at] {
    :text => ("Fixed text…", "")
    :divider => ("Divider", "")
    :blank => ("Blank line", "")
    :field(field) => ("[{field.title}]", "{field.need.title}")
  })

  match additions[choice else return] {
    :text => state.open(:add_text(target))
    :divider => state.add_entry(:divider)
    :blank => state.add_entry(:blank)
    :field(field) => state.add_cell(target, Cell.of(field))
  }
}

fn flags(edit state: App) {
  found = copy state.review.flags
  lines = found.map(flag => review_panes.describe(state, flag))
  if pick(edit state, found.size, at => (lines[at], "")) is some(choice) {
    state.go_to(found[choice])
  }
}

fn offers(edit state: App) {
  items = state.review.offers.map(offer => {
    rows = state.entries()[offer.entry..offer.entry + 2]
    names = rows.map(row => row.cells().map(cell => cell.name()).join(", "))
    saving: Text = if offer.saving is none { "" } else { "saves {paper.in_meters(offer.saving)}" }
    (names.join(" + "), saving)
  })

  if pick(edit state, items.size, at => items[at]) is some(choice) { state.accept_offer(choice) }
}

fn mix(edit state: App) {
  sales = copy state.template.sales
  total = sales.sum(sale => Int(sale.share)).with_commas()
  choice = pick(
    edit state,
    sales.size,
    at => (sales[at].name, "{Int(sales[at].share).with_commas()} of {total} sales"),
  )
  if choice is some(at) { state.open(:share(at), typed: "{sales[at].share}") }
}

fn share(edit state: App, sale_index: Size) {
  is_entered = prompt(edit state, typed => {
    if parse_share(typed) is none { Refusal.bad_share.message } else { none }
  })

  if is_entered and parse_share(state.typed) is some(count) {
    state.set_share(sale_index, count)
    state.open(:mix, sale_index)
  }
}

fn sale_list(edit state: App) {
  template = state.template
  _ = pick_drawn(edit state, template.sales.size, hint: "c copy  x delete", at => {
    show_with_remark(template.sales[at].name, "")
  })

  if ui.is_pressed(:char('c')) {
    state.copy_sale(state.choice)
    state.choice = state.sale_index()
  }

  if ui.is_pressed(:char('x')) or ui.is_pressed(:delete) {
    state.delete_sale(state.choice)
    state.choice = state.sale_index()
  }
}

fn help() {
  ui.row(
    gap: 2,
    () => for half in Command.all.chunks(Command.all.size.ceil_div(2)) {
      ui.column(
        width: :fill,
        () => for command in half { ui.label("{command.key}  {command.help}") },
      )
    },
  )

  ui.label("Esc close", style: muted)
}

fn confirm_quit(edit state: App) {
  ui.label("s save and quit  d discard and quit  Esc keep working")
  if ui.is_pressed(:char('d')) { ui.quit() }
  if ui.is_pressed(:char('s')) {
    state.close()
    state.requested_save = Save { then_quits: true }
  }
}

fn confirm_overwrite(edit state: App, save: Save) {
  ui.label("y overwrite it  Esc leave it alone")
  if ui.is_pressed(:char('y')) {
    state.close()
    state.requested_save = Save { ..save, overwrites: true }
  }
}
