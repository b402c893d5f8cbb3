// The frame around whichever dialog is open, and the small dialogs for help and for saving.
import extra/term_ui as ui
import ./app { App, Dialog, Save }
import ./keys { Command }
import ./outline_dialogs
import ./review_dialogs
import ./sale_dialogs
import ./styles

const contents_columns = 76

pub fn show(edit state: App) {
  dialog = state.dialog else return

  // It's as wide as the window, since beside a narrower one, part of an amount could show.
  ui.dialog("{dialog}", title(state, dialog), width: :fill, () => {
    ui.column(width: :fixed(contents_columns), () => contents(edit state, dialog))
    if ui.is_pressed(:escape) {
      state.close()
      sale_dialogs.go_back_from(edit state, dialog)
    }
  })
}

fn contents(edit state: App, dialog: Dialog) {
  match dialog {
    :add(target) => outline_dialogs.add(edit state, target)
    :add_text(target) => outline_dialogs.add_text(edit state, target)
    :edit_text => outline_dialogs.edit_text(edit state)
    :add_block => outline_dialogs.add_block(edit state)
    :edit_block => outline_dialogs.edit_block(edit state)
    :findings => review_dialogs.findings(edit state)
    :offers => review_dialogs.offers(edit state)
    :mix => sale_dialogs.mix(edit state)
    :share(sale_index) => sale_dialogs.share(edit state, sale_index)
    :sales => sale_dialogs.sale_list(edit state)
    :sale(sale_index) => sale_dialogs.open_sale(edit state, sale_index)
    :detail(sale_index, detail) => sale_dialogs.type_detail(edit state, sale_index, detail)
    :payment(sale_index) => sale_dialogs.pick_payment(edit state, sale_index)
    :help => help()
    :confirm_quit => confirm_quit(edit state)
    :confirm_overwrite(save) => confirm_overwrite(edit state, save)
  }
}

fn title(state: App, dialog: Dialog) -> Text {
  match dialog {
    :add(:this_row) => "Add to this row"
    :add(:new_row) => "Add a row"
    :add_text(_) => "New text"
    :edit_text => if state.selected_cell().field is some(field) {
      "Label for {field.title}"
    } else {
      "Text"
    }
    :add_block => "Print this only…"
    :edit_block => "Print this block only…"
    :findings => if state.review.risks.is_empty() {
      "Required fields that are missing"
    } else {
      "Required fields that are missing or at risk"
    }
    :offers => "Rows that fit on one line of {state.template.width} in every sample"
    :mix => "The mix of sales"
    :share(sale_index) => "How many sales like {state.template.sales[sale_index].name}?"
    :sales => "Sample sales"
    :sale(sale_index) => "Sale: {state.template.sales[sale_index].name}"
    :detail(sale_index, detail) => "{detail.title} of {state.template.sales[sale_index].name}"
    :payment(sale_index) => "Payment of {state.template.sales[sale_index].name}"
    :help => "Keys"
    :confirm_quit => "Save your changes before quitting?"
    :confirm_overwrite(_) => "The file has changed since you opened or saved it"
  }
}

fn help() {
  ui.row(
    gap: 2,
    () => for half in Command.all.chunks(Command.all.size.ceil_div(2)) {
      ui.column(
        width: :fill,
        () => for command in half { ui.label("{command.key}  {command.help}") },
      )
    },
  )

  ui.label("Esc close", style: styles.muted)
}

fn confirm_quit(edit state: App) {
  ui.label("s save and quit  d discard and quit  Esc keep working")
  if ui.is_pressed(:char('d')) { ui.quit() }
  if ui.is_pressed(:char('s')) {
    state.close()
    state.requested_save = Save { then_quits: true }
  }
}

fn confirm_overwrite(edit state: App, save: Save) {
  ui.label("y overwrite it  Esc leave it alone")
  if ui.is_pressed(:char('y')) {
    state.close()
    state.requested_save = Save { ..save, overwrites: true }
  }
}
