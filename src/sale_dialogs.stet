// The dialogs that edit the sample sales: the mix under `m`, and the list under `S`.
import extra/term_ui as ui
import ./app { App, Dialog }
import ./detail { Detail }
import ./money
import ./pickers { pick, pick_drawn, prompt, show_with_remark }
import ./sale { Method, Sale }
import ./styles

const title_columns = 20

// An open sale has room for all of its lines.
const sale_rows = 20

pub fn mix(edit state: App) {
  sales = copy state.template.sales
  total = sales.sum(sale => Int(sale.share)).with_commas()
  choice = pick(
    edit state,
    sales.size,
    at => (sales[at].name, "{Int(sales[at].share).with_commas()} of {total} sales"),
  )
  if choice is some(at) { state.open(:share(at), typed: "{sales[at].share}") }
}

// Unlike a change under `S`, this leaves the preview where it is.
pub fn share(edit state: App, sale_index: Size) {
  if prompt_for_detail(edit state, sale_index, :share) { state.open(:mix, sale_index) }
}

// At Enter, this changes the sale and returns true, unless what's typed is refused.
fn prompt_for_detail(edit state: App, sale_index: Size, detail: Detail) -> Bool {
  sale = state.template.sales[sale_index]
  if not prompt(edit state, typed => detail.objection_to(sale, typed)) { return false }

  changed = detail.typed_into(sale, state.typed) catch _ { panic("there was no objection") }
  state.change_sale(sale_index, changed)
  true
}

pub fn sale_list(edit state: App) {
  template = state.template
  choice = pick_drawn(edit state, template.sales.size, hint: "Enter open  c copy  x delete", at => {
    show_with_remark(template.sales[at].name, "")
  })

  if choice is some(at) { state.open(:sale(at)) }
  if ui.is_pressed(:char('c')) {
    state.copy_sale(state.choice)
    state.choice = state.sale_index()
  }

  if ui.is_pressed(:char('x')) or ui.is_pressed(:delete) {
    state.delete_sale(state.choice)
    state.choice = state.sale_index()
  }
}

// A line of an open sale.
type SaleLine = typed(Detail) | payment | signed

// The payment comes after the name and the share, and before its own details.
fn lines_of(sale: Sale) -> List<SaleLine> {
  typed = Detail.all
    .filter(detail => detail.text_in(sale) is not none)
    .map(detail => SaleLine.typed(detail))
  typed[..2] + [SaleLine.payment] + typed[2..] + [SaleLine.signed]
}

pub fn open_sale(edit state: App, sale_index: Size) {
  sale = state.template.sales[sale_index]
  lines = lines_of(sale)
  choice = pick_drawn(
    edit state,
    lines.size,
    hint: "Enter change",
    rows: sale_rows,
    at => match lines[at] {
      :typed(detail) => show_value(detail.title, shown(detail, sale))
      :payment => show_value("Payment", sale.payment.method().title)
      :signed => show_value("Signed", if sale.is_signed { "Yes" } else { "No" })
    },
  )

  match lines[choice else return] {
    :typed(detail) => state.open(:detail(sale_index, detail), typed: shown(detail, sale))
    :payment => state.open(:payment(sale_index), Int(sale.payment.method()))
    :signed => {
      state.change_sale(sale_index, Sale { ..sale, is_signed: not sale.is_signed })
      show_change(edit state, sale_index, :signed)
    }
  }
}

fn shown(detail: Detail, sale: Sale) -> Text {
  detail.text_in(sale) else panic("a sale has lines only for its own details")
}

// A value wraps. In a narrow window it goes below its title, so that an amount stays whole.
fn show_value(title: Str, value: Str) {
  ui.with_size(height: :fit, (columns, _) => {
    if columns < money.widest_amount { return ui.label("Widen the window") }
    if columns < title_columns + money.widest_amount {
      ui.label(title, style: styles.muted)
      return ui.text(value)
    }

    ui.row(() => {
      ui.label(title, style: styles.muted, width: :fixed(title_columns))
      ui.text(value, width: :fill)
    })
  })
}

fn return_to_sale(edit state: App, sale_index: Size, line: SaleLine) {
  at = lines_of(state.template.sales[sale_index]).find(line) else panic("the sale has that line")
  state.open(:sale(sale_index), at)
}

fn show_change(edit state: App, sale_index: Size, line: SaleLine) {
  state.preview_sale(sale_index)
  return_to_sale(edit state, sale_index, line)
}

pub fn type_detail(edit state: App, sale_index: Size, detail: Detail) {
  if prompt_for_detail(edit state, sale_index, detail) {
    show_change(edit state, sale_index, :typed(detail))
  }
}

pub fn pick_payment(edit state: App, sale_index: Size) {
  choice = pick(edit state, Method.all.size, at => ("{Method.all[at].title}", "")) else return
  state.change_sale(sale_index, state.template.sales[sale_index].paid_by(Method.all[choice]))
  show_change(edit state, sale_index, :payment)
}

// After Esc, a dialog under `S` goes back to the one that it was opened from.
pub fn go_back_from(edit state: App, closed: Dialog) {
  match closed {
    :sale(sale_index) => state.open(:sales, sale_index)
    :detail(sale_index, detail) => return_to_sale(edit state, sale_index, :typed(detail))
    :payment(sale_index) => return_to_sale(edit state, sale_index, :payment)
    else => {}
  }
}
