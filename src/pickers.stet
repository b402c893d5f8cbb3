// The lists and inputs that dialogs are made of.
import extra/term_ui as ui
import ./app { App }
import ./styles

// The most rows that a list takes, unless it asks for more.
const list_rows = 14

// A list of choices, each with a remark. At Enter, it closes the dialog and returns the choice.
pub fn pick(edit state: App, count: Size, item: fn(Size) -> (Text, Text)) -> Size? {
  pick_drawn(edit state, count, at => {
    (name, remark) = item(at)
    show_with_remark(name, remark)
  })
}

// The same, for choices that the caller draws.
pub fn pick_drawn(
  edit state: App,
  count: Size,
  hint: Str = "Enter choose",
  rows: Size = list_rows,
  show_item: fn(Size),
) -> Size? {
  state.choice =
    ui.list("choices", count, state.choice, height: :at_most(rows), at => show_item(at))
  ui.label("{hint}  Esc close", style: styles.muted)
  if ui.is_pressed(:char('j')) and state.choice + 1 < count { state.choice += 1 }
  if ui.is_pressed(:char('k')) and state.choice > 0 { state.choice -= 1 }
  if not ui.is_pressed(:enter) { return none }
  state.close()
  state.choice
}

pub fn show_with_remark(name: Str, remark: Str) {
  ui.with_size(height: :fit, (columns, _) => ui.row(gap: 2, () => {
    ui.label(name, width: :fill)
    ui.label(remark, style: styles.muted, width: :at_most(columns / 2))
  }))
}

// An input. At Enter, it closes the dialog and returns true, unless there's an objection to show.
pub fn prompt(edit state: App, objection: fn(Str) -> Text?) -> Bool {
  is_entered = ui.text_input("typed", edit state.typed)
  problem = objection(state.typed)
  ui.label("{problem else "Enter accept"}  Esc close", style: styles.muted)
  if not is_entered or problem is not none { return false }
  state.close()
  true
}
