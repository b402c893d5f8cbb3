// Arranges the screen.
import extra/term_ui as ui
import ./app { App }
import ./dialogs
import ./keys
import ./outline_pane
import ./preview
import ./review_panes
import ./styles

// The outline gives up columns to the preview, as far as this.
const narrowest_outline = 24
const widest_outline = 48

const hints = "? keys  HJKL move  f field  b block  n sample  w width  s save  q quit"

// This runs again after every key, so change the state only inside a handler.
pub fn show(edit state: App) {
  ui.with_size((columns, rows) => ui.row(height: :fill, () => {
    beside_preview = columns - preview.columns_for(state.template.width)
    ui.column(width: :fixed(beside_preview.clamp(narrowest_outline, widest_outline)), () => {
      outline_pane.show(edit state)
      review_panes.show(state, room: rows - outline_pane.least_rows, rows: rows)
    })

    preview.show(state)
  }))

  status_line(state)
  keys.handle(edit state)
  dialogs.show(edit state)
}

fn status_line(state: App) {
  if not state.notice.is_empty() { return ui.text(state.notice, style: styles.notice) }

  ui.row(gap: 1, () => {
    ui.label(hints, style: styles.muted, width: :fill)
    if state.has_unsaved_changes() { ui.label("unsaved", style: styles.notice) }
  })
}
