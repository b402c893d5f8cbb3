// Draws the outline, with an item for each row or block.
import extra/term_ui as ui
import extra/tui { Run, Style }
import ./app { App }
import ./outline { Cell }
import ./pane
import ./required { Flag }
import ./styles

// The panes below it leave room for six lines of the outline.
pub const least_rows = 6 + pane.border_rows

pub fn show(edit state: App) {
  ui.panel("Outline", height: :fill, () => {
    if state.entries().is_empty() {
      ui.text("The outline is empty. Press r to add a row.", style: styles.muted)
    }

    hiders = state.template.outline.hiders(state.sample())
    selected = ui.list("outline", state.entries().size, state.selected.entry, at => {
      show_entry(state, at, is_hidden: hiders[at] is not none)
    })

    state.select_entry(selected)
  })
}

// An entry that the previewed sample doesn't print is dimmed.
fn show_entry(state: App, at: Size, is_hidden: Bool) {
  entry = state.entries()[at]
  selected_cell = if at == state.selected.entry { state.selected.cell } else { none }
  ui.row(style: Style { dim: is_hidden }, () => {
    ui.label("│ ".repeat(entry.depth), style: styles.nesting, width: :at_most(12))
    match entry.part {
      :block(condition) => ui.label("▾ {condition.title}", style: styles.block)
      :divider => ui.label("------------")
      :blank => ui.label("(blank line)")
      :row(row) => {
        ui.styled_text(cell_runs(row.cells, selected_cell, state.review.flags), width: :fill)
        if state.is_offered(at) { ui.label(" ↓", style: styles.offer) }
        if row.is_double { ui.label(" 2x", style: styles.muted) }
        ui.label(" {row.align}", style: styles.muted)
      }
    }
  })
}

fn cell_runs(cells: [Cell], selected: Size?, flags: [Flag]) -> List<Run> {
  var runs = List<Run>()
  for at, cell in cells {
    if at > 0 { runs.push(Run { text: " " }) }
    if flags.any(flag => cell.field == flag.field) {
      runs.push(Run { text: "✗", style: styles.flag })
    }

    name = cell.name()
    runs.push(
      if at == selected {
        Run { text: "»{name}«", style: styles.selected_cell }
      } else {
        Run { text: if cell.field is none { name } else { "[{name}]" } }
      }
    )
  }

  runs
}
