// Draws the outline, with an item for each row or block.
import extra/term_ui as ui
import extra/tui { Run, Style }
import ./app { App }
import ./outline { Cell, Entry }
import ./required { Flag }

const block_style = Style { color: :magenta, bold: true }
const selected_cell_style = Style { color: :yellow, bold: true, underline: true }
const flag_style = Style { color: :red, bold: true }
const muted = Style { dim: true }

pub fn show(edit state: App) {
  ui.panel("Outline", height: :fill, () => {
    if state.entries().is_empty() {
      ui.text("The outline is empty. Press r to add a row.", style: muted)
    }

    hiders = state.template.outline.hiders(state.sample())
    selected = ui.list("outline", state.entries().size, state.selected.entry, at => {
      selected_cell = if at == state.selected.entry { state.selected.cell } else { none }
      show_entry(
        state.entries()[at],
        selected_cell,
        state.review.flags,
        is_hidden: hiders[at] is not none,
      )
    })

    state.select_entry(selected)
  })
}

// An entry that the previewed sample doesn't print is dimmed.
fn show_entry(entry: Entry, selected_cell: Size?, flags: [Flag], is_hidden: Bool) {
  ui.row(style: Style { dim: is_hidden }, () => {
    ui.label(
      "│ ".repeat(entry.depth),
      style: Style { color: block_style.color },
      width: :at_most(12),
    )
    match entry.part {
      :block(condition) => ui.label("▾ {condition.title}", style: block_style)
      :divider => ui.label("------------")
      :blank => ui.label("(blank line)")
      :row(row) => {
        ui.styled_text(cell_runs(row.cells, selected_cell, flags), width: :fill)
        ui.label(" {row.align}", style: muted)
      }
    }
  })
}

fn cell_runs(cells: [Cell], selected: Size?, flags: [Flag]) -> List<Run> {
  var runs = List<Run>()
  for at, cell in cells {
    if at > 0 { runs.push(Run { text: " " }) }
    if flags.any(flag => cell.field == flag.field) {
      runs.push(Run { text: "✗", style: flag_style })
    }

    name = cell_name(cell)
    runs.push(
      if at == selected {
        Run { text: "»{name}«", style: selected_cell_style }
      } else {
        Run { text: if cell.field is none { name } else { "[{name}]" } }
      }
    )
  }

  runs
}

fn cell_name(cell: Cell) -> Text {
  if cell.field is some(field) { field.title } else { "\"{cell.text}\"" }
}
