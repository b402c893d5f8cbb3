// What each key does while no dialog is open.
import extra/term_ui as ui
import ./app { App }
import ./paper

pub table Command | key: Char | help: Str {
  up              | 'k'       | "select the entry above (↑)"
  down            | 'j'       | "select the entry below (↓)"
  left            | 'h'       | "select the cell before, or the row (←)"
  right           | 'l'       | "select the next cell (→)"
  next_sample     | 'n'       | "next sample"
  previous_sample | 'N'       | "previous sample"
  next_width      | 'w'       | "next standard width"
  wider           | '+'       | "one character wider"
  narrower        | '-'       | "one character narrower"
  compare         | 'v'       | "compare samples or widths"
  quit            | 'q'       | "quit"
}

// The outline's list handles Up and Down itself.
pub fn handle(edit state: App) {
  for command in Command.all {
    if ui.is_pressed(:char(command.key)) { perform(edit state, command) }
  }

  if ui.is_pressed(:left) { perform(edit state, :left) }
  if ui.is_pressed(:right) { perform(edit state, :right) }
}

fn perform(edit state: App, command: Command) {
  state.notice.clear()
  match command {
    :up => state.select_entry(state.selected.entry - 1)
    :down => state.select_entry(state.selected.entry + 1)
    :left => state.step_cell(-1)
    :right => state.step_cell(1)
    :next_sample => state.step_sample(1)
    :previous_sample => state.step_sample(-1)
    :next_width => state.set_width(paper.next_width(state.template.width))
    :wider => state.set_width(state.template.width + 1)
    :narrower => state.set_width(state.template.width - 1)
    :compare => state.switch_comparison()
    :quit => ui.quit()
  }
}
