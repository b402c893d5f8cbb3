// What each key does while no dialog is open.
import extra/term_ui as ui
import ./app { App }
import ./paper

pub table Command | key: Char | help: Str {
  up              | 'k'       | "select the entry above (↑)"
  down            | 'j'       | "select the entry below (↓)"
  left            | 'h'       | "select the cell before, or the row (←)"
  right           | 'l'       | "select the next cell (→)"
  move_up         | 'K'       | "move up (Shift-↑)"
  move_down       | 'J'       | "move down (Shift-↓)"
  move_left       | 'H'       | "move out of its block, or left (Shift-←)"
  move_right      | 'L'       | "move into the block above, or right (Shift-→)"
  split_off       | 'o'       | "give the cell its own row"
  undo            | 'u'       | "undo"
  redo            | 'U'       | "redo"
  next_sample     | 'n'       | "next sample"
  previous_sample | 'N'       | "previous sample"
  next_width      | 'w'       | "next standard width"
  wider           | '+'       | "one character wider"
  narrower        | '-'       | "one character narrower"
  compare         | 'v'       | "compare samples or widths"
  quit            | 'q'       | "quit"
}

// The outline's list handles Up and Down itself.
pub fn handle(edit state: App) {
  for command in Command.all {
    if ui.is_pressed(:char(command.key)) { perform(edit state, command) }
  }

  if ui.is_pressed(:left) { perform(edit state, :left) }
  if ui.is_pressed(:right) { perform(edit state, :right) }
  if ui.is_pressed(:up, mods: :shift) { perform(edit state, :move_up) }
  if ui.is_pressed(:down, mods: :shift) { perform(edit state, :move_down) }
  if ui.is_pressed(:left, mods: :shift) { perform(edit state, :move_left) }
  if ui.is_pressed(:right, mods: :shift) { perform(edit state, :move_right) }
}

fn perform(edit state: App, command: Command) {
  state.notice.clear()
  match command {
    :up => state.select_entry(state.selected.entry - 1)
    :down => state.select_entry(state.selected.entry + 1)
    :left => state.step_cell(-1)
    :right => state.step_cell(1)
    :move_up => state.move(:up)
    :move_down => state.move(:down)
    :move_left => state.move(:left)
    :move_right => state.move(:right)
    :split_off => state.split_off()
    :undo => state.undo()
    :redo => state.redo()
    :next_sample => state.step_sample(1)
    :previous_sample => state.step_sample(-1)
    :next_width => state.set_width(paper.next_width(state.template.width))
    :wider => state.set_width(state.template.width + 1)
    :narrower => state.set_width(state.template.width - 1)
    :compare => state.switch_comparison()
    :quit => ui.quit()
  }
}
