// What each key does while no dialog is open.
import extra/term_ui as ui
import ./app { App, Save }
import ./paper

pub table Command | key: Char | help: Str {
  up              | 'k'       | "select above (↑)"
  down            | 'j'       | "select below (↓)"
  left            | 'h'       | "select cell before, or row (←)"
  right           | 'l'       | "select next cell (→)"
  move_up         | 'K'       | "move up (Shift-↑)"
  move_down       | 'J'       | "move down (Shift-↓)"
  move_left       | 'H'       | "move out, or left (Shift-←)"
  move_right      | 'L'       | "move in, or right (Shift-→)"
  split_off       | 'o'       | "give the cell its own row"
  add_cell        | 'f'       | "add a field or text to the row"
  add_row         | 'r'       | "add a row, divider or blank"
  add_block       | 'b'       | "put this in a new block"
  dissolve_block  | 'B'       | "remove block, keep contents"
  change          | 'e'       | "edit text or condition (Enter)"
  realign         | 'a'       | "change the row's alignment"
  toggle_double   | 'd'       | "double width, on or off"
  remove          | 'x'       | "delete (Delete)"
  undo            | 'u'       | "undo"
  redo            | 'U'       | "redo"
  list_findings   | '!'       | "go to a missing field, or a risk"
  list_offers     | 'c'       | "combine short rows"
  mix             | 'm'       | "change the mix of sales"
  list_sales      | 'S'       | "edit the sample sales"
  next_sample     | 'n'       | "next sample"
  previous_sample | 'N'       | "previous sample"
  next_width      | 'w'       | "next standard width"
  wider           | '+'       | "one character wider"
  narrower        | '-'       | "one character narrower"
  compare         | 'v'       | "compare samples or widths"
  next_page       | 'p'       | "preview more of a tall row"
  save            | 's'       | "save"
  list_keys       | '?'       | "show these keys"
  quit            | 'q'       | "quit"
}

// The outline's list handles Up and Down itself.
pub fn handle(edit state: App) {
  for command in Command.all {
    if ui.is_pressed(:char(command.key)) { perform(edit state, command) }
  }

  if ui.is_pressed(:enter) { perform(edit state, :change) }
  if ui.is_pressed(:delete) { perform(edit state, :remove) }
  if ui.is_pressed(:left) { perform(edit state, :left) }
  if ui.is_pressed(:right) { perform(edit state, :right) }
  if ui.is_pressed(:up, mods: :shift) { perform(edit state, :move_up) }
  if ui.is_pressed(:down, mods: :shift) { perform(edit state, :move_down) }
  if ui.is_pressed(:left, mods: :shift) { perform(edit state, :move_left) }
  if ui.is_pressed(:right, mods: :shift) { perform(edit state, :move_right) }
}

fn perform(edit state: App, command: Command) {
  state.clear_notice()
  match command {
    :up => state.select_entry(state.selected.entry - 1)
    :down => state.select_entry(state.selected.entry + 1)
    :left => state.step_cell(-1)
    :right => state.step_cell(1)
    :move_up => state.move(:up)
    :move_down => state.move(:down)
    :move_left => state.move(:left)
    :move_right => state.move(:right)
    :split_off => state.split_off()
    :add_cell => state.open(:add(:this_row))
    :add_row => state.open(:add(:new_row))
    :add_block => state.open(:add_block)
    :dissolve_block => state.dissolve_block()
    :change => state.begin_editing()
    :realign => state.realign()
    :toggle_double => state.toggle_double()
    :remove => state.remove()
    :undo => state.undo()
    :redo => state.redo()
    :list_findings => state.list_findings()
    :list_offers => state.list_offers()
    :mix => state.open(:mix)
    :list_sales => state.open(:sales, state.sale_index())
    :next_sample => state.step_sample(1)
    :previous_sample => state.step_sample(-1)
    :next_width => state.set_width(paper.next_width(state.template.width))
    :wider => state.set_width(state.template.width + 1)
    :narrower => state.set_width(state.template.width - 1)
    :compare => state.switch_comparison()
    :next_page => state.next_page()
    :list_keys => state.open(:help)
    :save => state.requested_save = Save {}
    :quit => if state.has_unsaved_changes() { state.open(:confirm_quit) } else { ui.quit() }
  }
}
