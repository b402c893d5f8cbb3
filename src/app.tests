import ./starter

test "a refusal replaces the notice before it, even with no key between them" {
  var state = App.new(starter.first_template)
  state.undo()
  state.redo()
  state.dissolve_block()
  expect state.notice == "Select a block first."
}

type Step =
  | move(Direction)
  | select(u8)
  | next_cell
  | split_off
  | realign
  | toggle_double
  | remove
  | combine
  | widen
  | undo
  | redo

test "undo and redo agree with a plain list of templates" (steps: List<Step>) {
  var state = App.new(starter.first_template)
  var history: List<Template> = [starter.first_template], now = 0
  for step in steps.first_items(40) {
    match step {
      :move(direction) => state.move(direction)
      :select(entry) => state.select_entry(entry % 27)
      :next_cell => state.step_cell(1)
      :split_off => state.split_off()
      :realign => state.realign()
      :toggle_double => state.toggle_double()
      :remove => state.remove()
      :combine => if not state.review.offers.is_empty() { state.accept_offer(0) }
      :widen => state.set_width(state.template.width + 1)
      :undo => {
        state.undo()
        now = max(now - 1, 0)
      }
      :redo => {
        state.redo()
        now = min(now + 1, history.size - 1)
      }
    }

    if step is not (:undo | :redo) and state.template.value != history[now] {
      now += 1
      history = history[..now] + [state.template.value]
    }

    expect state.template.value == history[now]
    expect state.has_unsaved_changes() == (history[now] != starter.first_template)
  }
}
