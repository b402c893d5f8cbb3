import ./starter

test "a refusal replaces the notice before it, even with no key between them" {
  var state = App.new(starter.first_template)
  state.undo()
  state.redo()
  state.dissolve_block()
  expect state.notice == "Select a block first."
}
