// Helpers for tests, which type into the view. A Session runs it with no terminal.
import extra/term_ui as ui
import ./app { App }
import ./starter
import ./view

pub data Driver { state: App, session: ui.Session }

pub fn start(size: (Int, Int) = (80, 24)) -> Driver {
  Driver { state: App.new(starter.first_template), session: ui.Session.new(size) }
}

// Types the keys, and returns the text on the screen.
pub fn Driver.press(edit self, keys: Str) -> Text {
  @session.send_keys(keys)
  edit state = @state
  @session.render((edit provider) => with ui.View = edit provider { view.show(edit state) }).text()
}

pub fn screen_after(keys: Str, size: (Int, Int) = (80, 24)) -> Text {
  var driver = start(size)
  driver.press(keys)
}

pub fn state_after(keys: Str) -> App {
  var driver = start()
  _ = driver.press(keys)
  driver.state
}

// Types the keys, and returns the text of what's highlighted.
pub fn Driver.highlight_after(edit self, keys: Str) -> Text {
  @session.send_keys(keys)
  edit state = @state
  frame = @session.render((edit provider) => with ui.View = edit provider { view.show(edit state) })
  ui.highlighted_text(frame)
}
