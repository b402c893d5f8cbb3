// Helpers for tests, which type into the view. A Session runs it with no terminal.
import extra/term_ui as ui
import extra/tui { Frame }
import ./app { App }
import ./starter
import ./template { Template }
import ./view

pub data Driver { state: App, session: ui.Session }

pub fn Driver.new(take state: App, size: (Int, Int) = (80, 24)) -> Driver {
  Driver { state, session: ui.Session.new(size) }
}

// Starts from the sample template.
pub fn start(size: (Int, Int) = (80, 24)) -> Driver { start_with(starter.first_template, size) }

pub fn start_with(take template: Template, size: (Int, Int) = (80, 24)) -> Driver {
  Driver.new(App.new(template), size)
}

// Types the keys, and returns the screen with its styles.
pub fn Driver.frame_after(edit self, keys: Str) -> Frame {
  @session.send_keys(keys)
  edit state = @state
  @session.render((edit provider) => with ui.View = edit provider { view.show(edit state) })
}

// Types the keys, and returns the text on the screen.
pub fn Driver.press(edit self, keys: Str) -> Text { @frame_after(keys).text() }

// Types the keys, and returns the text of what's highlighted.
pub fn Driver.highlight_after(edit self, keys: Str) -> Text {
  ui.highlighted_text(@frame_after(keys))
}

pub fn screen_after(keys: Str, size: (Int, Int) = (80, 24)) -> Text {
  var driver = start(size)
  driver.press(keys)
}

pub fn state_after(keys: Str) -> App {
  var driver = start()
  _ = driver.press(keys)
  driver.state
}
