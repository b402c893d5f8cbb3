// These tests run the real main on a simulated machine, beside another run or a failing disk.
import sim
import tasks
import extra/tui
import server/scenarios {
  HostProcess, becomes_true, read_file, remove_file, start_command, write_file,
}
import ./keystrokes { hide_original_receipt, hide_total }
import ./main
import ./starter
import ./template

pub fn screen(designer: HostProcess) -> Text {
  var pane = tui.Pane.new(80, 24, 0)
  _ = pane.push(designer.terminal_output().bytes)
  pane.frame(0).text()
}

// Types the keys, and waits for the screen to show the text.
pub fn press(designer: HostProcess, keys: Str, expected: Str) {
  designer.type_text(keys)
  expect becomes_true(5s, () => screen(designer).contains(expected))
}

fn saved_width() -> Int {
  template.from_json(read_file("till.json") else panic("the file is gone")).width
}

fn with_saved_template(scene: fn()) {
  saved = starter.first_template.to_json()
  scenarios.run(main.main, autostart: false, files: [("till.json", saved.bytes)], scene)
}

test "a mark for double width is saved, and opened again" with scenarios {
  with_saved_template(() => {
    first = start_command("till.json", has_terminal: true)
    press(first, "nnd", "19 lines")
    marked = screen(first)
    press(first, "s", "Saved.")
    first.type_text("q")
    expect first.wait_for_exit(5s) is not none

    second = start_command("till.json", has_terminal: true)
    press(second, "nn", "19 lines")
    expect marked.contains("2x center") and marked.contains("L I G H T H O U S E")
    expect screen(second).trim_end() == marked.trim_end().trim_suffix("unsaved").trim_end()
  })
}

test "of two designers who save at once, one is asked before overwriting the other" with scenarios {
  with_saved_template(() => {
    wider = start_command("till.json", has_terminal: true)
    narrower = start_command("till.json", has_terminal: true)
    press(wider, "+", "33 wide")
    press(narrower, "-", "31 wide")

    wider.type_text("s")
    narrower.type_text("s")
    expect becomes_true(
      5s,
      () => [wider, narrower].any(each => screen(each).contains("has changed")),
    )
    (first, second) = if screen(wider).contains("has changed") {
      (narrower, wider)
    } else {
      (wider, narrower)
    }

    press(first, "", "Saved.")
    first_width = saved_width()
    expect first_width == if first == wider { 33 } else { 31 }

    press(second, "y", "Saved.")
    expect saved_width() == if second == wider { 33 } else { 31 }
  })
}

test "someone else's change is overwritten only after a y, which counts once" with scenarios {
  with_saved_template(() => {
    designer = start_command("till.json", has_terminal: true)
    press(designer, "+", "33 wide")
    write_file("till.json", "their work")

    // Neither Enter nor a second s is taken for an answer.
    press(designer, "s", "has changed")
    designer.type_text("\rsn")
    press(designer, "\x1b", "unsaved")
    expect becomes_true(5s, () => not screen(designer).contains("has changed"))
    press(designer, "q", "before quitting")
    press(designer, "s", "has changed")
    expect read_file("till.json") == "their work"

    designer.type_text("\x1b")
    expect becomes_true(5s, () => not screen(designer).contains("has changed"))
    press(designer, "s", "has changed")
    press(designer, "y", "Saved.")
    expect saved_width() == 33

    write_file("till.json", "more of their work")
    press(designer, "+s", "has changed")
    expect read_file("till.json") == "more of their work"
  })
}

test "a file that has appeared or gone since the start is asked about too" with scenarios {
  with_saved_template(() => {
    appeared = start_command("new.json", has_terminal: true)
    press(appeared, "+", "33 wide")
    write_file("new.json", "their work")
    press(appeared, "s", "has changed")
    expect read_file("new.json") == "their work"

    gone = start_command("till.json", has_terminal: true)
    press(gone, "+", "33 wide")
    remove_file("till.json")
    press(gone, "s", "has changed")
    expect read_file("till.json") is none
  })
}

test "a save doesn't replace an overwrite that's made at the same moment" with scenarios {
  with_saved_template(() => {
    wider = start_command("till.json", has_terminal: true)
    narrower = start_command("till.json", has_terminal: true)
    press(wider, "+", "33 wide")
    press(narrower, "-s", "Saved.")
    press(narrower, "-", "30 wide")
    press(wider, "s", "has changed")

    simulate(only: [:slow], () => {
      sim.set_max_delay(1s)
      wider.type_text("y")
      narrower.type_text("s")
      expect becomes_true(10m, () => screen(wider).contains("Saved."))
      expect becomes_true(
        10m,
        () => ["Saved.", "has changed"].any(text => screen(narrower).contains(text)),
      )
    })

    // Only `wider` was told to overwrite. So it went second, or else `narrower` is asking.
    expect saved_width() == 33
  })
}

// Returns what a designer leaves on the terminal when it ends, all of which is from standard error.
fn left_behind(designer: HostProcess) -> Text {
  expect designer.wait_for_exit(5s) == 0
  expect screen(designer).trim() == designer.stderr().trim()
  designer.stderr().trim()
}

test "however I save, I can read afterward what's missing or at risk" with scenarios {
  (edits, said) = each(
    ("d", "Saved."),
    (hide_total, "Saved, with 1 required field missing."),
    (hide_original_receipt, "Saved, with 1 required field at risk."),
    (hide_total + hide_original_receipt, "Saved, with 1 required field missing and 1 at risk."),
  )
  (is_leaving, has_changed) = (each(false, true), each(false, true))

  with_saved_template(() => {
    designer = start_command("till.json", has_terminal: true)
    press(designer, "+" + edits, "33 wide")
    if has_changed { write_file("till.json", "their work") }
    if is_leaving { press(designer, "q", "before quitting") }
    if has_changed { press(designer, "s", "has changed") }
    designer.type_text(if has_changed { "y" } else { "s" })
    if not is_leaving {
      press(designer, "", said)
      designer.type_text("q")
    }

    is_printed = is_leaving and said != "Saved."
    expect left_behind(designer) == if is_printed { "receipt-designer: {said}" } else { "" }
    expect saved_width() == 33
  })
}

test "discarding my changes prints nothing, even after a save that warned" with scenarios {
  with_saved_template(() => {
    designer = start_command("till.json", has_terminal: true)
    press(designer, hide_total + "s", "1 required field missing")
    press(designer, "+q", "before quitting")
    designer.type_text("d")
    expect left_behind(designer) == "" and saved_width() == 32
  })
}

test "whatever fails, the file holds the old template or the new one" with scenarios {
  with_saved_template(() => {
    var is_confirmed = false
    simulate(() => {
      designer = start_command("till.json", has_terminal: true)
      designer.type_text("+s")
      is_confirmed = becomes_true(5s, () => screen(designer).contains("Saved."))
      designer.signal(:kill)
    })

    expect saved_width() == 33 or (saved_width() == 32 and not is_confirmed)
  })
}

// Returns the width of the template that a stopped designer says it has put aside.
fn rescued_width(designer: HostProcess) -> Int? {
  expect designer.wait_for_exit(10m) is not none
  (_, rest) = (designer.terminal_output() + designer.stderr()).cut_text("changes are in ")
  template.from_json(try read_file((try rest).lines()[0])).width
}

test "two designers who are stopped at once both have their changes put aside" with scenarios {
  with_saved_template(() => {
    wider = start_command("till.json", has_terminal: true)
    narrower = start_command("till.json", has_terminal: true)
    press(wider, "+", "33 wide")
    press(narrower, "-", "31 wide")

    wider.signal(:hup)
    narrower.signal(:hup)
    expect (rescued_width(wider), rescued_width(narrower)) == (33, 31)
  })
}

type Stop = ctrl_c | hang_up | terminate
type Pause = Int where 0 <= it <= 3

test "however and whenever designers are stopped, each one's changes are put aside" (
  stops: [(Stop, Pause); 4],
) with scenarios {
  with_saved_template(() => {
    designers = List.filled_by(stops.size, _ => start_command("till.json", has_terminal: true))
    for at, designer in designers { press(designer, "+".repeat(at + 1), "{33 + at} wide") }

    for at, (stop, pause) in stops {
      _ = tasks.sleep(1ms * pause)
      match stop {
        :ctrl_c => designers[at].type_text("\x03")
        :hang_up => designers[at].signal(:hup)
        :terminate => designers[at].signal(:term)
      }
    }

    for at, designer in designers { expect rescued_width(designer) == 33 + at }
    expect saved_width() == 32
  })
}
