// receipt-designer [FILE]
//
// Designs a payment receipt for a narrow roll of paper.
import cli
import io
import json
import screen_io { ScreenIo }
import system
import tasks
import terminal
import extra/term_ui as ui
import ./app { App, Save }
import ./storage { TemplateFile }
import ./view

claim never uses files except [storage.open, TemplateFile.save, storage.save_aside]
claim never uses TemplateFile.save except [carry_out]
claim never uses App.mark_saved except [carry_out]

// Designs a payment receipt. Its template is kept in FILE, or else in receipt.json.
data Options { file: cli.File? }

Options is cli.Cli { file as "FILE" }

// How long the program has to finish after a signal such as SIGTERM.
const time_to_stop = 5s

type State {
  app: App,
  file: TemplateFile,
  // The status line goes with the screen, so a save on the way out leaves its warning here.
  parting_warning: Text? = none,
}

// If the save fails, the program keeps running, so that the work isn't lost.
fn carry_out(request: Save, edit state: State) {
  claim before TemplateFile.save(_, template, overwrites) {
    template == (old state).app.template.value and overwrites == request.overwrites
  }

  claim before App.mark_saved(_) { TemplateFile.save returned _ }
  claim before ui.quit() { TemplateFile.save returned _ }

  state.file.save(state.app.template, request.overwrites) catch e {
    if e.reason is :changed { return state.app.open(:confirm_overwrite(request)) }
    return state.app.notify("Not saved: {e}")
  }

  state.app.mark_saved()
  if request.then_quits {
    state.parting_warning = state.app.review.save_warning()
    ui.quit()
  }
}

// Takes over the terminal, runs the view until it ends, and then puts the terminal back.
fn run_on_screen(edit state: State) -> ui.Ending {
  (ending, received) = terminal.full_screen(time_to_stop, screen => with ScreenIo = screen.io() {
    ui.run(edit state, (edit draft, edit provider) => with ui.View = edit provider {
      // After a signal, keys that are still waiting mustn't use up the time to stop.
      if not tasks.yield_now() { return }

      view.show(edit draft.app)
      if draft.app.requested_save.take() is some(request) { carry_out(request, edit draft) }
    })
  })

  // If a signal stopped the program, it exits by that signal once main has returned.
  if received is some(signal) { Signals.exit_with_signal(signal) }
  ending
}

fn print_parting_warning(state: State) {
  warning = state.parting_warning else return
  Log.line("receipt-designer: {system.unquoted_line(warning)}")
}

// The designer wasn't asked about these changes, so they're neither dropped nor put in their file.
fn rescue_changes(interrupted: App) {
  if not interrupted.has_unsaved_changes() { return }
  path = storage.save_aside(interrupted.template) catch e {
    Console.print(interrupted.template.to_json())
    return Log.line("receipt-designer: can't keep your unsaved changes, so they're printed: {e}")
  }

  Log.line("receipt-designer: your unsaved changes are in {path.display()}")
}

pub fn main() -> u8 {
  options = cli.read<Options>("receipt-designer") catch e { return cli.report(e) }
  path: Path = if options.file is some(file) { file.path() } else { "receipt.json" }
  (file, template) = storage.open(path) catch e {
    return match e {
      io.Error(problem) => io.report(1, "receipt-designer: {problem}")
      json.Error(problem) =>
        io.report(1, "receipt-designer: that isn't a valid template: {problem}")
    }
  }

  var state = State { app: App.new(template), file }
  ending = run_on_screen(edit state) catch e {
    print_parting_warning(state)
    rescue_changes(state.app)
    return io.report(1, "receipt-designer: can't use the terminal: {e}")
  }

  print_parting_warning(state)
  match ending {
    :quit => 0
    :interrupted => {
      rescue_changes(state.app)
      130  // as a shell reports Ctrl-C
    }
  }
}
