// These tests run the real main on a fake terminal. Time is simulated, so waiting takes no time.
import file_details
import io
import sockets { FakeSignals }
import system { FakeDisk, FakeEnv, FakeLog, FakeStdin, FakeStdout }
import unix { FakeTerminal }
import ./keystrokes { hide_original_receipt, hide_total, to_detail }
import ./sale { Sale }
import ./starter
import ./template { Template }

with Env = FakeEnv.new(),
  Fs, Disk, FileInfo, FileControl = FakeDisk.new(),
  Log = FakeLog.new(),
  Signals = FakeSignals.new(),
  Stdin = FakeStdin { input: [], stays_open: true },
  Stdout, Console = FakeStdout.new(),
  Terminal = FakeTerminal.new()

// Types each group of keys a second after the one before, and returns the exit code.
fn run_typing(groups: [Str]) -> u8 {
  // If a key were lost, the program would rightly keep running.
  run_as_written()
  for at, keys in groups { Stdin.after(1s * (at + 1), keys) }
  main()
}

fn saved_in(name: Str) -> Template? { template.from_json(try Fs.files.get(name)) }

fn at_width(width: Int) -> Template { Template { ..starter.first_template, width } }

fn rescued() -> List<Template> {
  Fs.files.keys()
    .filter(name => name.starts_with("unsaved-receipts/"))
    .filter_map(name => saved_in(name))
}

test "q quits, and the terminal is put back" {
  expect run_typing(["+-", "q"]) == 0 and Terminal.mode is :normal
  expect Stdout.out.contains("CORNER CAFE") and Fs.files.is_empty()
}

test "a template is saved, and opened again" {
  Env.arguments = ["till.json"]
  expect run_typing(["+s", "+s", "q"]) == 0 and saved_in("till.json") == at_width(34)
  expect run_typing(["+s", "q"]) == 0 and saved_in("till.json") == at_width(35)
}

test "a sale that was copied and changed is saved, and opened again" {
  retype_in_a_copy = "Sc\r" + to_detail(:terminal) + "\r\x15LANE-0412\r"
  expect run_typing([retype_in_a_copy, "\x1b", "\x1b", "s", "q"]) == 0
  duplicate = Sale { ..starter.sales[0], name: "Small credit 2", share: 0, terminal: "LANE-0412" }
  edited = Template {
    ..starter.first_template,
    sales: starter.sales[..1] + [duplicate] + starter.sales[1..],
  }

  expect saved_in("receipt.json") == edited

  Stdout.out.clear()
  expect run_typing(["Sj\r", "\x1b", "\x1b", "q"]) == 0
  expect ["of 12", "4 rows to combine", "136.4 m", "LANE-0412"].all(
    text => Stdout.out.contains(text)
  )
}

test "quitting asks about unsaved changes" {
  expect run_typing(["+q", "d"]) == 0 and Fs.files.is_empty()
  expect run_typing(["+q", "\x1b", "+q", "s"]) == 0 and saved_in("receipt.json") == at_width(34)
}

test "a template that lacks a required field is saved with a warning" {
  expect run_typing(["xs", "q"]) == 0 and Stdout.out.contains("1 required field missing")
}

test "a template with a field at risk is saved with a warning, and with no more sales" {
  expect run_typing([hide_original_receipt + "s", "q"]) == 0
  expect Stdout.out.contains("Saved, with 1 required field at risk.")
  expect saved_in("receipt.json")?.sales == starter.sales
}

test "a save on the way out leaves its warning behind" {
  expect run_typing([hide_total + "q", "s"]) == 0 and saved_in("receipt.json") is not none
  expect Log.lines == ["receipt-designer: Saved, with 1 required field missing."]
}

test "a save that fails doesn't quit" {
  Fs.free_bytes = 0
  expect run_typing(["+q", "s", "\x03"]) == 130
  expect Stdout.out.contains("Not saved") and Stdout.out.contains(`"width": 33`)
}

test "a file that isn't a template is left alone" {
  Fs.files["receipt.json"] = copy "shopping list".bytes
  expect run_typing(["sq"]) == 1 and Fs.files["receipt.json"] == "shopping list"
  expect Log.lines.any(line => line.contains("isn't a valid template"))
}

test "Ctrl-C isn't a success, and unsaved changes are put aside" {
  expect run_typing(["\x03"]) == 130 and Fs.files.is_empty()
  expect run_typing(["s+", "\x03"]) == 130
  expect saved_in("receipt.json") == at_width(32) and rescued() == [at_width(33)]
}

test "after a signal, the terminal is put back and unsaved changes are put aside" {
  signal: unix.SignalKind = each(:term, :hup)
  Signals.after(2s, signal)
  _ = run_typing(["+"])
  expect Terminal.mode is :normal and Signals.exit_signal == signal and rescued() == [at_width(33)]
}

test "it says so if there's no terminal" {
  Terminal.attached = false
  expect main() == 1 and Log.lines.any(line => line.contains("can't use the terminal"))
}

fn mode_of(path: Path) -> Int? { (try file_details.metadata(path, follow: true)).mode & 0o777 }

test "nobody else can read a rescued copy, and a save keeps the template's mode" {
  mode = each(0o600, 0o644, 0o666)
  Fs.default_umask = each(0o022, 0)
  io.save("receipt.json", starter.first_template.to_json())
  file_details.chmod("receipt.json", mode)

  is_ctrl_c = each(true, false)
  if not is_ctrl_c { Signals.after(2s, :term) }
  _ = run_typing(if is_ctrl_c { ["+sd", "\x03"] } else { ["+sd"] })

  [name] = io.list_names("unsaved-receipts") else panic("there's one copy")
  expect mode_of("unsaved-receipts/{name}") == 0o600
  expect rescued().map(kept => kept.outline.entries[0].is_double()) == [true]
  expect mode_of("receipt.json") == mode and saved_in("receipt.json") == at_width(33)
}
