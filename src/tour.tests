// Follows the example in README.md, with the real main.
import server/scenarios { read_file, start_command }
import ./keystrokes { down }
import ./main
import ./saving { press, screen }
import ./template

const home = "\x1b[H"

const combined_receipt: List<Text> = [
  "│          CORNER CAFE           │",
  "│       12 Mill St, Dover        │",
  "│--------------------------------│",
  ">2027-01-09   08:15    Term T0412│",
  "│No.                       004217│",
  "│          CREDIT SALE           │",
  "│VISA                    ****4242│",
  "│Auth                      A81C07│",
  "│--------------------------------│",
  "│TOTAL                      $4.75│",
  "│           Thank you!           │",
  "│         Customer copy          │",
]

test "the example runs as it's shown" with scenarios {
  scenarios.run(main.main, autostart: false, () => {
    designer = start_command("till.json", has_terminal: true)
    press(designer, down.repeat(15) + "L", "✗ Total is missing from 8 samples: inside")
    expect not screen(designer).contains("$4.75")

    press(designer, home + "!", "Required fields that are missing")
    press(designer, "\r", "│ ✗»Total«")
    press(designer, "hH", "✓ No required field is missing")
    expect screen(designer).contains("32 wide: 136.4 m")

    press(designer, home + "c", "Date, Time + Terminal")
    expect screen(designer).lines().any(line => {
      line.contains("Date, Time + Terminal") and line.contains("saves 7.5 m")
    })

    press(designer, "\r", "32 wide: 128.9 m")
    for at, line in combined_receipt { expect screen(designer).lines()[3 + at].contains(line) }

    press(designer, "s", "Saved.")
    designer.type_text("q")
    expect designer.wait_for_exit(5s) == 0
    saved = template.from_json(read_file("till.json") else panic("it wasn't saved"))
    expect saved.outline.entries[3].cells().map(cell => cell.name()) == ["Date", "Time", "Terminal"]
  })
}
