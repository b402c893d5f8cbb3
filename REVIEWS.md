# Reviews
The three bugs below have been fixed, and the owner has settled the questions. README.md and NOTES.md say
what holds today.

## 2027-01-09, after double width was added
Two bugs were found, both with numbers that are typed in a text. None was found with an amount field, a
flag, a risk or saving. Each input below starts from the sample template, and `www` sets the width to 24.

### Bugs
**1. A price that's typed in a text is split across lines.** SPEC.md says that an amount is never cut or
split. NOTES.md counts a typed number with a `$` or two decimals as a price, and says that a word isn't
broken "inside a price or a number that fits on a line". For each case, press `www`, `r` and Enter, type
the text, and press Enter, and then `d` if the row is to be marked. Nothing warns of any of them.

| Text | Marked | The right answer | What's printed |
|-|-|-|-|
| `Tips: 5.00,10.00,15.00,20.00,25.00` | no | 25.00 whole, on one line | `5.00,10.00,15.00,20.00,2`, and then `5.00` |
| `Refund:-€12.50` | yes | -€12.50 whole, on one line | `Refund:-€`, and then `12.50` without its sign |
| `Change:12.50$` | yes | 12.50$ whole, on one line | `Change:12.50`, and then `$` |
| `1,249,992.00$` | yes | one line at normal width, as for `$1,249,992.00` | `1,249,992.00`, and then `$`, at double width |

**2. A marked row ignores its mark if it has a dotted phone number, and the paper estimate is too low.**
- Input: set the Address of "Small credit" to `Tel. 01.42.68.53.00`, go back to the outline, and press
  `www`, `j` and `d`.
- The right answer: the row prints at double width, on three lines. The receipt has 15 lines, and paper at
  24 wide is 153.9 m, as it is with `Tel. 01-42-68-53-00`. NOTES.md lets a mark give way only to an amount
  or a price, and a phone number is neither.
- What it did: the outline shows `2x`, but the row prints at normal width on one line, with no warning.
  The receipt has 13 lines, and paper is 145.5 m.
- The same happens with a Terminal of `192.168.100.12` at width 24, and the text `2027.01.09` at width 18.

### For the owner to decide
The first five are gaps that README.md or NOTES.md names. Each of these was seen.
- **Should the checks warn when a mark gives way?** On narrow paper, a marked [Total] prints at normal width
  for "Large sale". You only find out by previewing that sample. NOTES.md asks this too.
- **Should a price with a space in it stay whole?** On a marked row at width 24, `Fee of 1 250,00` prints
  `Fee of 1` and then `250,00`. `Minimum is $ 12.50` wraps after its `$`, even with a no-break space.
- **Should a price with no `$` and no decimals stay whole?** On such a row, `¥1,249,992,000` leaves its last
  `0` on a line of its own, and `合計１，２４９円です` breaks between `４` and `９`.
- **Should rescued changes have a second place to go?** If unsaved-receipts/ can't be made and the terminal
  is closed, they're lost.
- **Is five seconds enough for the rescue?** With 70,000 sales a key took 8 s, and a SIGTERM during one
  lost the unsaved changes. With 5,000 sales, several edits and a save took under a second together.
- **Should a range of prices break before its dash?** On a marked row at width 24,
  `Gift cards $10.00-$500.00` prints `$10.00` and then `-$500.00`, which reads as a refund.

### What was tried
All of it was with the built program, in a terminal.
- 210 runs of 70 random actions each, with marks, moves, blocks, offers, risks, changes to sales, undo and
  redo, at widths from about 18 to 80. A separate model agreed with the previewed receipt's text and
  amounts, and with the numbers of flags and risks. The paper estimate agreed with the previewed line
  counts. Nothing panicked.
- Prices, ranges, dates, phone numbers, dot leaders, emoji, accents, Thai, Arabic, Korean, Japanese and
  escape codes in texts. Pasting into the outline and into an amount. Small windows, and resizing.
- Files that are cut short, empty or doubled, or have a repeated name or an amount finer than a cent. Each
  is refused with a reason.
- Saving through links, into a missing folder, and from two runs at once. Ctrl-C, closing the terminal,
  and opening the rescued file. A save leaves a second hard link with the old template.
- A row of 5,000 cells, a word of 100,000 digits, 5,000 nested blocks and 5,000 sales, each about a second
  or less for a few keys. 3,000 edits and 1,000 undos took 5 s.

Not tried: a real printer, a full disk, or another program's write in the instant of a save.

## 2027-01-09, a second look at the same code
One new bug was found, a small one. The two above are still open. Each input starts from the sample
template, in an 80 by 24 window.

### Bugs
**3. Saving on the way out gives no warning that a required field is missing or at risk.**
- Input: select [Total] and press `L`, so that it slips into "If tipped". Press `q`, and then `s` for
  "save and quit".
- The right answer: a warning that the saved template lacks a required field. NOTES.md says that such a
  template "can be saved, with a warning of each", and `s` by itself says "Saved, with 1 required field
  missing."
- What it did: it saved a template that prints no total in eight of the ten samples, and exited with 0.
  Neither the question nor the save gave a warning, and nothing was printed afterward. The flag was only
  in the checks and the preview, where it had been before `q`.
- It's the same after `q`, `s` and `y` over a file that has changed, and for a field that's at risk, as
  when [Original receipt] is put in a new "If signed" block.

**More cases of bug 1.** Press `www`, `r` and Enter, type the text, and press Enter and `d`. Each price
would fit on a line of its own.

| Text | The right answer | What's printed |
|-|-|-|
| `Rabatt:1'299.50` | 1'299.50 whole | `Rabatt:1'`, and then `299.50` |
| `Refund:12.50-` | 12.50- whole | `Refund:12.50`, and then its sign |
| `Refunded:−$12.50`, with the minus U+2212 | −$12.50 whole | `Refunded:−`, and then `$12.50` |

### For the owner to decide
Each of these was seen.
- **Is it all right that another program's write can be lost during a save?** README.md names this gap.
  Of 200 writes that were aimed at the 6 ms after `s`, 3 were overwritten without a question.
- **Should rescued changes be as private as their template?** A save keeps a file's mode of 600, but the
  copy in unsaved-receipts/ got 644. It holds the sample sales, with any real cardholders' names.
- **Should flags leave the outline more room?** At width 53, with three flags and a risk, the outline has
  two lines of an 80 by 24 window. Risks give way to the outline, but flags don't.

### What was tried
All of it was with the built program, in a terminal.
- 40 random templates with no marks, in this build and in the one before double width: the screens were
  the same. With every row marked, they printed just as on paper half as wide, at widths of 36 to 80.
- 14 offers in random templates with marks, and shares up to 4,294,967,295. Each saved what it said, and
  undo took it back.
- 60 runs of 400 random keys, clicks, drags, wheel turns, pastes and resizes, down to a single row.
  Nothing panicked. Clicking or dragging behind a dialog doesn't change what's being edited.
- Ctrl-Z, followed by `fg`, `bg`, `kill`, leaving the shell or closing the terminal. SIGQUIT, two signals
  together, and Ctrl-C three times or at the question about quitting. The changes were rescued each time.
  SIGUSR1 ends the program with no rescue.
- A write that fails partway, under a limit on file size, and a file that's replaced by a folder. The
  save says why it failed and doesn't quit. Under the limit the old file stays, and the rescue is printed.
- Files with a byte-order mark, Latin-1, amounts such as `1e3`, or unknown names and wrong values at
  several depths. A folder, a pipe, and very long or non-UTF-8 names as the file. Redirected input and output.
- Hindi, half-width katakana and a soft hyphen on a marked row. Tabs, line breaks and escape codes in a
  sale that's opened and saved again.

Not tried: a real printer, a disk that's really full, or a file that the user may not write.
