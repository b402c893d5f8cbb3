# Narrow Receipt Designer

A full-screen terminal program for designing a payment receipt. You nest fields into rows, and rows
into blocks that print only for some sales. After every move it wraps and aligns the sample receipts,
flags required fields that are missing from any of them, warns of those that another kind of sale would
lose, estimates the paper used per thousand sales, and offers short rows that could share a line.

    stet build
    tmp/main till.json

That opens till.json, or starts from a sample template if there's no such file yet. With no name, it
uses receipt.json. A wider window shows more receipts side by side.

| Keys | |
|-|-|
| Arrows, or `h` `j` `k` `l` | Select a row or a block. Right and Left select a cell in the row. |
| Shift and an arrow, or `H` `J` `K` `L` | Move it. Right nests in the block above, and Left leaves a block. A cell moves along its row, or to the next row up or down. |
| `f` `r` `b` | Add a field or a text to the row, add a row, or put the selection in a new block. |
| `e` `a` `o` | Edit a label, text or condition, change the alignment, or give a cell its own row. |
| `d` | Mark the row for double width, or take the mark off. |
| `x` `B` `u` `U` | Delete, remove a block but keep its contents, undo, redo. |
| `n` `N` `w` `+` `-` `v` | Choose the sample and the width, and whether to compare samples or widths. |
| `p` | Preview the next part of a row that's taller than the window. |
| `!` `c` `m` | Go to a field that's missing or at risk, combine rows, or change the mix of sales. |
| `S` | List the sample sales. There Enter opens one, `c` copies it and `x` deletes it. |
| `s` `q` `?` | Save, quit, list the keys. |

To try it, select `[Total]` and press `L`. It slips into "If tipped", and is flagged as missing from
eight samples. Press `u` to undo that, and then `c` and Enter to combine two rows and save some paper.

A row that's marked `2x` prints at double width, so its lines hold half as much, and the preview spaces
them out. On a receipt where one of its amounts would be wider than half the paper, it prints at normal
width instead, since an amount is never split. To see that, mark `[Total]` and preview "Large sale" on
paper of 24.

The template is JSON, and holds the sample sales too. To preview your own merchants and amounts, press
`S` and open a sale. Enter changes the selected line, and Esc goes back. Type an amount as `1299`,
`1,299.5` or `-$1,299.50`, and empty a tip or a subtotal to remove it. Back at the outline, `u` undoes
each change.

The samples may not have every kind of sale: credit, installments or refund, tipped or not, and signed
or not. So a required field is *at risk* if no sample lacks it, but one of those twelve kinds would.
The checks show that with a `?`. Choosing it under `!` adds a sample sale of that kind, and the risk
becomes a flag.

## Limits
- A price that's typed in a text with any space in it, even a no-break one, is two words. So "$ 12.50"
  or "1 250,00" may wrap at its space.
- An accent that's a character of its own takes a column. On a printer that gives it none, Thai wraps
  early and its amounts stop short of the right edge.
- Changes that are rescued after Ctrl-C or a signal go in the working folder, and not in your home
  folder. If it can't be written to they're printed, so they're lost if the terminal has closed too.

## What's proved
These hold for any outline, sales and width. They don't rule out a panic. One while you're editing
undoes the key that caused it.

**Receipts**
- No line's text is wider than the paper, with a line at double width counted twice.
- Every amount field in a printed row is in the text of one line, with its sign, commas and every digit,
  and it touches no other word.
- A printed row's text has the words of its labels, texts and values, in order, and no others. A word
  is broken only if it's wider than its line, and an amount field never is. A field with no value
  that can be seen prints nothing.
- In a word that's broken, characters that cling together, as those of a typed price do, are parted only
  if together they're wider than the line.
- A row prints at double width only if it's marked. A marked row does, with half the room rounded down,
  unless it has an amount or a typed price that's wider than that.
- Nothing is printed from inside a block whose condition fails.

**Checks**
- A field is flagged for a sample exactly when it's required there and nothing of it can be seen on
  that receipt. That's just when no printed row holds it, or the sale has no value that can be seen.
- Two rows are offered for combining exactly when they're neighbors in one block, both marked for
  double width or neither, and, joined, they take at most one line in every sample and save a line in
  some.
- Both checks cover both copies of every sale, at the chosen width. The flags, risks, offers and
  estimates that the screen draws from are those of the current template.
- If there's no flag and no risk, then for any sale that there could be, each copy prints a row that
  holds each field that it requires. If there's a sale that wouldn't, that field is flagged or at risk.
- Every risk is real: each sale of its kind requires the field on that copy, and prints no row that
  holds it. A field that's flagged isn't at risk too.

**Changes**
- A move changes only the place of what's moved, and a row that loses its last cell goes. A block keeps
  its contents and takes in no others, and every other row, divider, blank line and condition stays
  as it was, in order. The same goes for splitting a cell off. Rows keep their marks for double width,
  and a cell that's split off has the mark of the row that it left.
- A move is refused only if there's nowhere to go, and then the template doesn't change.
- Combining puts the two rows' cells in one row, in order, which has their mark and prints for the same
  samples. Nothing else in the template changes.
- Marking a row for double width changes no other row's lines, and marking it again gives back the same
  template.

**Sales**
- An amount that's accepted has the sign and every digit that were typed, with the point in the same
  place, so it's never rounded. Typing one detail of a sale changes none of its other amounts.
- Changing, copying or deleting a sale, or adding one for a risk, leaves every other sale as it was, in
  order, and the outline and the width too. A copy follows its original, and the only sale stays.
- A sale that's added for a risk is of that kind, and has a share of 0.
- The previewed sample always exists, whatever is deleted or undone.

**Saving**
- The JSON that's written for a template reads back as that template, and a save writes just that.
- Unless it's told to overwrite, a save asks that the file be replaced only if it still holds what was
  last read or written here. The template is marked as saved only once the write has succeeded, and
  carrying out a save doesn't quit before then.
- Nothing else writes a file, except that rescued changes go in a new one.

## Where the proofs stop
The claims share these definitions with the code, so they're only tested:
- Which fields a sample requires, which value each field has, what each condition means, and which
  kind a sale is.
- Which characters are spaces, how wide each is, and which can be seen. It's proved that printable
  ASCII can be, and that spaces, control characters and Unicode's ignorable characters, such as a
  zero-width space, can't. Whether a printer has a glyph for a character isn't known.
- Which characters cling together: those of a price or a number, and a letter and its accents.
- What counts as a typed price, and how wide it is. So it's only tested that one is whole on a marked row.

The proofs end at a line's characters, and at the calls that write a file. Another program's write in
the instant between a save's last look at the file and its replacing it can still be lost. Two runs of
this program take turns.

## What's only tested
- That the receipts on the screen are the printed lines, for generated templates, windows and
  selections, and when they're scrolled. That every line of a selected row can be brought into
  view, and that a dialog covers a line wholly or not at all.
- Where a row's lines break between words, how they're aligned, and what a divider looks like. That a
  marked row is laid out as on paper half as wide, and how the preview spaces it out.
- The paper estimate, the saving shown with an offer, and the reason given for a flag.
- That a field is at risk just once, for its first kind and copy, and the reason given. What the checks
  and a save say about flags and risks.
- Which ways of typing an amount are accepted, and what else may be typed in a sale. What a new payment,
  a copy or a sale for a risk starts with, and which sale is previewed after a change.
- Where a move lands. For rows and blocks, that's compared with a tree, in every nesting of up to six
  entries.
- The other edits, undo and redo, that the selection stays in the outline, the keys and the rest of
  the screen.
- That a template from before there was double width opens with no marks.
- That a save is told to overwrite only after `y`, and what's on disk when the disk fails or two
  designers save at once.
- That quitting asks about unsaved changes, and that they're rescued after Ctrl-C or a signal. One key
  that takes over five seconds, as with tens of thousands of sample sales, can outlast that rescue.

That blocks are properly nested and that no row is empty are checked at run time, on every edit and
when a file is opened.
