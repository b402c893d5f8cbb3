# Narrow Receipt Designer

A full-screen terminal program for designing a payment receipt. You nest fields into rows, and rows
into blocks that print only for some sales. After every move it wraps and aligns the sample receipts,
flags required fields that are missing from any of them, warns of those that another kind of sale would
lose, estimates the paper used per thousand sales, and offers short rows that could share a line.

    stet build
    tmp/main till.json

That opens till.json, or starts from a sample template if there's no such file yet. With no name, it
uses receipt.json. A wider window shows more receipts side by side.

| Keys | |
|-|-|
| Arrows, or `h` `j` `k` `l` | Select a row or a block. Right and Left select a cell in the row. |
| Shift and an arrow, or `H` `J` `K` `L` | Move it. Right nests in the block above, and Left leaves a block. A cell moves along its row, or to the next row up or down. |
| `f` `r` `b` | Add a field or a text to the row, add a row, or put the selection in a new block. |
| `e` `a` `o` | Edit a label, text or condition, change the alignment, or give a cell its own row. |
| `d` | Mark the row for double width, or take the mark off. |
| `x` `B` `u` `U` | Delete, remove a block but keep its contents, undo, redo. |
| `n` `N` `w` `+` `-` `v` | Choose the sample and the width, and whether to compare samples or widths. |
| `p` | Preview the next part of a row that's taller than the window. |
| `!` `c` `m` | Go to a field that's missing or at risk, combine rows, or change the mix of sales. |
| `S` | List the sample sales. There Enter opens one, `c` copies it and `x` deletes it. |
| `s` `q` `?` | Save, quit, list the keys. |

To try it, select `[Total]` and press `L`. It slips into "If tipped", and is flagged as missing from
eight samples. Press `u` to undo that, and then `c` and Enter to combine two rows and save some paper.

A row that's marked `2x` prints at double width, so its lines hold half as much, and the preview spaces
them out. On a receipt where one of its amounts would be wider than half the paper, it prints at normal
width instead, since an amount is never split. To see that, mark `[Total]` and preview "Large sale" on
paper of 24.

The template is JSON, and holds the sample sales too. To preview your own merchants and amounts, press
`S` and open a sale. Enter changes the selected line, and Esc goes back. Type an amount as `1299`,
`1,299.5` or `-$1,299.50`, and empty a tip or a subtotal to remove it. Back at the outline, `u` undoes
each change.

The samples may not have every kind of sale: credit, installments or refund, tipped or not, and signed
or not. So a required field is *at risk* if no sample lacks it, but one of those twelve kinds would.
The checks show that with a `?`. Choosing it under `!` adds a sample sale of that kind, and the risk
becomes a flag.

The outline keeps at least six lines of an 80 by 24 window. Flags get room in the checks before risks do,
those that don't fit are counted there, and `!` lists them all. A save warns of them too. If you save on
the way out, the warning is printed on standard error, where it stays after the program ends.

## Prices in a text
A price that you type in a text, a label or a sale's details is never split if it fits on a line at normal
width. A text can't always say what's a price, so this is the rule:
- A number is digits, with single points, commas or apostrophes between them. A comma after a point and
  two digits ends it.
- It's a price if it has a currency sign, such as `$`, `€`, `£` or `¥`, before or after it, or if it ends in
  two digits after its only point or its only comma. `$.50` and `$-5` are prices too.
- Its currency sign and its minus (`-` or `−`), on either side, are part of it. A dash between two prices
  stays with the first.
- Only a price or an amount field makes a mark for double width give way.

## Limits
- A price with a space in it, even a no-break one, or with digits other than 0 to 9, may be parted. So
  "$ 12.50" or "1 250,00" may wrap at its space, and "１，２４９" between two digits.
- An accent that's a character of its own takes a column. On a printer that gives it none, Thai wraps
  early and its amounts stop short of the right edge.
- Changes that are rescued after Ctrl-C or a signal go in the working folder, and not in your home
  folder. If it can't be written to they're printed, so they're lost if the terminal has closed too.
  The copy has mode 600, except on a disk that ignores modes.

## What's proved
These hold for any outline, sales and width, within the gaps under "Where the proofs stop". It isn't
proved that the program never panics. If it does while you're editing, the key that caused it is undone.

**Receipts**
- No line's text is wider than the paper, with a line at double width counted twice.
- Every amount field in a printed row is in the text of one line, with its sign, commas and every digit,
  and it touches no other word.
- A printed row's text has the words of its labels, texts and values, in order, and no others. A word
  is broken only if it's wider than its line, and an amount field never is. A field with no value
  that can be seen prints nothing.
- A price that's found in a text is never split if it fits on a line at normal width. Finding the prices
  is only tested.
- When a word is broken, any other run of characters that belong together, such as a number or a letter
  and its accent, is parted only if the run is wider than the line.
- Only a marked row prints at double width, and its lines hold half as much, rounded down. A marked row
  prints at normal width only if one of its amounts, or a price that's found in its texts, wouldn't fit.
- Nothing is printed from inside a block whose condition fails.

**Checks**
- A field is flagged for a sample exactly when it's required there and can't be seen on that receipt,
  because no printed row holds it or the sale has no value for it that can be seen.
- Two rows are offered for combining exactly when the combined row takes at most one line in every
  sample that prints it, and saves a line in some. They have to be neighbors in the same block, and
  both marked for double width or neither.
- Flags and offers cover both copies of every sample sale, at the chosen width. Flags, risks, offers and
  estimates are never out of date.
- If any possible sale would print no row for a field that it requires, that field is flagged or at
  risk. A value that's blank is found only in your samples.
- Every risk is real: each sale of its kind requires the field on that copy, and prints no row that
  holds it. A field that's flagged isn't at risk too.

**Changes**
- Moving something, or giving a cell its own row, changes only its place. A block that's moved keeps
  just the contents that it had. A row that loses its last cell is removed, and everything else stays
  as it was, in order.
- Rows keep their marks for double width in a move. A cell that's given its own row keeps the mark of
  the row that it left.
- A move is refused only if there's nowhere to go, and then the template doesn't change.
- Combining puts the two rows' cells in one row, in order, which has their mark and prints for the same
  samples. Nothing else in the template changes.
- Marking a row for double width changes no other row's lines, and taking the mark off gives back the
  same template.

**Sales**
- An amount that you type is kept exactly or refused, and never rounded. Typing one detail of a sale
  changes none of its other amounts.
- Changing, copying or deleting a sale under `S`, or adding one for a risk, leaves the outline, the width
  and the other sales as they were, in order. For changing a share under `m`, that isn't proved.
- A copy follows its original, and the only sale can't be deleted.
- A sale that's added for a risk is of that kind, and has a share of 0.
- The previewed sample always exists, whatever is deleted or undone.

**Saving**
- The JSON that's written for a template reads back as that template, and a save writes just that.
- Unless it's told to overwrite, a save first checks that the file still holds what this run last read
  or wrote.
- A save marks the template as saved, or goes on to quit, only once the write has succeeded.
- Nothing else writes a file, except that rescued changes go in a new, private one.

## Where the proofs stop
The claims share these definitions with the code, so they're only tested:
- Which fields a sample requires, which value each field has, what each condition means, and which
  kind a sale is.
- Which characters are spaces, how wide each is, and which can be seen. It's proved that printable
  ASCII can be, and that spaces, control characters and Unicode's ignorable characters, such as a
  zero-width space, can't. Whether a printer has a glyph for a character isn't known.
- Which characters belong together, and where the prices are in a text. Tests write texts from drawn
  prices of many styles, and look for each one whole in the printed lines.

The proofs end at a line's characters, and at the calls that write a file. Another program's write in
the instant between a save's last look at the file and its replacing it can still be lost. Two runs of
this program take turns.

## What's only tested
- That the receipts on the screen are the printed lines, for generated templates, windows and
  selections, and when they're scrolled. That every line of a selected row can be brought into
  view, and that a dialog covers a line wholly or not at all.
- Where a row's lines break between words, how they're aligned, and what a divider looks like. That a
  marked row is laid out as on paper half as wide, and how the preview spaces it out.
- The paper estimate, the saving shown with an offer, and the reason given for a flag.
- That a field is at risk just once, for its first kind and copy, and the reason given. What the checks
  and a save say about flags and risks: that each is spelled out or counted, that the outline keeps its
  six lines, and that every way of saving shows its warning.
- Which ways of typing an amount are accepted, and what else may be typed in a sale. What a new payment,
  a copy or a sale for a risk starts with, and which sale is previewed after a change.
- Where a move lands. For rows and blocks, that's compared with a tree, in every nesting of up to six
  entries.
- The other edits, undo and redo, that the selection stays in the outline, the keys and the rest of
  the screen.
- That a template from before there was double width opens with no marks.
- That a save is told to overwrite only after `y`, and what's on disk when the disk fails or two
  designers save at once.
- That quitting asks about unsaved changes, and that they're rescued after Ctrl-C or a signal. One key
  that takes over five seconds, as with tens of thousands of sample sales, can outlast that rescue.

That blocks are properly nested and that no row is empty are checked at run time, on every edit and
when a file is opened.
