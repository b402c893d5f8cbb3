# Narrow Receipt Designer

This is a full-screen terminal program for designing the receipt that a payment terminal prints on a
narrow roll of paper. One template has to serve credit sales, installments, refunds and the merchant's
own copy. So you arrange its fields in an outline of rows, and put some rows in blocks that print only
for some sales.

After every change, the program prints your outline for a set of sample sales. It tells you if a required
field has gone missing from any of them, estimates the paper that a thousand sales would use, and offers
short rows that could share a line.

## Running it
    stet build
    tmp/main till.json

That opens till.json, or starts from a sample template if there's no such file yet. With no name, it uses
receipt.json. The outline is on the left, above the checks and the paper estimate, and a receipt is on
the right. A wider window shows more receipts side by side.

## An example
Start as above, with no till.json yet, in a window of 80 by 24.

1. **Misplace a field.** Press Down until `[Total]` is selected, which takes 15 presses, and then press
   `L`. The row slips into the block above it, and the total disappears from the receipt. The checks say:

       ✗ Total is missing from 8 samples: inside
       "If tipped"

2. **Find it again.** Press Home to go back to the top. Then press `!` to list what's missing, and Enter
   to go there. The field is selected, inside its block:

       ▾ If tipped
       │ [Subtotal]
       │ [Tip]
       │ ✗»Total«

3. **Put it right.** Press `h` to select its whole row, and `H` to move that out of the block. The checks
   say `✓ No required field is missing`, and the estimate for a thousand sales is `32 wide: 136.4 m`.

4. **Combine two rows.** Press Home and then `c`, to list the rows that could share a line. The first
   offer is `Date, Time + Terminal`, which `saves 7.5 m`. Press Enter to take it. The estimate falls to
   `32 wide: 128.9 m`, and the receipt now looks like this, with a `>` beside the selected row:

       │          CORNER CAFE           │
       │       12 Mill St, Dover        │
       │--------------------------------│
       >2027-01-09   08:15    Term T0412│
       │No.                       004217│
       │          CREDIT SALE           │
       │VISA                    ****4242│
       │Auth                      A81C07│
       │--------------------------------│
       │TOTAL                      $4.75│
       │           Thank you!           │
       │         Customer copy          │

5. **Save.** Press `s`. The bottom line says `Saved.`, and your template is in till.json. Press `q` to quit.

## Keys
| Keys | What they do |
|-|-|
| Arrows, or `h` `j` `k` `l` | Select a row or a block. Right and Left select a cell, which is one field or text in the row. |
| Shift and an arrow, or `H` `J` `K` `L` | Move it. Right nests in the block above, and Left leaves a block. A cell moves along its row, or to the next row up or down. |
| `f` `r` `b` | Add a field or a text to the row, add a row, or put the selection in a new block. |
| `e` `a` `o` | Edit a label, text or condition, change the alignment, or give a cell its own row. |
| `d` | Mark the row for double width, or take the mark off. |
| `x` `B` `u` `U` | Delete, remove a block but keep its contents, undo, or redo. |
| `n` `N` `w` `+` `-` `v` | Choose the sample and the width, and whether to compare samples or widths. |
| `p` | Preview the next part of a row that's taller than the window. |
| `!` `c` `m` | Go to a field that's missing or at risk, combine rows, or change the mix of sales. |
| `S` | List the sample sales. There Enter opens one, `c` copies it and `x` deletes it. |
| `s` `q` `?` | Save, quit, or list the keys. |

## Going further

### Your own sales
Each sample sale prints a customer's copy and a merchant's copy, so the five that you start with make ten
samples. To preview your own merchants and amounts, press `S` and open a sale. Enter changes the selected
line, and Esc goes back. Type an amount as `1299`, `1,299.5` or `-$1,299.50`, and empty a tip or a
subtotal to remove it. Back at the outline, `u` undoes each change.

### Flags and risks
A required field that's missing from a sample is *flagged*, with a `✗`. But your samples may not have
every kind of sale: credit, installments or refund, tipped or not, and signed or not. So a required field
is *at risk*, with a `?`, if no sample lacks it but one of those twelve kinds would. Choosing a risk
under `!` adds a sample sale of that kind, and the risk becomes a flag.

The outline keeps at least six lines of an 80 by 24 window, at any paper width. Flags and risks that
don't fit in the checks are counted there, and `!` lists them all.

### Double width
A row that's marked `2x` prints at double width. Its lines are filled and aligned as on paper half as
wide, and the preview spaces them out. On a receipt where one of its amounts would be wider than half the
paper, the mark gives way and the row prints at normal width, since an amount is never split. To see
that, mark `[Total]` and preview "Large sale" on paper of 24.

### Saving
The template is JSON, and holds the sample sales too. You can save it with flags or risks, and you're
warned of them. If you save on the way out, the warning is printed on standard error, where it stays
after the program ends. Quitting asks about unsaved changes. If Ctrl-C or a signal such as SIGTERM or
SIGHUP stops the program, they're rescued to a new file.

### Prices in a text
A price that you type in a text, a label or a sale's details is never split if it fits on a line at normal
width. A text can't always say what's a price, so this is the rule:
- A number is digits, with single points, commas or apostrophes between them. A comma after a point and
  two digits ends it.
- It's a price if it has a currency sign, such as `$`, `€`, `£` or `¥`, before or after it, or if it ends in
  two digits after its only point or its only comma. `$.50` and `$-5` are prices too.
- Its currency sign and its minus (`-` or `−`), on either side, are part of it. A dash between two prices
  stays with the first.
- Only a price or an amount field makes a mark for double width give way.

## Limits
- A price with a space in it, even a no-break one, or with digits other than 0 to 9, may be parted. So
  "$ 12.50" or "1 250,00" may wrap at its space, and "１，２４９" between two digits.
- An accent that's a character of its own takes a column. On a printer that gives it none, Thai wraps
  early and its amounts stop short of the right edge.
- The program doesn't know whether your printer has a glyph for a character.
- Rescued changes go in the working folder, and not in your home folder. If it can't be written to they're
  printed, so they're lost if the terminal has closed too. The copy has mode 600, except on a disk that
  ignores modes.
- SIGUSR1 ends the program with no rescue. One key that takes over five seconds, as with tens of thousands
  of sample sales, can outlast a rescue too.
- A save replaces the file, so it leaves a second hard link with the old template.
- Another program's write can be lost if it comes in the instant between a save's last look at the file and
  its replacing it. Two runs of this program take turns.

## What's proved, and what's only tested
What's proved holds for any outline, sales and paper width. What's only tested has been tried on
examples, many of them generated. In short, it's proved that no line is wider than the paper, that no
amount field is cut or split, that a required field that's missing from a sample is flagged, and that
rows are offered for combining only if they fit in every sample. What the screen shows, and what each key
does, is only tested.

It isn't proved that the program never panics. If it does while you're editing, the key that caused it is
undone. That blocks are properly nested and that no row is empty are checked as it runs, on every edit
and when a file is opened.

### Receipts
**It's proved** that no line is wider than the paper, with a line at double width counted twice, and that
nothing prints from inside a block whose condition fails. A printed row has the words of its labels,
texts and values, in order, and no others. A field with no value that can be seen prints nothing. Each
amount field is on one line, with its sign, its commas and every digit, and touches no other word.

It's also proved that a word is broken only if it's wider than its line. A price that's found in a text is
never split if it fits on a line at normal width. Other characters that belong together, such as a number
or a letter and its accent, are parted only if they're wider than the line by themselves. Only a marked
row prints at double width, where its lines hold half as much, rounded down. Its mark gives way only if
one of its amounts, or a price that's found in its texts, wouldn't fit.

**It's only tested** where the prices are in a text, and which characters belong together, which are
spaces, how wide each is and which can be seen. The proofs take those as given, though they do show that
printable ASCII can be seen, and that spaces, control characters and Unicode's ignorable characters
can't. Where lines break between words, how they're aligned at either width, and what a divider looks
like are only tested too.

### Checks, offers and paper
**It's proved** that a field is flagged for a sample exactly when it's required there and can't be seen
on that receipt. If any possible sale would print no row for a field that it requires, that field is
flagged or at risk, and never both. Every risk is real for each sale of its kind. A blank value, though,
is found only in your samples.

It's also proved that two rows are offered exactly when their combined row takes at most one line in
every sample that prints it, and saves a line in some. They have to be neighbors in the same block, and
both marked for double width or neither. Flags and offers cover both copies of every sale, at the chosen
width. They're never out of date, and nor are the risks or the estimates.

**It's only tested** which fields a sample requires, which value each field has, what each condition
means and which kind a sale is. The proofs take those as given. The paper estimate, the saving shown with
an offer, the reason given for a flag or a risk, and that a risk is listed once, for its first kind, are
only tested too.

### Changing the outline
**It's proved** that moving something, or giving a cell its own row, changes only its place, so no field
is lost or repeated. A block keeps just the contents that it had, a row keeps its mark, and a row that
loses its last cell is removed. A cell that's given its own row keeps the mark of the row that it left. A
move is refused only if there's nowhere to go, and then nothing changes.

It's also proved that combining puts two rows' cells in one row, in order, which has their mark and
prints for the same samples, and that it changes nothing else. Marking a row changes no other row's
lines, and taking the mark off gives back the same template.

**It's only tested** where a move lands, that the other edits, undo and redo work, and that the selection
stays in the outline.

### Changing the sales
**It's proved** that an amount that you type is kept exactly or refused, and that typing one detail of a
sale changes none of its other amounts. Changing a sale or its share, copying it, deleting it or adding
one for a risk leaves the outline, the width and the other sales as they were, in order. A copy follows
its original, the only sale can't be deleted, and a sale that's added for a risk is of that kind, with a
share of 0. The previewed sample always exists, whatever is deleted or undone.

**It's only tested** what may be typed in a sale, what else a new payment, a copy or a sale for a risk
starts with, and which sale is previewed after a change.

### Files
**It's proved** that the JSON that's written for a template reads back as that template, and that a save
writes just that. Unless it's told to overwrite, a save first checks that the file still holds what this
run last read or wrote. It marks the template as saved, or goes on to quit, only once the write has
succeeded. Nothing else writes a file, except that rescued changes go in a new, private one.

**It's only tested** that a save is told to overwrite only after `y`, and what's on disk when the disk
fails or two designers save at once. Tests also check that every save shows its warning, that quitting
asks about unsaved changes, that they're rescued, and that a template from before there was double width
opens with no marks.

### The screen
The proofs end at a line's characters, so **the screen is only tested.** Tests read the receipts back off
it, for generated templates, windows and selections, and compare them with the printed lines. They check
that every line of a selected row can be brought into view, that a dialog covers a line wholly or not at
all, that each flag and risk is spelled out or counted, and that the outline keeps its six lines. One
test follows the example above.
