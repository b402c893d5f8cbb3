# Narrow Receipt Designer

A full-screen terminal program for designing a payment receipt. You nest fields into rows, and rows
into blocks that print only for some sales. After every move it wraps and aligns the sample receipts,
flags required fields that are missing from any of them, estimates the paper used per thousand sales,
and offers short rows that could share a line.

    stet build
    tmp/main till.json

That opens till.json, or starts from a sample template if there's no such file yet. With no name, it
uses receipt.json. A wider window shows more receipts side by side.

| Keys | |
|-|-|
| Arrows, or `h` `j` `k` `l` | Select a row or a block. Right and Left select a cell in the row. |
| Shift and an arrow, or `H` `J` `K` `L` | Move it. Right nests in the block above, and Left leaves a block. A cell moves along its row, or to the next row up or down. |
| `f` `r` `b` | Add a field or a text to the row, add a row, or put the selection in a new block. |
| `e` `a` `o` | Edit a label, text or condition, change the alignment, or give a cell its own row. |
| `x` `B` `u` `U` | Delete, remove a block but keep its contents, undo, redo. |
| `n` `N` `w` `+` `-` `v` | Choose the sample and the width, and whether to compare samples or widths. |
| `!` `c` `m` | Go to a missing field, combine rows, or change the mix of sales. |
| `s` `q` `?` | Save, quit, list the keys. |

To try it, select `[Total]` and press `L`. It slips into "If tipped", and is flagged as missing from
eight samples. Press `u` to undo that, and then `c` and Enter to combine two rows and save some paper.

The template is JSON, and holds the sample sales too. To preview your own merchants and amounts, save
it and edit its `sales`.

## What's proved
For any outline, sample and width:
- No line of a receipt is wider than the paper.
- Every amount in a printed row is laid out whole, on one line.
- Splitting a text into words loses only spaces and control characters, and wrapping a row keeps all
  of its words in order.
- Nothing is printed from inside a block whose condition fails.
- A field is flagged for a sample exactly when it's required there and isn't on that receipt.
- Two rows are offered for combining only if, joined, they take at most one line in every sample.
- A move, splitting a cell off and combining rows never lose or repeat a cell.
- The flags, offers and estimates that the screen draws from are those of the current template.
- The JSON that's written for a template reads back as that template.

## What's only tested
- Which fields a sample requires, what each condition means, and the digits of an amount.
- That a row prints all of its labels and texts, where it breaks, how it's aligned, and joining its
  laid-out words into a line of text.
- The paper estimate, the reason given for a flag, and that every pair which fits and saves a line is
  offered.
- Where a move lands, the other edits, undo, the keys and the screen.
- Saving to disk, including when the disk fails or two designers save at once.

That blocks are properly nested and that no row is empty are checked at run time, on every edit and
when a file is opened.
