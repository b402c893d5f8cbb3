# Notes

## Rules that must always hold
1. No line is wider than the paper.
2. An amount is never cut or split, and nor is a price in a text that fits on a line at normal width.
3. Wrapping never loses or reorders a word.
4. I'm told of every required field that a receipt would lack. It's flagged if any sample lacks it, and
   otherwise at risk if the outline would lose it for any kind of sale, on either copy. Every risk is
   real. The checks spell out or count every flag and risk, and every save warns of them.
5. Two rows are offered for combining only if they fit on one line in every sample.
6. Moving something never loses or repeats a field.
7. What I save is what I get back, marks included, and a file is never overwritten behind my back. A
   template that was saved without marks opens with none.
8. An amount that I type is kept exactly or refused, never rounded.
9. Changing, copying or deleting a sale alters no other sale, and never the outline.
10. Marking a row for double width changes no other row's lines, and pressing `d` again gives back just
    what I had.

## Other rules

### Printing
- Amounts are in dollars, and have at most twelve digits, as on card networks.
- Paper is 18 to 80 characters wide, so the widest amount always fits at normal width. An East Asian
  character counts as two.
- Runs of spaces and control characters print as one space, and cells are at least two spaces apart.
- A cell that doesn't fit in the rest of a line starts a new one, and so does a value that doesn't
  fit beside its label.
- A field with no value doesn't print its label either. A value counts as none if nothing of it can be
  seen, as when it has only spaces, zero-width characters, fillers, or accents with no letter. A fixed
  text like that can't be typed in.
- In README.md's rule for prices, a currency sign is any that Unicode classes as one, an apostrophe is `'`
  or `’`, and a dash between two prices may be any dash. That dash counts in the first one's width.
- A currency sign between two numbers goes to the second, as in `$5$10`, `5-$10` and `No.42$12.50`. It
  goes to the first if it touches a first that has none before it, and the second has its own or is past
  a minus, as in `5€10€` and `5€-10`.
- An emoji of several characters may be parted when a word is broken.
- A receipt that's too wide for the window isn't shown, since clipping it could cut an amount. For the
  same reason, a dialog is as wide as the window.

### Double width
- `d` on a cell marks its row, and each press is one step for undo. On anything but a row or a cell it
  says "Select a row first." The outline shows `2x` before a marked row's alignment.
- At double width, an odd column stays blank at the right.
- A row whose mark gives way keeps the mark, and the checks don't warn of it.
- The preview follows each character with as many blank columns as it usually takes there. An accent
  stays on its letter, and an emoji of several characters stays whole.
- A new row has no mark, and a row keeps its mark when it's edited. A cell that's moved into another row
  prints as that row does.

### Flags and risks
- The required fields are those listed in src/field.stet, which aren't from any network's rules.
- The kinds of sale have names like "Refund, no tip, unsigned" and "Credit, tipped, signed". Their order
  is credit, installments, refund; within that, no tip first; within that, unsigned first.
- A field is reported once, with a reason. A flag's is for the first sample that lacks the field, and a
  risk's is for the first kind and copy, the customer's first.
- Flags come before risks, in the checks and under `!`. The checks spell out at most two flags, and a
  risk only after every flag, so with three or more flags the risks are only counted, however tall the
  window is. Flags and risks are also only counted if they'd leave the outline fewer than six lines, or
  take over two fifths of the window.
- The sale that's added for a risk goes at the end, as one step for undo, and its flag is then selected.
  It has the kind's name. It's copied from the first sale with that payment, or else from the very first
  with its payment changed as under "Editing sales". It's signed or unsigned as the kind says, and loses
  its tip, or gains one of $0.00, only if the kind needs that.

### Offers and paper
- Offers and paper go by the lines that the samples print. Rows have to fit at the chosen width only.
- Rows with different alignments are spread once they're combined.
- The estimate takes 3.75 mm for a line of either width, and 15 mm more for each receipt's cut. A sale's
  share of the mix is a count, and the counts needn't add up to 1,000. A sale with a share of 0 is still
  checked.

### Editing sales
- The list of sales starts at the one that's previewed. It and an open sale work in an 80 by 24 window.
- A copy has " 2" added to its name, and a share of 0.
- All that's saved for a sale can be seen and changed. Any text but the name may be emptied, and a name
  of which nothing can be seen counts as empty. An installment count is at least 2.
- Changing the payment to installments starts with 2 of $0.00, and to refund with original receipt
  000000. Choosing the payment that a sale has changes nothing. No amount is worked out from another.
- An amount is typed as an optional minus, an optional `$`, digits with all their thousands commas or
  none, and optionally a point with one or two decimals. It may have leading zeros, but no spaces.
  Anything else, or an amount of over twelve digits, is refused with a reason and changes nothing. A tip
  of 0 still counts as tipped.
- After a change under `S`, the preview goes to that sale, to the new one after a copy, and after a
  deletion to the next, or else the last. It stays on the customer's or the merchant's copy. A change
  under `m` doesn't move it. If undo or redo leaves no sale at the previewed position, it goes to the last.

### Saving
- The warning of a save on the way out is printed after `receipt-designer: `, and the exit code is 0.
- A file that isn't a valid template isn't opened, and the exit code is 1. Saving over a file that has
  changed, appeared or gone on disk asks first, each time.
- Keys that are still waiting when a signal comes are dropped. Rescued changes go in a new file in
  unsaved-receipts/.
