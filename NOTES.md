# Notes

## Open questions about the spec
- **Whose is a currency sign that stands between two numbers?** The rule for prices gives it to both. It
  goes to the second, as in `$5$10`, `5-$10` and `No.42$12.50`, unless it touches a first that has none
  before it, and the second has its own or is past a minus, as in `5€10€` and `5€-10`.
- **Should a tall window spell out more than two flags?** It doesn't. Since flags get room before risks,
  three or more flags mean that the risks are only counted, however tall the window is.

## Rules that must always hold
1. No line is wider than the paper.
2. An amount is never cut or split.
3. Wrapping never loses or reorders a word.
4. A required field that's missing from any sample is flagged.
5. Two rows are offered for combining only if they fit on one line in every sample.
6. Moving something never loses or repeats a field.
7. What I save is what I get back, and a file is never overwritten behind my back.
8. When the checks say that no required field is missing, the outline loses none for any kind of sale,
   on either copy. Every risk shown is real.
9. An amount that I type is kept exactly or refused, never rounded.
10. Changing, copying or deleting a sale alters no other sale, and never the outline.
11. Marking a row for double width changes no other row's lines, and pressing `d` again gives back just
    what I had.
12. Marks are saved with the template, and a template that was saved before there were marks opens and
    prints as it did.
13. Whenever I save with a required field missing or at risk, I'm told.
14. Every flag and risk is spelled out or counted in the checks.
15. A price in a text is never split if it fits on a line at normal width.

## Other rules
- The required fields are those listed in src/field.stet, which aren't from any network's rules.
- Every sale prints a customer's copy and a merchant's copy.
- Amounts are in dollars, and have at most twelve digits, as on card networks.
- Paper is 18 to 80 characters wide, so the widest amount always fits at normal width. An East Asian
  character counts as two.
- A word that's wider than its line is broken, but not inside a price or a number that fits on a line,
  or before an accent. An emoji of several characters may be parted.
- In README.md's rule for prices, a currency sign is any that Unicode classes as one, an apostrophe is `'`
  or `’`, and a dash between two prices may be any dash. That dash counts in the first one's width.
- Runs of spaces and control characters print as one space, and cells are at least two spaces apart.
- A cell that doesn't fit in the rest of a line starts a new one, and so does a value that doesn't
  fit beside its label.
- A field with no value in a sale prints nothing, not even its label. If it's required, it's flagged.
  A value counts as none if nothing of it can be seen, as when it has only spaces, zero-width
  characters, fillers, or accents with no letter. A fixed text like that can't be typed in.
- The checks spell out at most two flags, and a risk only after every flag. Flags and risks are only
  counted there if they'd leave the outline fewer than six lines, or take over two fifths of the window.
  So in an 80 by 24 window the outline keeps six lines, at any paper width.
- A flag's reason is the one for the first sample that lacks the field.
- Only neighboring rows in the same block are offered for combining, and only if that saves a line in
  some sample. They have to fit at the chosen width only. Rows with different alignments are spread
  once they're combined.
- The estimate takes 3.75 mm for a line, and 15 mm more for each receipt's cut. A sale's share of the
  mix is a count, and the counts needn't add up to 1,000. A sale with a share of 0 is still checked.
- A receipt that's too wide for the window isn't shown, since clipping it could cut an amount. For the
  same reason, a dialog is as wide as the window.
- A template with a required field that's missing or at risk can be saved, with a warning of each.
  A save on the way out prints that warning on standard error, after `receipt-designer: `, and the exit
  code is still 0.
- A file that isn't a valid template isn't opened, and the exit code is 1. Saving over a file that has
  changed, appeared or gone on disk asks first, each time.
- Quitting asks about unsaved changes. After Ctrl-C or a signal, they go in a new file in
  unsaved-receipts/, in the working folder, or are printed if that fails. Keys that are still waiting
  when a signal comes are dropped. The new file has mode 600, whatever the template's mode.

### Double width
- `d` marks the selected row, or the selected cell's row, or takes the mark off, as one step for undo.
  On anything else it says "Select a row first." The outline shows `2x` before a marked row's alignment.
- A line at double width is filled and aligned as on paper half as wide, rounded down, and an odd column
  stays blank at the right. It takes the same 3.75 mm.
- A marked row prints at normal width on a receipt where one of its amounts is wider than half the
  paper, and keeps its mark. A price in a text counts too. The checks don't warn of this. Offers and
  paper go by what's printed.
- The preview follows each character with as many blank columns as it usually takes there. An accent
  stays on its letter, and an emoji of several characters stays whole.
- A marked row and an unmarked one aren't offered for combining. Two marked rows make a marked one.
- A row keeps its mark when it's moved or edited. A cell that's given its own row keeps the mark of the
  row that it left, and one that's moved into another row prints as that row does.
- A new row has no mark, nor does any row of the sample template.

### Editing sales
- The list of sales starts at the one that's previewed. It and an open sale work in an 80 by 24 window.
- A copy follows its original, with " 2" added to its name and a share of 0. The only sale can't be
  deleted.
- All that's saved for a sale can be seen and changed. Any text but the name may be emptied, and a name
  of which nothing can be seen counts as empty. An installment count is at least 2.
- Changing the payment to installments starts with 2 of $0.00, and to refund with original receipt
  000000. Choosing the payment that a sale has changes nothing. No amount is worked out from another.
- An amount is typed as an optional minus, an optional `$`, digits with all their thousands commas or
  none, and optionally a point with one or two decimals. It may have leading zeros, but no spaces.
  Emptying a tip or subtotal removes it. A tip of 0 still counts as tipped.
- Anything else, or an amount of over twelve digits, is refused with a reason, and changes nothing.
- Each accepted change is one step for undo. The preview goes to that sale, to the new one after a
  copy, and after a deletion to the next, or else the last. It stays on the customer's or the
  merchant's copy. If undo or redo leaves no sale at the previewed position, it goes to the last.

### Kinds of sale
- There are twelve kinds, with names like "Refund, no tip, unsigned" and "Credit, tipped, signed". Their
  order is credit, installments, refund; within that, no tip first; within that, unsigned first.
- A field is at risk if it isn't flagged for any sample, but some kind requires it on a copy where no
  printed row would hold it.
- The checks show each such field once, after the flags, for its first kind and copy (the customer's
  first), with a reason as a flag has. `!` lists them all, after the flags.
- Choosing a risk adds a sale of that kind at the end, as one step for undo, and goes to the flag that
  results. That sale has the kind's name and a share of 0. It's copied from the first sale with that
  payment, or else from the very first with its payment changed as above. It's signed or unsigned as the
  kind says, and loses its tip, or gains one of $0.00, only if the kind needs that.
- Offers and paper go by the samples alone.
