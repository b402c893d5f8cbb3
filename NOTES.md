# Notes

## Open questions about the spec
- **Which fields are required?** The spec doesn't say. The list in src/field.stet is a guess at what
  card receipts usually need, and isn't taken from any network's rules.
- **What if an amount is wider than the paper?** Then it has to be cut or the line is too long, and
  the spec forbids both. So an amount has at most twelve digits, as on card networks, and paper has
  at least the 18 characters that the widest such amount takes.
- **Does "fit in every sample" mean on every paper too?** It's taken to mean the chosen width only.
- **Does every sale print a merchant's copy?** The samples and the paper estimate assume so.
- **Is a price with a space in it one amount?** A typed "$12.50" is kept whole, but "$ 12.50" or
  "1 250,00" may wrap at its space, even a no-break one. A no-break space could hold it together.
- **Does the printer give an accent a column of its own?** It's counted as one, so that a line fits
  either way. On a printer that doesn't, Thai wraps early and its amounts stop short of the right edge.
- **Where should changes go if the working folder can't be written to?** They're printed, which is no
  help once the terminal has closed. A folder in the user's home would need wider limits.

## Rules that must always hold
1. No line is wider than the paper.
2. An amount is never cut or split.
3. Wrapping never loses or reorders a word.
4. A required field that's missing from any sample is flagged.
5. Two rows are offered for combining only if they fit on one line in every sample.
6. Moving something never loses or repeats a field.
7. What I save is what I get back, and a file is never overwritten behind my back.

## Other rules
- Paper is 18 to 80 characters wide. An East Asian character counts as two.
- Amounts are in dollars.
- A word that's wider than the paper is broken, but not inside a price or a number that fits on a line,
  or before an accent. An emoji of several characters may be parted.
- Runs of spaces and control characters print as one space, and cells are at least two spaces apart.
- A cell that doesn't fit in the rest of a line starts a new one, and so does a value that doesn't
  fit beside its label.
- A field with no value in a sale prints nothing, not even its label. If it's required, it's flagged.
  A value counts as none if nothing of it can be seen, as when it has only spaces, zero-width
  characters, fillers, or accents with no letter. A fixed text like that can't be typed in.
- A flag's reason is the one for the first sample that lacks the field.
- Only neighboring rows in the same block are offered for combining, and only if that saves a line in
  some sample. Rows with different alignments are spread once they're combined.
- The estimate takes 3.75 mm for a line, and 15 mm more for each receipt's cut. A sale's share of the
  mix is a count, and the counts needn't add up to 1,000. A sale with a share of 0 is still checked.
- A receipt that's too wide for the window isn't shown, since clipping it could cut an amount. For the
  same reason, a dialog is as wide as the window.
- A template that lacks a required field can be saved, with a warning.
- A file that isn't a valid template isn't opened, and the exit code is 1. Saving over a file that has
  changed, appeared or gone on disk asks first, each time.
- Quitting asks about unsaved changes. After Ctrl-C or a signal, they go in a new file in
  unsaved-receipts/, in the working folder, or are printed if that fails. Keys that are still waiting
  when a signal comes are dropped.
