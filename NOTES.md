# Notes

## Open questions about the spec
- **Which fields are required?** The spec doesn't say. The list in src/field.stet is a guess at what
  card receipts usually need, and isn't taken from any network's rules.
- **What if an amount is wider than the paper?** Then it has to be cut or the line is too long, and
  the spec forbids both. So an amount has at most twelve digits, as on card networks, and paper has
  at least the 18 characters that the widest such amount takes.
- **Does "fit in every sample" mean on every paper too?** It's taken to mean the chosen width only.

## Rules that must always hold
1. No line is wider than the paper.
2. An amount is never cut or split.
3. Wrapping never loses or reorders a word.
4. A required field that's missing from any sample is flagged.
5. Two rows are offered for combining only if they fit on one line in every sample.
6. Moving something never loses or repeats a field.
7. What I save is what I get back, and a file is never overwritten behind my back.
