// Helpers for tests, which give what's printed as text.
import ./measure { Width }
import ./outline { Outline }
import ./receipt
import ./sale { Sample }
import ./words

// Returns the text of each line of the receipt, with 2x before one that's at double width.
pub fn printed_lines(outline: Outline, sample: Sample, width: Width) -> List<Text> {
  receipt.print(outline, sample, width).printed.flatten().map(line => {
    (if line.is_double { "2x " } else { "" }) + Text.from_chars(line.chars())
  })
}

// Returns the words of a text, as they're broken on the narrowest paper.
pub fn parts(text: Str) -> List<Text> {
  words.split(text.char_list(), 18).map(word => Text.from_chars(word))
}
