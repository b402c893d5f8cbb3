// Rolls of paper.
import ./words { Width }

// The characters in a line on common receipt printers.
const standard_widths: List<Width> = [24, 32, 42, 48]

// Returns the standard widths and the chosen one, narrowest first.
pub fn widths_around(chosen: Width) -> List<Width> {
  var widths = copy standard_widths
  widths.push_unique(chosen)
  widths.sorted()
}

// Returns the next wider standard width, or the narrowest after the widest.
pub fn next_width(width: Width) -> Width {
  standard_widths.first_where(each => each > width) else standard_widths[0]
}

expect widths_around(32) == [24, 32, 42, 48] and widths_around(40) == [24, 32, 40, 42, 48]
expect next_width(32) == 42 and next_width(33) == 42 and next_width(48) == 24
