// Measures text and paper, in columns.
import unicode
import ./money

pub const narrowest = money.widest_amount
pub const widest = 80

// A paper's width, in characters.
pub type Width = Int where narrowest <= it <= widest

// The characters that fit on a line, which at double width are half as many.
pub type Room = Int where narrowest / 2 <= it <= widest

pub fn room_on(width: Width, is_double: Bool) -> Room {
  // Nothing of the paper goes unused, but for an odd column at double width.
  claim if is_double { 0 <= width - 2 * result <= 1 } else { result == width }

  if is_double { width / 2 } else { width }
}

// A printer gives an East Asian character two cells. An accent that's a character of its own counts
// too, so that a line fits however its printer counts.
pub fn char_columns(char: Char) -> Int {
  if char > '~' and unicode.char_width(char) == 2 { 2 } else { 1 }
}

pub spec fn columns_of(chars: [Char]) -> Int { chars.sum(char => char_columns(char)) }

pub fn columns(chars: [Char]) -> Int {
  claim result == columns_of(chars)
  claim chars.size <= result <= 2 * chars.size
  claim if chars.all(char => char <= '~') { result == chars.size }

  chars.sum(char => char_columns(char))
}
