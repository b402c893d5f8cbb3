// Decides which characters separate words, and which can be seen.
import unicode

// A control character would be a command to the printer, so it's treated as a space.
pub fn is_separator(char: Char) -> Bool { char.is_space() or char.is_unsafe_to_print() }

// Unicode classes these as symbols or letters, but they're drawn as empty space.
const blank_signs: List<Char> = ['\u{2800}', '\u{fffc}', '\u{13441}', '\u{13442}', '\u{1d159}']

// Whether the character can be seen by itself. One that can't may still belong in a word, as an
// accent or a joiner does, so it isn't a separator.
pub fn is_visible(char: Char) -> Bool {
  claim if is_separator(char) or unicode.is_default_ignorable(char) { not result }
  claim if '!' <= char <= '~' { result }

  if char <= '~' { return char > ' ' }
  not is_separator(char)
    and unicode.char_width(char) > 0
    and not unicode.is_default_ignorable(char)
    and not blank_signs.has(char)
}

pub fn can_be_seen(text: [Char]) -> Bool { text.any(char => is_visible(char)) }
