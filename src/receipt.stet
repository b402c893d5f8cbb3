// Prints an outline for one sample, on paper of one width.
import ./field { Field, Value }
import ./line { Line, Span, Word, chars_of, printed_width, reading_of, text_of, words_of }
import ./measure { Room, Width, columns, room_on }
import ./money { Amount }
import ./outline { Cell, Entry, Outline, Row, is_hider }
import ./sale { Sample }
import ./visible
import ./words { is_word, printed_words, words_in }

part proofs/receipt

// `printed` has the lines that each entry of the outline prints, which may be none.
pub data Receipt { printed: List<List<Line>> }

pub fn Receipt.line_count(self) -> Int { @printed.sum(lines => lines.size) }

// The claims here carry five rules. The functions below repeat their share of them, for one entry,
// one row or one cell.
pub fn print(outline: Outline, sample: Sample, width: Width) -> Receipt {
  // No line is wider than the paper.
  claim every lines in result.printed {
    every line in lines { printed_width(line) <= width }
  }

  // No amount is cut or split. Each is in the text of one line, and touches nothing else.
  claim every lines in result.printed { has_whole_amounts(words_of(lines), sample) }
  claim every at, entry in outline.entries {
    if is_hider(outline.entries, sample, at, none) {
      shows_every_amount(result.printed[at], entry.cells(), sample)
    }
  }

  // The text of a printed row has the words of its cells, in order, and nothing else.
  claim every at, entry in outline.entries {
    if entry.part is :row(row) and is_hider(outline.entries, sample, at, none) {
      reading_of(result.printed[at]) == wording_of(row.cells, sample, room_for(row, sample, width))
    }
  }

  // A field can be seen just where a printed row has it, and the sale has a value to show.
  claim every at, entry in outline.entries {
    if is_hider(outline.entries, sample, at, none) {
      shows_just_its_fields(words_of(result.printed[at]), entry.cells(), sample)
    }
  }

  // An entry prints nothing inside a block that's closed to the sample. Any other is laid out by
  // itself, so a mark changes no other row, and a combined row can be tried by itself.
  claim result.printed.size == outline.entries.size
  claim every at, entry in outline.entries {
    if is_hider(outline.entries, sample, at, none) {
      result.printed[at] == print_entry(entry, sample, width)
    } else {
      result.printed[at].size == 0
    }
  }

  hiders = outline.hiders(sample)
  Receipt {
    printed: List.filled_by(hiders.size, at => {
      if hiders[at] is none { print_entry(outline.entries[at], sample, width) } else { [] }
    }),
  }
}

// The words that these cells have to print. An amount is one word, whatever the width.
pub spec fn wording_of(cells: [Cell], sample: Sample, room: Room) -> [List<Char>] {
  cells.flat_map(cell => cell_wording(cell, sample, room))
}

spec fn cell_wording(cell: Cell, sample: Sample, room: Room) -> [List<Char>] {
  label = printed_words(chars_in(cell.text), room)
  field = cell.field else return label
  match field.value_in(sample) {
    :amount(amount) => label + [money.spelled(amount)]
    :text(text) if visible.can_be_seen(chars_in(text)) =>
      label + printed_words(chars_in(text), room)
    :text(_) | :absent => []
  }
}

spec fn chars_in(text: Str) -> [Char] { text.chars.remaining() }

// Whether each word that comes from an amount is all of that amount.
pub spec fn has_whole_amounts(words: [Word], sample: Sample) -> Bool {
  every word in words {
    if word.field is some(field) and field.value_in(sample) is :amount(amount) {
      word.chars == money.written(amount)
    }
  }
}

pub spec fn shows_every_amount(lines: [Line], cells: [Cell], sample: Sample) -> Bool {
  every cell in cells {
    if cell.field is some(field) and field.value_in(sample) is :amount(amount) {
      any line in lines { words_in(text_of(line.spans)).has(money.spelled(amount)) }
    }
  }
}

pub spec fn shows_just_its_fields(words: [Word], cells: [Cell], sample: Sample) -> Bool {
  every field: Field {
    words.any(word => word.shows(field))
      == (cells.any(cell => cell.field == field) and has_value(field, sample))
  }
}

// Whether the sale has anything for the field that could be seen.
pub spec fn has_value(field: Field, sample: Sample) -> Bool {
  match field.value_in(sample) {
    :amount(_) => true
    :text(text) => visible.can_be_seen(chars_in(text))
    :absent => false
  }
}

fn print_entry(entry: Entry, sample: Sample, width: Width) -> List<Line> {
  claim every line in result { printed_width(line) <= width }
  claim has_whole_amounts(words_of(result), sample)
  claim shows_every_amount(result, entry.cells(), sample)
  claim shows_just_its_fields(words_of(result), entry.cells(), sample)
  claim if entry.part is :row(row) { result == print_row(row, sample, width) }

  match entry.part {
    :row(row) => print_row(row, sample, width)
    :divider =>
      line.lay_out(text_words(List.filled(width, '-'), 0, none, false, width), :left, width)
    :blank => [Line { spans: [] }]
    :block(_) => []
  }
}

pub fn print_row(row: Row, sample: Sample, width: Width) -> List<Line> {
  claim every line in result { printed_width(line) <= width }
  claim has_whole_amounts(words_of(result), sample)
  claim reading_of(result) == wording_of(row.cells, sample, room_for(row, sample, width))
  claim shows_every_amount(result, row.cells, sample) by {
    amounts_are_read(result, row.cells, sample, room_for(row, sample, width))
  }

  claim shows_just_its_fields(words_of(result), row.cells, sample)

  // It's at double width just if it's marked and that leaves room for its amounts.
  claim every line in result { line.is_double == prints_double(row, sample, width) }

  is_double = prints_double(row, sample, width)
  room = room_on(width, is_double)
  var all = List<Word>()
  for at, cell in row.cells {
    // The words so far are just those of the cells so far.
    invariant chars_of(all) == wording_of(row.cells[..at], sample, room)
    invariant shows_just_its_fields(all, row.cells[..at], sample)

    all.append(cell_words(cell, at, sample, room))
  }

  line.lay_out(all, row.align, width, is_double)
}

// The characters that fit on each line of the row.
spec fn room_for(row: Row, sample: Sample, width: Width) -> Room {
  room_on(width, prints_double(row, sample, width))
}

// An amount is never cut or split, so a mark gives way to one that's wider than half the paper.
fn prints_double(row: Row, sample: Sample, width: Width) -> Bool {
  claim if result { row.is_double }
  claim if row.is_double and not result {
    any cell in row.cells { has_amount_wider_than(cell, sample, width / 2) }
  }

  // At double width there's room for every amount and price, unless its cell prints nothing.
  claim if result {
    every cell in row.cells {
      if has_amount_wider_than(cell, sample, width / 2) {
        cell.field is some(field) and not has_value(field, sample)
      }
    }
  }

  row.is_double and row.cells.all(cell => amounts_fit(cell, sample, room_on(width, true)))
}

spec fn has_amount_wider_than(cell: Cell, sample: Sample, room: Room) -> Bool {
  words.has_price_wider_than(cell.text.char_list(), room) or match cell.field?.value_in(sample) {
    some(:amount(amount)) => money.spelled(amount).size > room
    some(:text(text)) => words.has_price_wider_than(text.char_list(), room)
    some(:absent) | none => false
  }
}

// A price that's typed in a label or a text is an amount too, if it's printed.
fn amounts_fit(cell: Cell, sample: Sample, room: Room) -> Bool {
  label_fits = not words.has_price_wider_than(cell.text.char_list(), room)
  field = cell.field else return label_fits
  match field.value_in(sample) {
    :amount(amount) => label_fits and money.written(amount).size <= room
    :text(text) if visible.can_be_seen(text.char_list()) =>
      label_fits and not words.has_price_wider_than(text.char_list(), room)
    :text(_) | :absent => true
  }
}

// A field that has no value in the sample, or none that can be seen, prints nothing, not even its
// label.
fn cell_words(cell: Cell, at: Size, sample: Sample, room: Room) -> List<Word> {
  proved require room >= money.widest_amount or amounts_fit(cell, sample, room)

  claim every word in result { is_word(word.chars) and columns(word.chars) <= room }
  claim has_whole_amounts(result, sample)
  claim chars_of(result) == cell_wording(cell, sample, room)
  claim shows_just_its_fields(result, [cell], sample)

  label = text_words(cell.text.char_list(), at, none, false, room)
  field = cell.field else return label
  is_labeled = not label.is_empty()
  value: List<Word> = match field.value_in(sample) {
    :text(text) => {
      chars = text.char_list()
      if visible.can_be_seen(chars) { text_words(chars, at, field, is_labeled, room) } else { [] }
    }
    :amount(amount) => [
      Word {
        chars: money.written(amount),
        starts: if is_labeled { :value } else { :cell },
        cell: at,
        field,
        leans_right: true,
      },
    ]
    :absent => []
  }

  if value.is_empty() { [] } else { label + value }
}

fn text_words(
  text: [Char],
  cell: Size,
  field: Field?,
  follows_label: Bool,
  room: Room,
) -> List<Word> {
  claim every word in result {
    is_word(word.chars) and columns(word.chars) <= room and word.field == field
  }

  claim chars_of(result) == printed_words(text, room)
  claim result.any(word => visible.can_be_seen(word.chars)) == visible.can_be_seen(text)

  parts = words.split(text, room)
  List.filled_by(parts.size, at => Word {
    chars: parts[at],
    starts: if at > 0 { :nothing } else if follows_label { :value } else { :cell },
    cell,
    field,
    leans_right: follows_label,
  })
}
