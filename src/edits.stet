// Adds to the outline, removes from it, and changes what's there.
import ./line { Align }
import ./measure { Width }
import ./moves { Changed }
import ./outline { Cell, Entry, Outline, Part, Place, Row, deepened, end_of, with_cells }
import ./receipt
import ./sale { Condition, Sample }

// A field is spread, so that its value lines up with the others at the right edge.
pub fn row_of(take cell: Cell) -> Part {
  :row(Row { align: if cell.field is none { :center } else { :spread }, cells: [cell] })
}

// Adds an entry just below the selected one, which is inside it if that's a block.
pub fn add_entry(outline: Outline, place: Place, take part: Part) -> Changed {
  var entries = copy outline.entries
  (at, depth) = if entries.get(place.entry) is some(above) {
    (place.entry + 1, above.depth + Int(above.part is :block(_)))
  } else {
    (0, 0)
  }

  entries.insert(at, Entry { depth, part })
  Changed { outline: Outline { entries }, selected: Place { entry: at } }
}

// Adds a cell after the selected one, or at the end of the selected row, or else in a new row.
pub fn add_cell(outline: Outline, place: Place, take cell: Cell) -> Changed {
  some(:row(row)) =
    outline.entries.get(place.entry)?.part else return add_entry(outline, place, row_of(cell))
  position = if place.cell is some(index) { index + 1 } else { row.cells.size }
  var cells = copy row.cells[..]
  cells.insert(position, cell)
  Changed {
    outline: Outline { entries: with_cells(outline.entries, place.entry, cells) },
    selected: Place { entry: place.entry, cell: position },
  }
}

// Puts an entry, and all that it holds, in a new block.
pub fn enclose(outline: Outline, at: Size, condition: Condition) -> Changed {
  entries = outline.entries
  end = end_of(entries, at)
  block = Entry { depth: entries[at].depth, part: :block(condition) }
  Changed {
    outline: Outline {
      entries: entries[..at] + [block] + deepened(entries[at..end], 1) + entries[end..],
    },
    selected: Place { entry: at },
  }
}

// Removes a block, and keeps what it holds.
pub fn dissolve(outline: Outline, at: Size) -> Changed {
  entries = outline.entries
  end = end_of(entries, at)
  selecting_near(entries[..at] + deepened(entries[at + 1..end], -1) + entries[end..], at)
}

// Removes a cell, or an entry with all that it holds.
pub fn remove(outline: Outline, place: Place) -> Changed {
  entries = outline.entries
  at = place.entry
  var cells = copy entries[at].cells()
  if place.cell is some(index) and cells.size > 1 {
    cells.remove(index)
    selected = Place { entry: at, cell: min(index, cells.size - 1) }
    return Changed { outline: Outline { entries: with_cells(entries, at, cells) }, selected }
  }

  selecting_near(entries[..at] + entries[end_of(entries, at)..], at)
}

// Selects what has taken a removed entry's place, or else the last entry.
fn selecting_near(take entries: List<Entry>, at: Size) -> Changed {
  selected = Place { entry: if at < entries.size or at == 0 { at } else { at - 1 } }
  Changed { outline: Outline { entries }, selected }
}

// Sets the text of the selected cell, or of the first cell of the selected row.
pub fn set_text(outline: Outline, place: Place, text: Str) -> Changed {
  var cells = copy outline.entries[place.entry].cells()
  cells[place.cell else 0].text = text
  Changed {
    outline: Outline { entries: with_cells(outline.entries, place.entry, cells) },
    selected: place,
  }
}

pub fn set_condition(outline: Outline, place: Place, condition: Condition) -> Changed {
  with_part(outline, place, :block(condition))
}

pub fn realign(outline: Outline, place: Place) -> Changed {
  :row(row) = outline.entries[place.entry].part else panic("only a row is aligned")
  with_part(outline, place, :row(Row {
    ..row,
    align: Align.all[(Int(row.align) + 1) % Align.all.size],
  }))
}

// Marks a row for double width, or takes its mark off.
pub fn toggle_double(outline: Outline, place: Place) -> Changed {
  claim result.selected == place
  claim result.outline.entries[place.entry].is_double() != outline.entries[place.entry].is_double()

  :row(row) = outline.entries[place.entry].part else panic("only a row is marked")
  with_part(outline, place, :row(Row { ..row, is_double: not row.is_double }))
}

pub proof fn toggling_twice_changes_nothing(outline: Outline, place: Place) {
  require outline.entries.get(place.entry)?.part is some(:row(_))

  claim toggle_double(toggle_double(outline, place).outline, place).outline == outline
}

pub proof fn toggling_changes_no_other_lines(
  outline: Outline,
  place: Place,
  sample: Sample,
  width: Width,
) {
  require outline.entries.get(place.entry)?.part is some(:row(_))

  claim if receipt.print(outline, sample, width) returns before
      and receipt.print(toggle_double(outline, place).outline, sample, width) returns after {
    after.printed.size == before.printed.size and every at in 0..before.printed.size {
      at == place.entry or after.printed[at] == before.printed[at]
    }
  }
}

fn with_part(outline: Outline, place: Place, take part: Part) -> Changed {
  var entries = copy outline.entries
  entries[place.entry].part = part
  Changed { outline: Outline { entries }, selected: place }
}
