// The outline of a receipt: its rows, and the blocks that are printed only for some sales.
import ./field { Field }
import ./line { Align }
import ./sale { Condition, Sample }

// A field's value with `text` as its label, or just the text if there's no field.
pub data Cell { text: Text = "", field: Field? = none }

pub type Cells = List<Cell> where it.size > 0, "a row needs at least one cell"

// `is_double` marks the row for printing at double width.
pub data Row { align: Align, cells: Cells, is_double: Bool = false }

pub type Part = row(Row) | block(Condition) | divider | blank

// A block holds the entries after it that are deeper than it is.
pub data Entry { depth: Size, part: Part }

pub data Outline { entries: List<Entry> }
  where is_well_nested(entries), "an entry is deeper than the blocks around it"

fn is_well_nested(entries: [Entry]) -> Bool {
  every at in 0..entries.size {
    if at == 0 {
      entries[at].depth == 0
    } else {
      entries[at].depth - entries[at - 1].depth <= Int(entries[at - 1].part is :block(_))
    }
  }
}

// An entry, or one cell of a row.
pub data Place { entry: Size, cell: Size? = none }

pub fn Cell.of(field: Field) -> Cell { Cell { text: field.label, field } }

pub fn Cell.name(self) -> Text {
  if @field is some(field) { field.title } else { "\"{@text}\"" }
}

pub fn Entry.cells(self) -> [Cell] {
  if @part is :row(row) { row.cells } else { [] }
}

pub fn Entry.is_double(self) -> Bool { @part is :row(row) and row.is_double }

pub fn Outline.has(self, place: Place) -> Bool {
  entry = @entries.get(place.entry) else return false
  if place.cell is some(cell) { cell < entry.cells().size } else { true }
}

// Returns the position that follows an entry and all that it holds.
pub fn end_of(entries: [Entry], at: Size) -> Size {
  held = entries[at + 1..]
  at + 1 + (held.find_where(entry => entry.depth <= entries[at].depth) else held.size)
}

pub spec fn copies_of(cell: Cell, entries: [Entry]) -> Int {
  entries.sum(entry => entry.cells().count(each => each == cell))
}

pub fn deepened(entries: [Entry], levels: Int) -> List<Entry> {
  claim result.size == entries.size
  claim every cell: Cell { copies_of(cell, result) == copies_of(cell, entries) }

  entries.map(entry => Entry { ..entry, depth: entry.depth + levels })
}

// Replaces the cells of the row at that position. A row that's left with none is removed.
pub fn with_cells(entries: [Entry], at: Size, take cells: List<Cell>) -> List<Entry> {
  :row(row) = entries[at].part else panic("only a row has cells")
  var changed = copy entries
  if cells.is_empty() { changed.remove(at) } else { changed[at].part = :row(Row { ..row, cells }) }

  changed
}

// Whether this is a block that the sample doesn't print.
pub fn Entry.is_closed_to(self, sample: Sample) -> Bool {
  @part is :block(condition) and not condition.holds_for(sample)
}

pub spec fn encloses(entries: [Entry], block: Int, at: Int) -> Bool {
  0 <= block < at < entries.size
    and every inner in block + 1..at + 1 { entries[inner].depth > entries[block].depth }
}

// Returns for each entry the outermost block that keeps it out of the sample, or none if it's
// printed.
pub fn Outline.hiders(self, sample: Sample) -> List<Size?> {
  claim result.size == @entries.size
  claim every at in 0..result.size { is_hider(@entries, sample, at, result[at]) }

  var hiders = List<Size?>(), hider: Size? = none
  for at, entry in @entries {
    invariant match hider {
      some(block) => block < at
        and @entries[block].is_closed_to(sample)
        and (block == at - 1 or encloses(@entries, block, at - 1))
        and is_hider(@entries, sample, block, none)
      none => at == 0
        or (is_hider(@entries, sample, at - 1, none) and not @entries[at - 1].is_closed_to(sample))
    }

    if hider is some(block) and entry.depth <= @entries[block].depth { hider = none }
    hiders.push(hider)
    if hider is none and entry.is_closed_to(sample) { hider = at }
  }

  hiders
}

pub spec fn is_hider(entries: [Entry], sample: Sample, at: Int, hider: Size?) -> Bool {
  match hider {
    some(block) => encloses(entries, block, at) and entries[block].is_closed_to(sample)
    none => every block in 0..entries.size {
      not (encloses(entries, block, at) and entries[block].is_closed_to(sample))
    }
  }
}
