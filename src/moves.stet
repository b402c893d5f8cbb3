// Moves rows, blocks and cells around the outline.
import ./outline { Cell, Entry, Outline, Place, Row, copies_of, deepened, end_of, with_cells }

pub type Direction = up | down | left | right

// An outline after a change, and the place to select in it.
pub data Changed { outline: Outline, selected: Place }

pub table Refusal | message: Str {
  at_top          | "That's already at the top."
  at_bottom       | "That's already at the bottom."
  at_edge         | "That's already at the end of its row."
  no_block_above  | "There's no block just above to move that into."
  not_in_block    | "That isn't in a block."
  no_row_above    | "There's no row above to move that to."
  no_row_below    | "There's no row below to move that to."
  not_shared      | "Select one of several cells in a row first."
}

// A block takes its contents along. Right is into the block above, and left is out of a block.
// A cell goes left and right within its row, and up and down to the nearest other row.
pub fn move(outline: Outline, place: Place, direction: Direction) -> Changed {
  require outline.has(place)

  claim if succeeds {
    every cell: Cell {
      copies_of(cell, result.outline.entries) == copies_of(cell, outline.entries)
    }
  }

  if place.cell is some(cell) {
    move_cell(outline.entries, place.entry, cell, direction)
  } else {
    move_entry(outline.entries, place.entry, direction)
  }
}

fn move_entry(entries: [Entry], at: Size, direction: Direction) -> Changed {
  claim if succeeds {
    every cell: Cell {
      copies_of(cell, result.outline.entries) == copies_of(cell, entries)
    }
  }

  depth = entries[at].depth
  end = end_of(entries, at)

  // This is the previous entry in the same block, or else that block.
  above = entries[..at].find_last_where(entry => entry.depth <= depth)
  (to, new_depth) = match direction {
    :up => {
      passed = above else fail Refusal.at_top
      (passed, entries[passed].depth)
    }
    :down if end < entries.size and entries[end].depth == depth => (end_of(entries, end), depth)
    :down => (end, Size.of(depth - 1) else fail Refusal.at_bottom)
    :left => {
      block =
        entries[..at].find_last_where(entry => entry.depth < depth) else fail Refusal.not_in_block
      (end_of(entries, block), entries[block].depth)
    }
    :right => {
      block = entries[above else fail Refusal.no_block_above]
      if block.part is not :block(_) or block.depth < depth { fail Refusal.no_block_above }
      (at, depth + 1)
    }
  }

  relocate(entries, at, end, to, new_depth - depth)
}

// Puts the entries in `start..end` before the one that's now at `to`.
fn relocate(entries: [Entry], start: Size, end: Size, to: Size, depth_change: Int) -> Changed {
  claim every cell: Cell {
    copies_of(cell, result.outline.entries) == copies_of(cell, entries)
  }

  moved = deepened(entries[start..end], depth_change)
  if to <= start {
    Changed {
      outline: Outline { entries: entries[..to] + moved + entries[to..start] + entries[end..] },
      selected: Place { entry: to },
    }
  } else {
    Changed {
      outline: Outline { entries: entries[..start] + entries[end..to] + moved + entries[to..] },
      selected: Place { entry: to - moved.size },
    }
  }
}

fn move_cell(entries: [Entry], at: Size, index: Size, direction: Direction) -> Changed {
  claim if succeeds {
    every cell: Cell {
      copies_of(cell, result.outline.entries) == copies_of(cell, entries)
    }
  }

  match direction {
    :left => swap_cells(entries, at, index, index - 1)
    :right => swap_cells(entries, at, index, index + 1)
    :up => {
      to = entries[..at].find_last_where(entry => entry.part is :row(_))
        else fail Refusal.no_row_above
      transfer(entries, at, index, to, entries[to].cells().size)
    }
    :down => {
      skipped =
        entries[at + 1..].find_where(entry => entry.part is :row(_)) else fail Refusal.no_row_below
      transfer(entries, at, index, at + 1 + skipped, 0)
    }
  }
}

fn swap_cells(entries: [Entry], at: Size, index: Size, other: Int) -> Changed {
  claim if succeeds {
    every cell: Cell {
      copies_of(cell, result.outline.entries) == copies_of(cell, entries)
    }
  }

  var cells = copy entries[at].cells()
  if not (0 <= other < cells.size) { fail Refusal.at_edge }
  cells.swap(index, other)
  Changed {
    outline: Outline { entries: with_cells(entries, at, cells) },
    selected: Place { entry: at, cell: other },
  }
}

// Moves a cell from the row at `from` to a position in the row at `to`.
fn transfer(entries: [Entry], from: Size, index: Size, to: Size, position: Size) -> Changed {
  proved require from != to

  claim every cell: Cell {
    copies_of(cell, result.outline.entries) == copies_of(cell, entries)
  }

  var source = copy entries[from].cells(), target = copy entries[to].cells()
  target.insert(position, source[index])
  source.remove(index)
  Changed {
    outline: Outline { entries: with_cells(with_cells(entries, to, target), from, source) },
    selected: Place { entry: to - Int(source.is_empty() and from < to), cell: position },
  }
}

// Moves a cell to a new row below its own.
pub fn split_off(outline: Outline, place: Place) -> Changed {
  require outline.has(place)

  claim if succeeds {
    every cell: Cell {
      copies_of(cell, result.outline.entries) == copies_of(cell, outline.entries)
    }
  }

  entry = outline.entries[place.entry]
  (:row(row), some(index)) = (entry.part, place.cell) else fail Refusal.not_shared
  if row.cells.size == 1 { fail Refusal.not_shared }

  var others = copy row.cells[..]
  others.remove(index)
  var entries = with_cells(outline.entries, place.entry, others)
  entries.insert(place.entry + 1, Entry {
    ..entry,
    part: :row(Row { ..row, cells: [row.cells[index]] }),
  })

  Changed { outline: Outline { entries }, selected: Place { entry: place.entry + 1 } }
}
