// Moves rows, blocks and cells around the outline.
import ./outline { Cell, Entry, Outline, Place, Row, copies_of, deepened, end_of, with_cells }

part proofs/moves

pub type Direction = up | down | left | right

// An outline after a change, and the place to select in it.
pub data Changed { outline: Outline, selected: Place }

pub table Refusal | message: Str {
  at_top          | "That's already at the top."
  at_bottom       | "That's already at the bottom."
  at_edge         | "That's already at the end of its row."
  no_block_above  | "There's no block just above to move that into."
  not_in_block    | "That isn't in a block."
  no_row_above    | "There's no row above to move that to."
  no_row_below    | "There's no row below to move that to."
  not_shared      | "Select one of several cells in a row first."
}

// Whether all that differs is where one entry is. It keeps what it holds and takes in nothing more,
// and the other entries have the same order, depths and conditions.
pub spec fn only_entry_moved(before: [Entry], from: Size, after: [Entry], to: Size) -> Bool {
  if not (from < before.size and to < after.size) { return false }
  count = family_size(before, from)
  levels = after[to].depth - before[from].depth
  family_size(after, to) == count
    and after[..to] + after[to + count..] == before[..from] + before[from + count..]
    and every at in 0..count {
      after[to + at].part == before[from + at].part
        and after[to + at].depth == before[from + at].depth + levels
    }
}

// The number of entries that one entry and its contents take.
spec fn family_size(entries: [Entry], at: Size) -> Int {
  claim if at < entries.size { 1 <= result <= entries.size - at }
  claim if at < entries.size {
    every inner in at + 1..at + result { entries[inner].depth > entries[at].depth }
  }

  claim if at < entries.size and at + result < entries.size {
    entries[at + result].depth <= entries[at].depth
  }

  if at >= entries.size { return 0 }
  later = entries[at + 1..]
  1 + (later.find_where(entry => entry.depth <= entries[at].depth) else later.size)
}

// Whether all that differs is where one cell is.
pub spec fn only_cell_moved(
  before: [Entry],
  from: Size,
  index: Size,
  after: [Entry],
  to: Size,
  position: Size,
) -> Bool {
  from < before.size
    and index < before[from].cells().size
    and to < after.size
    and position < after[to].cells().size
    and after[to].cells()[position] == before[from].cells()[index]
    and without_cell(after, to, position) == without_cell(before, from, index)
}

// A row that's left with no cells goes too.
spec fn without_cell(entries: [Entry], at: Size, index: Size) -> [Entry] {
  if entries.get(at) is some(entry)
      and entry.part is :row(row)
      and index < row.cells.size
      and row.cells.size > 1 {
    entries.with_item_at(at, Entry {
      ..entry,
      part: :row(Row { ..row, cells: row.cells.without(index) }),
    })
  } else if at < entries.size {
    entries.without(at)
  } else {
    entries
  }
}

// Whether there's anywhere to go in that direction.
spec fn can_move_entry(entries: [Entry], at: Size, direction: Direction) -> Bool {
  entry = entries.get(at) else return false
  match direction {
    :up => at > 0
    :down => entry.depth > 0 or at + family_size(entries, at) < entries.size
    :left => entry.depth > 0
    :right => any block in 0..at {
      entries[block].part is :block(_)
        and entries[block].depth == entry.depth
        and block + family_size(entries, block) == at
    }
  }
}

spec fn can_move_cell(entries: [Entry], at: Size, index: Size, direction: Direction) -> Bool {
  entry = entries.get(at) else return false
  match direction {
    :up => any above in 0..at { entries[above].part is :row(_) }
    :down => any below in at + 1..entries.size { entries[below].part is :row(_) }
    :left => index > 0
    :right => index + 1 < entry.cells().size
  }
}

// A block takes its contents along. Right is into the block above, and left is out of a block.
// A cell goes left and right within its row, and up and down to the nearest other row.
pub fn move(outline: Outline, place: Place, direction: Direction) -> Changed {
  require outline.has(place)

  claim succeeds == match place.cell {
    some(index) => can_move_cell(outline.entries, place.entry, index, direction)
    none => can_move_entry(outline.entries, place.entry, direction)
  }

  // What's selected afterward is what moved, and nothing else has changed.
  claim if succeeds {
    match (place.cell, result.selected.cell) {
      (none, none) => only_entry_moved(
        outline.entries, place.entry, result.outline.entries, result.selected.entry,
      )
      (some(index), some(position)) => only_cell_moved(
        outline.entries, place.entry, index, result.outline.entries, result.selected.entry,
        position,
      )
      else => false
    }
  }

  if place.cell is some(cell) {
    move_cell(outline.entries, place.entry, cell, direction)
  } else {
    move_entry(outline.entries, place.entry, direction)
  }
}

fn move_entry(entries: [Entry], at: Size, direction: Direction) -> Changed {
  proved require at < entries.size and entries[0].depth == 0

  claim succeeds == can_move_entry(entries, at, direction)

  claim if succeeds {
    result.selected.cell is none
      and only_entry_moved(entries, at, result.outline.entries, result.selected.entry)
  }

  depth = entries[at].depth
  end = end_of(entries, at)

  // This is the previous entry in the same block, or else that block.
  above = entries[..at].find_last_where(entry => entry.depth <= depth)
  (to, new_depth) = match direction {
    :up => {
      passed = above else fail Refusal.at_top
      (passed, entries[passed].depth)
    }
    :down if end < entries.size and entries[end].depth == depth => (end_of(entries, end), depth)
    :down => (end, Size.of(depth - 1) else fail Refusal.at_bottom)
    :left => {
      block =
        entries[..at].find_last_where(entry => entry.depth < depth) else fail Refusal.not_in_block
      (end_of(entries, block), entries[block].depth)
    }
    :right => {
      block = entries[above else fail Refusal.no_block_above]
      if block.part is not :block(_) or block.depth < depth { fail Refusal.no_block_above }
      (at, depth + 1)
    }
  }

  relocate(entries, at, end, to, new_depth - depth)
}

// Puts the entries in `start..end` before the one that's now at `to`.
fn relocate(entries: [Entry], start: Size, end: Size, to: Size, depth_change: Int) -> Changed {
  proved require start < entries.size and end == start + family_size(entries, start)
  proved require to <= start or end <= to <= entries.size

  // The entry that comes next mustn't end up inside them.
  proved require if entries.get(if to == start { end } else { to }) is some(next) {
    next.depth <= entries[start].depth + depth_change
  }

  claim result.selected.cell is none
    and only_entry_moved(entries, start, result.outline.entries, result.selected.entry)

  moved = deepened(entries[start..end], depth_change)
  if to <= start {
    Changed {
      outline: Outline { entries: entries[..to] + moved + entries[to..start] + entries[end..] },
      selected: Place { entry: to },
    }
  } else {
    Changed {
      outline: Outline { entries: entries[..start] + entries[end..to] + moved + entries[to..] },
      selected: Place { entry: to - moved.size },
    }
  }
}

fn move_cell(entries: [Entry], at: Size, index: Size, direction: Direction) -> Changed {
  proved require at < entries.size and index < entries[at].cells().size

  claim succeeds == can_move_cell(entries, at, index, direction)

  claim if succeeds {
    result.selected.cell is some(position)
      and only_cell_moved(
        entries, at, index, result.outline.entries, result.selected.entry, position,
      )
  }

  match direction {
    :left => swap_cells(entries, at, index, index - 1)
    :right => swap_cells(entries, at, index, index + 1)
    :up => {
      to = entries[..at].find_last_where(entry => entry.part is :row(_))
        else fail Refusal.no_row_above
      transfer(entries, at, index, to, entries[to].cells().size)
    }
    :down => {
      skipped =
        entries[at + 1..].find_where(entry => entry.part is :row(_)) else fail Refusal.no_row_below
      transfer(entries, at, index, at + 1 + skipped, 0)
    }
  }
}

fn swap_cells(entries: [Entry], at: Size, index: Size, other: Int) -> Changed {
  proved require other == index - 1 or other == index + 1

  claim if succeeds {
    result.selected.cell is some(position)
      and only_cell_moved(
        entries, at, index, result.outline.entries, result.selected.entry, position,
      )
  }

  var cells = copy entries[at].cells()
  if not (0 <= other < cells.size) { fail Refusal.at_edge }
  cells.swap(index, other)
  Changed {
    outline: Outline { entries: with_cells(entries, at, cells) },
    selected: Place { entry: at, cell: other },
  }
}

// Moves a cell from the row at `from` to a position in the row at `to`.
fn transfer(entries: [Entry], from: Size, index: Size, to: Size, position: Size) -> Changed {
  proved require from != to

  claim result.selected.cell == position
    and only_cell_moved(
      entries, from, index, result.outline.entries, result.selected.entry, position,
    )

  var source = copy entries[from].cells(), target = copy entries[to].cells()
  target.insert(position, source[index])
  source.remove(index)
  Changed {
    outline: Outline { entries: with_cells(with_cells(entries, to, target), from, source) },
    selected: Place { entry: to - Int(source.is_empty() and from < to), cell: position },
  }
}

// Moves a cell to a new row below its own.
pub fn split_off(outline: Outline, place: Place) -> Changed {
  require outline.has(place)

  claim succeeds == (place.cell is not none and outline.entries[place.entry].cells().size > 1)
  claim if succeeds {
    place.cell is some(index)
      and only_cell_moved(
        outline.entries,
        place.entry,
        index,
        result.outline.entries,
        place.entry + 1,
        0,
      )
      and result.outline.entries[place.entry + 1].cells().size == 1
      and result.outline.entries[place.entry + 1].depth == outline.entries[place.entry].depth
      and result.outline.entries[place.entry + 1].is_double()
        == outline.entries[place.entry].is_double()
  }

  entry = outline.entries[place.entry]
  (:row(row), some(index)) = (entry.part, place.cell) else fail Refusal.not_shared
  if row.cells.size == 1 { fail Refusal.not_shared }

  var others = copy row.cells[..]
  others.remove(index)
  var entries = with_cells(outline.entries, place.entry, others)
  entries.insert(place.entry + 1, Entry {
    ..entry,
    part: :row(Row { ..row, cells: [row.cells[index]] }),
  })

  Changed { outline: Outline { entries }, selected: Place { entry: place.entry + 1 } }
}
