// No move loses or repeats a field. That follows from what `move` and `split_off` claim.
part of moves

pub proof fn moving_an_entry_keeps_every_cell(
  before: [Entry],
  from: Size,
  after: [Entry],
  to: Size,
) {
  require only_entry_moved(before, from, after, to)

  claim every cell: Cell { copies_of(cell, after) == copies_of(cell, before) }

  count = family_size(before, from)
  same_parts_have_same_cells(before[from..from + count], after[to..to + count])
  cells_are_inside_or_around(before, from, from + count)
  cells_are_inside_or_around(after, to, to + count)
}

pub proof fn moving_a_cell_keeps_every_cell(
  before: [Entry],
  from: Size,
  index: Size,
  after: [Entry],
  to: Size,
  position: Size,
) {
  require only_cell_moved(before, from, index, after, to, position)

  claim every cell: Cell { copies_of(cell, after) == copies_of(cell, before) }

  // Without the moved cell the outlines are the same, and each loses just that cell.
  only_that_cell_goes(before, from, index)
  only_that_cell_goes(after, to, position)
}

proof fn same_parts_have_same_cells(before: [Entry], after: [Entry]) {
  require before.size == after.size,
    every at in 0..before.size { after[at].part == before[at].part }

  claim every cell: Cell { copies_of(cell, after) == copies_of(cell, before) }

  if before.size > 0 { same_parts_have_same_cells(before[1..], after[1..]) }
}

proof fn cells_are_inside_or_around(entries: [Entry], start: Size, end: Size) {
  require start <= end <= entries.size

  claim every cell: Cell {
    copies_of(cell, entries)
      == copies_of(cell, entries[start..end]) + copies_of(cell, entries[..start] + entries[end..])
  }
}

proof fn only_that_cell_goes(entries: [Entry], at: Size, index: Size) {
  require at < entries.size, index < entries[at].cells().size

  claim every cell: Cell {
    copies_of(cell, entries)
      == copies_of(cell, without_cell(entries, at, index)) + Int(entries[at].cells()[index] == cell)
  }
}
