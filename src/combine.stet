// Finds neighboring rows that could share a line.
import ./measure { Width }
import ./outline { Cell, Entry, Outline, Row, copies_of, is_hider }
import ./paper
import ./receipt
import ./sale { Sample }

// The row at `entry` and the next one could be combined. `saving` is in millimeters per thousand
// sales.
pub data Offer { entry: Size, saving: Int? }

// The two rows are at one depth with nothing between them, so the same blocks are around both, and
// combining them can't change which receipts a field is on.
fn joined_row(entries: [Entry], at: Size) -> Row? {
  claim (result is not none)
    == (at + 1 < entries.size
      and entries[at].part is :row(_)
      and entries[at + 1].part is :row(_)
      and entries[at].depth == entries[at + 1].depth
      and entries[at].is_double() == entries[at + 1].is_double())
  claim if result is some(row) { row.cells == entries[at].cells() + entries[at + 1].cells() }
  claim if result is some(row) { row.is_double == entries[at].is_double() }

  upper = try entries.get(at)
  lower = try entries.get(at + 1)
  (:row(first), :row(second)) = (upper.part, lower.part) else return none
  if upper.depth != lower.depth or first.is_double != second.is_double { return none }

  align = if first.align == second.align { first.align } else { :spread }
  Row { align, cells: first.cells + second.cells, is_double: first.is_double }
}

pub fn combined(outline: Outline, at: Size) -> Outline {
  require joined_row(outline.entries, at) is not none

  claim result.entries.size == outline.entries.size - 1
  claim result.entries[at].part is :row(row) and row == joined_row(outline.entries, at)
  claim every cell: Cell {
    copies_of(cell, result.entries) == copies_of(cell, outline.entries)
  }

  // The new row is where the two were, and every other entry is as it was.
  claim result.entries[at].depth == outline.entries[at].depth
  claim result.entries[..at] == outline.entries[..at]
  claim result.entries[at + 1..] == outline.entries[at + 2..]

  // It's printed for just the samples that printed each of them.
  claim every sample: Sample {
    is_hider(result.entries, sample, at, none) == is_hider(outline.entries, sample, at, none)
      and is_hider(result.entries, sample, at, none)
        == is_hider(outline.entries, sample, at + 1, none)
  }

  var entries = copy outline.entries
  entries[at].part = :row(joined_row(entries, at) else panic("the rows can be joined"))
  entries.remove(at + 1)
  Outline { entries }
}

// Whether the two rows, once they're joined, take one line at most in each sample that prints them.
pub spec fn fits(outline: Outline, at: Size, samples: [Sample], width: Width) -> Bool {
  joined_row(outline.entries, at) is some(row) and every sample in samples {
    if is_hider(outline.entries, sample, at, none) {
      receipt.print_row(row, sample, width).size <= 1
    }
  }
}

// Whether joining the two rows makes this sample's receipt shorter.
pub spec fn saves_a_line(outline: Outline, at: Size, sample: Sample, width: Width) -> Bool {
  joined_row(outline.entries, at) is some(row)
    and outline.entries[at].part is :row(upper)
    and outline.entries[at + 1].part is :row(lower)
    and is_hider(outline.entries, sample, at, none)
    and receipt.print_row(row, sample, width).size
      < receipt.print_row(upper, sample, width).size + receipt.print_row(lower, sample, width).size
}

pub spec fn is_worth_offering(outline: Outline, at: Size, samples: [Sample], width: Width) -> Bool {
  fits(outline, at, samples, width)
    and any sample in samples { saves_a_line(outline, at, sample, width) }
}

// Returns, from the top down, the pairs that fit in every sample and save a line in at least one.
pub fn offers(outline: Outline, samples: [Sample], width: Width) -> List<Offer> {
  claim every offer in result { fits(outline, offer.entry, samples, width) }
  claim every at in 0..outline.entries.size {
    result.any(offer => offer.entry == at) == is_worth_offering(outline, at, samples, width)
  }

  receipts = samples.map(sample => receipt.print(outline, sample, width))
  hiders = samples.map(sample => outline.hiders(sample))
  var found = List<Offer>()
  for at in 0..outline.entries.size {
    invariant every offer in found {
      offer.entry < at and is_worth_offering(outline, offer.entry, samples, width)
    }

    invariant every earlier in 0..at {
      if is_worth_offering(outline, earlier, samples, width) {
        found.any(offer => offer.entry == earlier)
      }
    }

    row = joined_row(outline.entries, at) else continue
    line_counts = List.filled_by(samples.size, index => {
      if hiders[index][at] is none { receipt.print_row(row, samples[index], width).size } else { 0 }
    })

    if line_counts.any(count => count > 1) { continue }
    saved = List.filled_by(samples.size, index => {
      apart = receipts[index].printed[at].size + receipts[index].printed[at + 1].size
      (apart - line_counts[index]) * paper.line_height
    })

    prove every sample in samples {
      is_hider(outline.entries, sample, at, none) == is_hider(outline.entries, sample, at + 1, none)
    }

    prove every index, sample in samples {
      (saved[index] > 0) == saves_a_line(outline, at, sample, width)
    }

    if saved.any(length => length > 0) {
      found.push(Offer { entry: at, saving: paper.per_thousand_sales(samples, saved) })
    }
  }

  found
}
