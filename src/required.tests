import ./sale { Sale }
import ./sketch { Seed, nested, samples, sketched }
import ./starter

// Returns the samples that are flagged for the field.
fn lacking(field: Field, lines: [Str]) -> List<Size> {
  flags(sketched(lines), samples, 32).first_where(flag => flag.field == field)?.samples else []
}

test "the starter has every required field" (width: Width) {
  expect flags(starter.first_outline, samples, width).is_empty()
}

test "a field inside the wrong condition is flagged for just the samples that lose it" {
  expect lacking(:total, ["?not_refund", "  total"]) == [8, 9]
  expect lacking(:signature, ["?customer_copy", "  signature"]) == [3, 7, 9]
  expect lacking(:installment_count, ["?installments", "  ?signed", "    installment_count"])
    == [4, 5]
}

test "a field may be in the right condition, or in several that cover every sample" {
  expect lacking(:original_receipt, ["?refund", "  original_receipt"]).is_empty()
  expect lacking(:total, ["?refund", "  total", "?not_refund", "  total"]).is_empty()
}

test "a text that looks like the field doesn't count, and an optional field is never flagged" {
  expect lacking(:total, ["TOTAL $4.75"]).size == 10
  expect lacking(:tip, []).is_empty()
}

test "a flag has a cause" {
  hidden = sketched(["?merchant_copy", "  ?refund", "    date total"])
  expect cause(hidden, samples[0], :total) == :inside(Place { entry: 2, cell: 1 }, :merchant_copy)
  expect cause(hidden, samples[1], :total) == :inside(Place { entry: 2, cell: 1 }, :refund)
  expect cause(hidden, samples[0], :time) == :not_in_outline

  undated = Sample { ..samples[9], sale: Sale { ..samples[9].sale, date: " " } }
  expect flags(hidden, [undated], 32).has(Flag { field: :date, samples: [0] })
  expect cause(hidden, undated, :date) == :no_value(Place { entry: 2, cell: 0 })
}

fn approved_with(code: Str) -> Sample {
  Sample { ..samples[0], sale: Sale { ..samples[0].sale, approval_code: code } }
}

test "a value of which nothing can be seen is missing" {
  // A zero-width space, joiners, a soft hyphen, a Hangul filler, an empty Braille cell, an accent
  // with no letter, and more of them than fit on a line.
  code: Text = each(
    "\u{200b}",
    "\u{200d} \u{2060}\u{feff}",
    "\u{ad}",
    "\u{3164}",
    "\u{2800}",
    "\u{301}",
    "\u{200b}".repeat(40),
  )

  sample = approved_with(code)
  expect flags(starter.first_outline, [sample], 32)
    == [Flag { field: :approval_code, samples: [0] }]
  expect cause(starter.first_outline, sample, :approval_code) is :no_value(_)
  expect receipt.print(sketched(["approval_code"]), sample, 32).line_count() == 0
}

test "one character that can be seen is enough" {
  code: Text = each("0", ".", "承", "e\u{301}", "\u{200b}".repeat(40) + "7")
  expect flags(starter.first_outline, [approved_with(code)], 32).is_empty()
}

// The model looks only at the outline, and walks up from each row through the blocks around it.
test "flags match a plain model" (seeds: List<(u8, Seed)>) {
  entries = nested(seeds).entries
  found = flags(Outline { entries }, samples, 24)
  for index, sample in samples {
    var reached = List<Field>()
    for at, entry in entries {
      var depth = entry.depth, is_open = true
      for above in reverse entries[..at] {
        if above.depth >= depth { continue }
        depth = above.depth
        if above.part is :block(condition) and not condition.holds_for(sample) { is_open = false }
      }

      if is_open { reached.append(entry.cells().filter_map(cell => cell.field)) }
    }

    expect found.filter(flag => flag.samples.has(index)).map(flag => flag.field)
      == Field.all.filter(field => field.is_required_in(sample) and not reached.has(field))
  }
}
