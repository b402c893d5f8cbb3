import ./required
import ./sale { Sale, samples_of }
import ./sketch { Seed, nested, samples, sketched }
import ./starter

fn offered(lines: [Str], width: Width) -> List<Size> {
  offers(sketched(lines), samples, width).map(offer => offer.entry)
}

test "rows are offered only if the longest sample fits" {
  // The longest is "08:15  TOTAL $1,249,992.00".
  expect offered(["time", "total"], 26) == [0]
  expect offered(["time", "total"], 25).is_empty()
}

test "a sample that never happens still has to fit" {
  sales = [starter.sales[0], Sale { ..starter.sales[3], share: 0 }]
  expect offers(sketched(["time", "total"]), samples_of(sales), 25).is_empty()
}

test "a sample that doesn't print the rows doesn't stand in their way" {
  expect offered(["?refund", "  time", "  total"], 20) == [1]
}

test "rows aren't combined across a block's edge or a divider" {
  expect offered(["a", "?refund", "  b", "c", "-", "d", "_", "e"], 80).is_empty()
  expect offered(["?refund", "  a", "?refund", "  b"], 80).is_empty()
}

test "a marked row is combined only with another, and they make a marked one" {
  expect offered(["a", "2x b", "2x c", "d"], 80) == [1]
  expect combined(sketched(["2x b", "2x c"]), 0) == sketched(["2x b c"])
}

test "marked rows are offered only if they fit at double width" {
  expect offered(["2x time", "2x total"], 52) == [0]
  expect offered(["2x time", "2x total"], 51).is_empty()
}

test "rows that are never printed together save nothing" {
  expect offered(["tip", "original_receipt"], 80).is_empty()
  expect offered(["?refund", "  ?credit", "    a", "    b"], 80).is_empty()
}

test "three short rows are offered as two pairs, and checked again after one is taken" {
  expect offered(["time", "time", "time"], 18) == [0, 1]
  expect offers(combined(sketched(["time", "time", "time"]), 0), samples, 18).is_empty()
}

fn line_count(outline: Outline, sample: Sample, width: Width) -> Int {
  receipt.print(outline, sample, width).line_count()
}

test "offers match combining each pair and printing every sample" (
  seeds: List<(u8, Seed)>,
  extra: Sale,
  width: Width,
) {
  before = Outline { entries: nested(seeds.first_items(8)).entries + starter.first_outline.entries }
  all = samples_of(starter.sales + [extra])
  found = offers(before, all, width)
  for at in 0..before.entries.size {
    is_offered = found.any(offer => offer.entry == at)
    if joined_row(before.entries, at) is none {
      expect not is_offered
      continue
    }

    after = combined(before, at)
    is_one_line = all.all(sample => receipt.print(after, sample, width).printed[at].size <= 1)
    is_shorter =
      all.any(sample => line_count(after, sample, width) < line_count(before, sample, width))
    expect is_offered == (is_one_line and is_shorter)
    if is_offered {
      expect required.flags(after, all, width) == required.flags(before, all, width)
    }
  }
}
