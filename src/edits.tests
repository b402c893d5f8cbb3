import ./sketch { sketch_of, sketched }

const before = sketched(["a b", "?refund", "  c", "  -"])
const empty = sketched([])

fn drawn(changed: Changed) -> List<Text> { sketch_of(changed.outline, changed.selected) }

fn at(entry: Size, cell: Size? = none) -> Place { Place { entry, cell } }

test "an entry is added below the selection, or inside a selected block" {
  expect drawn(add_entry(before, at(0), :blank)) == ["a b", ">_", "?refund", "  c", "  -"]
  expect drawn(add_entry(before, at(1), :blank)) == ["a b", "?refund", "  >_", "  c", "  -"]
  expect drawn(add_entry(empty, at(0), :divider)) == [">-"]
}

test "a cell is added to the selected row, if there is one" {
  tip = Cell.of(:tip)
  expect drawn(add_cell(before, at(0), tip))[0] == "a b *tip"
  expect drawn(add_cell(before, at(0, 0), tip))[0] == "a *tip b"
  expect drawn(add_cell(before, at(3), tip)) == ["a b", "?refund", "  c", "  -", "  >tip"]
  expect drawn(add_cell(empty, at(0), tip)) == [">tip"]
}

test "a block is put around an entry, and taken away again" {
  enclosed = enclose(before, 1, :signed)
  expect drawn(enclosed) == ["a b", ">?signed", "  ?refund", "    c", "    -"]
  expect dissolve(enclosed.outline, 1).outline == before
}

test "removing takes a cell, a row or a whole block" {
  expect drawn(remove(before, at(0, 1)))[0] == "*a"
  expect drawn(remove(before, at(2, 0))) == ["a b", "?refund", "  >-"]
  expect drawn(remove(before, at(1))) == [">a b"]
  expect remove(sketched(["a"]), at(0)) == Changed { outline: empty, selected: at(0) }
}

test "a text, a condition and an alignment are changed in place" {
  expect drawn(set_text(before, at(0, 1), "z"))[0] == "a *z"
  expect drawn(set_text(before, at(0), "z"))[0] == ">z b"
  expect drawn(set_condition(before, at(1), :tipped)) == ["a b", ">?tipped", "  c", "  -"]
  expect realign(before, at(0)).outline.entries[0].part is :row(Row { align: :left, .. })
}

test "a row is marked for double width, and the mark is taken off again" {
  marked = toggle_double(before, at(0, 1))
  expect drawn(marked) == ["2x a *b", "?refund", "  c", "  -"]
  expect toggle_double(marked.outline, at(0)).outline == before
}

test "a row keeps its mark when it's edited, and a new row has none" {
  marked = sketched(["2x a b"])
  expect drawn(set_text(marked, at(0, 1), "z")) == ["2x a *z"]
  expect drawn(add_cell(marked, at(0), Cell.of(:tip))) == ["2x a b *tip"]
  expect drawn(remove(marked, at(0, 0))) == ["2x *b"]
  expect drawn(realign(marked, at(0))) == [">2x a b"]
  expect drawn(add_entry(marked, at(0), row_of(Cell.of(:tip)))) == ["2x a b", ">tip"]
}
