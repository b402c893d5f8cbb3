import ./outline { Part }
import ./sale { Condition }
import ./sketch { Seed, nested, sketch_of, sketched }

const before = sketched(["a b", "?refund", "  c", "  d", "e"])

fn moved(entry: Size, cell: Size?, direction: Direction) -> List<Text> {
  changed = move(before, Place { entry, cell }, direction)
  sketch_of(changed.outline, changed.selected)
}

test "a row passes a whole block, and a block takes its rows along" {
  expect moved(0, none, :down) == ["?refund", "  c", "  d", ">a b", "e"]
  expect moved(4, none, :up) == ["a b", ">e", "?refund", "  c", "  d"]
  expect moved(1, none, :up) == [">?refund", "  c", "  d", "a b", "e"]
  expect moved(1, none, :down) == ["a b", "e", ">?refund", "  c", "  d"]
}

test "a row steps out of its block at either end" {
  expect moved(2, none, :down) == ["a b", "?refund", "  d", "  >c", "e"]
  expect moved(2, none, :up) == ["a b", ">c", "?refund", "  d", "e"]
  expect moved(3, none, :down) == ["a b", "?refund", "  c", ">d", "e"]
}

test "right nests, and left leaves the rest of the block behind" {
  expect moved(4, none, :right) == ["a b", "?refund", "  c", "  d", "  >e"]
  expect moved(2, none, :left) == ["a b", "?refund", "  d", ">c", "e"]
}

test "a cell moves within its row, and to other rows" {
  expect moved(0, 0, :right) == ["b *a", "?refund", "  c", "  d", "e"]
  expect moved(0, 0, :down) == ["b", "?refund", "  *a c", "  d", "e"]
  expect moved(2, 0, :up) == ["a b *c", "?refund", "  d", "e"]
  expect moved(3, 0, :down) == ["a b", "?refund", "  c", "*d e"]
}

test "a move with nowhere to go says why" {
  expect moved(0, none, :up) fails :at_top
  expect moved(4, none, :down) fails :at_bottom
  expect moved(each(0, 1, 2, 3), none, :right) fails :no_block_above
  expect moved(1, none, :left) fails :not_in_block
  expect moved(0, 0, :left) fails :at_edge
  expect moved(0, 1, :up) fails :no_row_above
  expect moved(4, 0, :down) fails :no_row_below
}

test "a cell is split off into a row of its own" {
  changed = split_off(before, Place { entry: 0, cell: 0 })
  expect sketch_of(changed.outline, changed.selected) == ["b", ">a", "?refund", "  c", "  d", "e"]
  expect split_off(before, Place { entry: 2, cell: 0 }) fails :not_shared
}

test "a mark for double width stays with its row, and a cell that's split off keeps it" {
  marked = sketched(["2x a b", "c d"])
  (changed, expected): (Changed, List<Text>) = each(
    (move(marked, Place { entry: 0 }, :down), ["c d", ">2x a b"]),
    (move(marked, Place { entry: 0, cell: 0 }, :right), ["2x b *a", "c d"]),
    (move(marked, Place { entry: 0, cell: 0 }, :down), ["2x b", "*a c d"]),
    (move(marked, Place { entry: 1, cell: 0 }, :up), ["2x a b *c", "d"]),
    (split_off(marked, Place { entry: 0, cell: 1 }), ["2x a", ">2x b", "c d"]),
  )

  expect sketch_of(changed.outline, changed.selected) == expected
}

test "the selection follows what's moved" (
  seeds: List<(u8, Seed)>,
  at: u8,
  cell: u8?,
  direction: Direction,
) {
  start = nested(seeds + [(u8(0), Seed.blank)])
  entry = at % start.entries.size
  cells = start.entries[entry].cells()
  place = Place {
    entry,
    cell: if cell is some(n) and cells.size > 0 { n % cells.size } else { none },
  }

  changed = move(start, place, direction) catch _ { return }
  selected = changed.outline.entries[changed.selected.entry]
  if place.cell is some(index) {
    expect selected.cells()[changed.selected.cell else panic("a cell is selected")] == cells[index]
  } else {
    expect selected.part == start.entries[entry].part
    expect end_of(changed.outline.entries, changed.selected.entry) - changed.selected.entry
      == end_of(start.entries, entry) - entry
  }
}

// The model is a real tree, with no depths. A path has a position for each level.
data Node { part: Part, children: List<Node> }

fn flattened(nodes: [Node], depth: Size) -> List<Entry> {
  nodes.flat_map(node => [Entry { depth, part: node.part }] + flattened(node.children, depth + 1))
}

// Returns the path of each entry, from the top down.
fn paths_in(nodes: [Node]) -> List<List<Size>> {
  var paths = List<List<Size>>()
  for at, node in nodes {
    paths.push([at])
    for inner in paths_in(node.children) { paths.push([at] + inner) }
  }

  paths
}

// Returns false if there's nowhere to go.
fn move_node(edit nodes: List<Node>, path: [Size], direction: Direction) -> Bool {
  at = path[0]
  if path.size > 1 {
    if move_node(edit nodes[at].children, path[1..], direction) { return true }
    if direction is :right { return false }

    // It's at an end of its block, or was asked to leave it.
    leaving = nodes[at].children.remove(path[1])
    nodes.insert(if direction is :up { at } else { at + 1 }, leaving)
    return true
  }

  match direction {
    :up if at > 0 => nodes.swap(at - 1, at)
    :down if at + 1 < nodes.size => nodes.swap(at, at + 1)
    :right if at > 0 and nodes[at - 1].part is :block(_) => {
      entering = nodes.remove(at)
      nodes[at - 1].children.push(entering)
    }
    else => return false
  }

  true
}

// Returns every way to nest that many entries. They're numbered from `first`, so no two are alike.
fn forests(count: Size, first: Size) -> List<List<Node>> {
  if count == 0 { return [[]] }

  var all = List<List<Node>>()
  row: Part = :row(Row { align: :left, cells: [Cell { text: "{first}" }] })
  for rest in forests(count - 1, first + 1) { all.push([Node { part: row, children: [] }] + rest) }
  for held in 0..count {
    for children in forests(held, first + 1) {
      for rest in forests(count - 1 - held, first + 1 + held) {
        all.push([Node { part: :block(Condition.all[first]), children }] + rest)
      }
    }
  }

  all
}

test "in every outline of up to six entries, a move lands where it does in a tree" {
  direction = each(Direction.all)
  for forest in forests(each(1..7), 0) {
    start = Outline { entries: flattened(forest, 0) }
    for entry, path in paths_in(forest) {
      var model = copy forest
      if move_node(edit model, path, direction) {
        expect move(start, Place { entry }, direction).outline.entries == flattened(model, 0)
      } else {
        expect move(start, Place { entry }, direction) fails _
      }
    }
  }
}
