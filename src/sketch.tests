// Helpers for tests, which write an outline as a sketch. That has a line for each entry, indented
// by two spaces for each block around it:
//
//     date time     a row, where a word that isn't a field's name is a fixed text
//     2x total      a row that's marked for double width
//     ?refund       a block
//     -             a divider
//     _             a blank line
import ./field { Field }
import ./line { Align }
import ./outline { Cell, Entry, Outline, Part, Place, Row }
import ./sale { Condition, Sample, samples_of }
import ./starter

pub const samples = samples_of(starter.sales)

pub fn sample_named(title: Str) -> Sample {
  samples.first_where(sample => sample.title() == title) else panic("there's no such sample")
}

pub fn sketched(lines: [Str]) -> Outline {
  Outline {
    entries: lines.map(line => {
      Entry { depth: (line.size - line.trim_start().size) / 2, part: part_of(line.trim_start()) }
    }),
  }
}

fn part_of(text: Str) -> Part {
  if text == "-" { return :divider }
  if text == "_" { return :blank }
  if text.strip_prefix("?") is some(name) {
    return :block(Condition.from_name(name) else panic("there's no such condition"))
  }

  cells = text.trim_prefix("2x ").words().map(word => {
    if Field.from_name(word) is some(field) { Cell.of(field) } else { Cell { text: word } }
  })

  :row(Row { align: :spread, cells, is_double: text.starts_with("2x ") })
}

// Draws an outline, with a > before the selected entry or a * before the selected cell.
pub fn sketch_of(outline: Outline, selected: Place) -> List<Text> {
  var lines = List<Text>()
  for at, entry in outline.entries {
    text: Text = match entry.part {
      :divider => "-"
      :blank => "_"
      :block(condition) => "?{condition}"
      :row(row) => List
        .filled_by(row.cells.size, index => {
          cell = row.cells[index]
          mark(selected == Place { entry: at, cell: index }, "*")
            + (cell.field?.name else cell.text)
        })
        .join(" ")
    }

    marks = mark(selected == Place { entry: at }, ">") + mark(entry.is_double(), "2x ")
    lines.push("  ".repeat(entry.depth) + marks + text)
  }

  lines
}

fn mark(is_shown: Bool, sign: Str) -> Text {
  if is_shown { sign } else { "" }
}

// An entry to generate. A row's first cell is apart from the others, so that it always has one.
pub type Seed =
  | row(Align, Cell, List<Cell>)
  | double(Align, Cell, List<Cell>)
  | field(Field)
  | block(Condition)
  | divider
  | blank

// Makes an outline from generated depths and entries, by lifting any that are too deep.
pub fn nested(seeds: [(u8, Seed)]) -> Outline {
  var entries = List<Entry>(), deepest = 0
  for (wanted, seed) in seeds {
    depth = min(Int(wanted), deepest)
    part: Part = match seed {
      :row(align, first, others) => :row(Row { align, cells: [first] + others })
      :double(align, first, others) => :row(Row { align, cells: [first] + others, is_double: true })
      :field(field) => part_of(field.name)
      :block(condition) => :block(condition)
      :divider => :divider
      :blank => :blank
    }

    entries.push(Entry { depth, part })
    deepest = depth + Int(part is :block(_))
  }

  Outline { entries }
}
