// A pane below the outline is a list of lines, which is both measured and drawn. So its height
// can't differ from what's on the screen.
import extra/term_ui as ui
import extra/tui { Run }

// A panel's border takes a row above its lines, and one below.
pub const border_rows = 2

pub type Line =
  // It wraps, to that many rows.
  | paragraph(Run, Size)
  | label(Run)
  // Labels side by side, with that many columns for each.
  | labels(List<Run>, Size)

pub fn paragraph(take run: Run, columns: Size) -> Line {
  rows = tui.wrap([run], columns).size
  :paragraph(run, rows)
}

pub fn Line.rows(self) -> Size {
  match self {
    :paragraph(_, rows) => rows
    :label(_) | :labels(_, _) => 1
  }
}

pub fn height(lines: [Line]) -> Int { border_rows + lines.sum(line => line.rows()) }

// `lines_for` is given the number of columns inside the border.
pub fn show(title: Str, lines_for: fn(Size) -> List<Line>) {
  ui.panel(title, () => ui.with_size(height: :fit, (columns, _) => {
    for line in lines_for(columns) { line.show() }
  }))
}

fn Line.show(self) {
  match self {
    :paragraph(run, _) => ui.text(run.text, style: run.style)
    :label(run) => ui.label(run.text, style: run.style)
    :labels(runs, columns) => ui.row(() => {
      for run in runs { ui.label(run.text, style: run.style, width: :fixed(columns)) }
    })
  }
}
