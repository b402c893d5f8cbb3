// Draws the review of the template, below the outline.
import extra/term_ui as ui
import extra/tui { Run }
import ./app { App }
import ./finding { Finding }
import ./paper
import ./styles

const usage_columns = 21

// The rows that the edges of the outline, the checks and the paper's estimates take.
const edge_rows = 6

// The checks leave the outline this many lines, if counting their flags and risks is enough.
const least_outline_lines = 6

// The rest are in a dialog, so that the outline keeps its room.
const flags_shown = 2

// `rows` is the height that the checks share with the outline and the paper's estimates.
pub fn checks(state: App, rows: Size) {
  ui.panel("Checks", () => ui.with_size(height: :fit, (columns, _) => {
    if state.review.is_clear() {
      ui.label("✓ No required field is missing", style: styles.all_clear)
    }

    (flags, risks) = spelled_out(state, columns, rows)
    for text in flags { ui.text(text, style: styles.flag) }
    other_flags = state.review.flags.size - flags.size
    if other_flags > 0 {
      ui.label(
        "✗ {other_flags} {if flags.is_empty() { "missing" } else { "more" }} (!)",
        style: styles.flag,
      )
    }

    for text in risks { ui.text(text, style: styles.risk) }
    other_risks = state.review.risks.size - risks.size
    if other_risks > 0 {
      ui.label(
        "? {other_risks} {if risks.is_empty() { "" } else { "more " }}at risk (!)",
        style: styles.risk,
      )
    }

    offers = state.review.offers
    if not offers.is_empty() {
      ui.label("↓ {offers.size.with_noun("row", "rows")} to combine (c)", style: styles.offer)
    }
  }))
}

// Returns the texts of the flags and of the risks that there's room for. A risk has room only after
// every flag, and even in a tall window they take at most two fifths of the rows between them.
fn spelled_out(state: App, columns: Size, rows: Size) -> (List<Text>, List<Text>) {
  found = state.review
  var flags = found.flags.first_items(flags_shown)
    .map(flag => "✗ {Finding.flag(flag).describe(state.template)}")
  var risks = List<Text>()
  if flags.size == found.flags.size {
    risks = found.risks.map(risk => "? {Finding.risk(risk).describe(state.template)}")
  }

  paper_lines = found.usage.size.ceil_div(usage_per_line(columns))
  room = rows - edge_rows - least_outline_lines - paper_lines - Int(not found.offers.is_empty())
  loop {
    text_rows = rows_for(flags, columns) + rows_for(risks, columns)
    count_rows = Int(flags.size < found.flags.size) + Int(risks.size < found.risks.size)
    if text_rows + count_rows <= room and text_rows <= rows * 2 / 5 { break }
    if (risks.pop() else flags.pop()) is none { break }
  }

  (flags, risks)
}

fn rows_for(texts: [Text], columns: Size) -> Int {
  texts.sum(text => tui.wrap([Run { text }], columns).size)
}

fn usage_per_line(columns: Size) -> Size { max(columns / usage_columns, 1) }

pub fn paper_use(state: App) {
  ui.panel("Paper per 1,000 sales", () => ui.with_size(height: :fit, (columns, _) => {
    for group in state.review.usage.chunks(usage_per_line(columns)) {
      ui.row(
        () => for usage in group {
          ui.label(
            "{usage.width} wide: {paper.in_meters(usage.millimeters)}",
            style: if usage.width == state.template.width { styles.strong } else { styles.muted },
            width: :fixed(usage_columns),
          )
        }
      )
    }
  }))
}
