// Draws the review of the template, below the outline.
import extra/tui { Run, Style }
import ./app { App }
import ./finding { Finding, findings_in }
import ./pane { Line }
import ./paper
import ./review { Review }
import ./styles

const usage_columns = 21

// The rest are in a dialog, so that the outline keeps its room.
const flags_shown = 2

// How the checks show each kind of finding. Those that aren't spelled out are counted, in words
// that depend on whether they're all of their kind or the rest of it.
table Severity | sign: Str | style: Style | all_counted: Str | rest_counted: Str {
  flag         | "✗"       | styles.flag  | "missing"        | "more"
  risk         | "?"       | styles.risk  | "at risk"        | "more at risk"
}

table severity_of(finding: Finding) -> Severity {
  :flag(_) => :flag
  :risk(_) => :risk
}

// The panes keep to `room` of the window's `rows`, if counting their findings is enough.
pub fn show(state: App, room: Int, rows: Size) {
  pane.show("Checks", columns => {
    checks(state, columns, room - pane.height(paper_use(state, columns)), rows)
  })

  pane.show("Paper per 1,000 sales", columns => paper_use(state, columns))
}

// Spells out as many findings as there's room for, in order. Even in a tall window they take at
// most two fifths of its rows.
fn checks(state: App, columns: Size, room: Int, rows: Size) -> List<Line> {
  findings = findings_in(state.review)

  // A risk is spelled out only after every flag.
  most = if state.review.flags.size > flags_shown { flags_shown } else { findings.size }
  var spelled = findings[..most].map(each => spelled_out(each, state, columns))
  loop {
    lines = checks_with(state.review, findings, spelled)
    fits = pane.height(lines) <= room and spelled.sum(line => line.rows()) <= rows * 2 / 5
    if fits or spelled.pop() is none { return lines }
  }
}

fn spelled_out(finding: Finding, state: App, columns: Size) -> Line {
  severity = severity_of(finding)
  text = "{severity.sign} {finding.describe(state.template)}"
  pane.paragraph(Run { text, style: severity.style }, columns)
}

// `spelled` has a line for each of the first findings, and the others are counted.
fn checks_with(found: Review, findings: [Finding], spelled: [Line]) -> List<Line> {
  var lines: List<Line> = copy spelled
  if found.is_clear() {
    lines.push(label("✓ No required field is missing", styles.all_clear))
  }

  for severity in Severity.all {
    count = findings[spelled.size..].count(each => severity_of(each) == severity)
    if count == 0 { continue }
    is_rest = findings[..spelled.size].any(each => severity_of(each) == severity)
    noun = if is_rest { severity.rest_counted } else { severity.all_counted }
    lines.push(label("{severity.sign} {count} {noun} (!)", severity.style))
  }

  if not found.offers.is_empty() {
    lines.push(label("↓ {found.offers.size.with_noun("row", "rows")} to combine (c)", styles.offer))
  }

  lines
}

fn label(take text: Text, style: Style) -> Line { :label(Run { text, style }) }

fn paper_use(state: App, columns: Size) -> List<Line> {
  estimates = state.review.usage.map(usage => Run {
    text: "{usage.width} wide: {paper.in_meters(usage.millimeters)}",
    style: if usage.width == state.template.width { styles.strong } else { styles.muted },
  })

  estimates.chunks(max(columns / usage_columns, 1)).map(group => Line.labels(group, usage_columns))
}
