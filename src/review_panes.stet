// Draws the review of the template, below the outline.
import extra/term_ui as ui
import extra/tui { Run, Style }
import ./app { App }
import ./paper
import ./required { Flag }
import ./risk { Risk }

const flag_style = Style { color: :red, bold: true }
const risk_style = Style { color: :yellow, bold: true }
const good_style = Style { color: :green }
const offer_style = Style { color: :cyan }
const chosen_style = Style { bold: true }
const muted = Style { dim: true }

const usage_columns = 21

// The rest are in a dialog, so that the outline keeps its room.
const flags_shown = 2

// A risk takes several rows, so it's spelled out only if it and all above it fit in `most_rows`.
pub fn checks(state: App, most_rows: Size) {
  ui.panel("Checks", () => ui.with_size(height: :fit, (columns, _) => {
    if state.review.is_clear() {
      ui.label("✓ No required field is missing", style: good_style)
    }

    var room: Int = most_rows
    flags = state.review.flags
    for flag in flags.first_items(flags_shown) {
      text = "✗ {describe(state, flag)}"
      room -= rows_for(text, columns)
      ui.text(text, style: flag_style)
    }

    if flags.size > flags_shown {
      ui.label("✗ {flags.size - flags_shown} more (!)", style: flag_style)
    }

    risks = state.review.risks
    for at, risk in risks {
      text = "? {describe_risk(state, risk)}"
      room -= rows_for(text, columns)
      if room < 0 {
        ui.label(
          "? {risks.size - at} {if at > 0 { "more " } else { "" }}at risk (!)",
          style: risk_style,
        )
        break
      }

      ui.text(text, style: risk_style)
    }

    offers = state.review.offers
    if not offers.is_empty() {
      ui.label("↓ {offers.size.with_noun("row", "rows")} to combine (c)", style: offer_style)
    }
  }))
}

fn rows_for(text: Str, columns: Size) -> Size { tui.wrap([Run { text }], columns).size }

pub fn describe(state: App, flag: Flag) -> Text {
  "{flag.field.title} is missing from {flag.samples.size.with_noun("sample", "samples")}: {state.cause_of(flag).explanation()}"
}

pub fn describe_risk(state: App, risk: Risk) -> Text {
  cause = required.cause(state.template.outline, risk.sample(state.template.sales), risk.field)
  "{risk.field.title} would be missing from \"{risk.kind.name()}\", {risk.recipient.name} copy: {cause.explanation()}"
}

pub fn paper_use(state: App) {
  ui.panel("Paper per 1,000 sales", () => ui.with_size(height: :fit, (columns, _) => {
    for group in state.review.usage.chunks(max(columns / usage_columns, 1)) {
      ui.row(
        () => for usage in group {
          ui.label(
            "{usage.width} wide: {paper.in_meters(usage.millimeters)}",
            style: if usage.width == state.template.width { chosen_style } else { muted },
            width: :fixed(usage_columns),
          )
        }
      )
    }
  }))
}
