// Draws the review of the template, below the outline.
import extra/term_ui as ui
import extra/tui { Style }
import ./app { App }
import ./paper
import ./required { Flag }

const flag_style = Style { color: :red, bold: true }
const good_style = Style { color: :green }
const offer_style = Style { color: :cyan }
const chosen_style = Style { bold: true }
const muted = Style { dim: true }

const usage_columns = 21

// The rest are in a dialog, so that the outline keeps its room.
const flags_shown = 2

pub fn checks(state: App) {
  ui.panel("Checks", () => {
    flags = state.review.flags
    if flags.is_empty() {
      ui.label("✓ No required field is missing", style: good_style)
    }

    for flag in flags.first_items(flags_shown) {
      ui.text("✗ {describe(state, flag)}", style: flag_style)
    }

    if flags.size > flags_shown {
      ui.label("✗ {flags.size - flags_shown} more (!)", style: flag_style)
    }

    offers = state.review.offers
    if not offers.is_empty() {
      ui.label("↓ {offers.size.with_noun("row", "rows")} to combine (c)", style: offer_style)
    }
  })
}

pub fn describe(state: App, flag: Flag) -> Text {
  "{flag.field.title} is missing from {flag.samples.size.with_noun("sample", "samples")}: {state.cause_of(flag).explanation()}"
}

pub fn paper_use(state: App) {
  ui.panel("Paper per 1,000 sales", () => ui.with_size(height: :fit, (columns, _) => {
    for group in state.review.usage.chunks(max(columns / usage_columns, 1)) {
      ui.row(
        () => for usage in group {
          ui.label(
            "{usage.width} wide: {paper.in_meters(usage.millimeters)}",
            style: if usage.width == state.template.width { chosen_style } else { muted },
            width: :fixed(usage_columns),
          )
        }
      )
    }
  }))
}
