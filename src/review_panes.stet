// Draws the review of the template, below the outline.
import extra/term_ui as ui
import extra/tui { Style }
import ./app { App }
import ./required { Flag }

const flag_style = Style { color: :red, bold: true }
const good_style = Style { color: :green }

// The rest are in a dialog, so that the outline keeps its room.
const flags_shown = 2

pub fn checks(state: App) {
  ui.panel("Checks", () => {
    flags = state.review.flags
    if flags.is_empty() {
      ui.label("✓ No required field is missing", style: good_style)
    }

    for flag in flags.first_items(flags_shown) {
      ui.text("✗ {describe(state, flag)}", style: flag_style)
    }

    if flags.size > flags_shown {
      ui.label("✗ {flags.size - flags_shown} more (press !)", style: flag_style)
    }
  })
}

pub fn describe(state: App, flag: Flag) -> Text {
  "{flag.field.title} is missing from {flag.samples.size.with_noun("sample", "samples")}: {state.cause_of(flag).explanation()}"
}
