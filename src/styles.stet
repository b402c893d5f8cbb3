// The styles of the whole screen.
import extra/tui { Style }

pub const muted = Style { dim: true }
pub const strong = Style { bold: true }
pub const notice = Style { color: :yellow }

// What the review has found, wherever it's shown.
pub const flag = Style { color: :red, bold: true }
pub const risk = Style { color: :yellow, bold: true }
pub const all_clear = Style { color: :green }
pub const offer = Style { color: :cyan }

// The outline.
pub const block = Style { color: :magenta, bold: true }
pub const nesting = Style { color: block.color }
pub const selected_cell = Style { color: :yellow, bold: true, underline: true }

// A receipt is black on white, whatever the terminal's colors are.
pub const paper = Style { color: :numbered(16), background: :numbered(255) }
pub const paper_edge = Style { ..paper, color: :numbered(250) }
pub const selected_paper = Style { ..paper, background: :numbered(229), bold: true }
