// Draws as many receipts side by side as there's room for.
import unicode
import extra/term_ui as ui
import extra/tui { Frame }
import ./app { App }
import ./line { Line }
import ./measure { Width }
import ./outline { Place }
import ./paper
import ./receipt { Receipt }
import ./sale { Sample }
import ./styles

// The columns that the paper's two edges take, and the gap before each receipt.
const edges = 2
const gap = 1

// The columns that it takes to show one receipt.
pub fn columns_for(width: Width) -> Size { gap + width + edges }

data Card { sample_index: Size, width: Width }

pub fn show(state: App) {
  samples = state.template.samples()
  ui.with_size((columns, _) => {
    // A receipt that was clipped could show half of an amount, so it's shown whole or not at all.
    if columns < columns_for(state.template.width) {
      return ui.text("Widen the window to see paper of {state.template.width} characters.")
    }

    ui.label(
      " Sample {state.sample_index + 1} of {samples.size}, by {state.comparison}",
      style: styles.muted,
    )
    ui.row(height: :fill, () => {
      var room = columns
      for card in cards(state) {
        if columns_for(card.width) > room { break }
        room -= columns_for(card.width)
        ui.label("", width: :fixed(gap))
        show_card(state, samples[card.sample_index], card)
      }
    })
  })
}

// The chosen sample and width come first.
fn cards(state: App) -> List<Card> {
  chosen = Card { sample_index: state.sample_index, width: state.template.width }
  var all = match state.comparison {
    :sample =>
      List.filled_by(state.template.samples().size, at => Card { ..chosen, sample_index: at })
    :width => paper.widths_around(chosen.width).map(width => Card { ..chosen, width })
  }

  all.rotate_left(all.find(chosen) else panic("the chosen card is among them"))
  all
}

fn show_card(state: App, sample: Sample, card: Card) {
  width = card.width
  missing = state.review.flags.filter(flag => flag.samples.has(card.sample_index))
  printed = receipt.print(state.template.outline, sample, width)
  ui.column(width: :fixed(width + edges), () => {
    ui.label(sample.title(), style: styles.strong)
    line_count = printed.line_count()
    millimeters = (paper.receipt_length(line_count) + 500) / 1000
    ui.label(
      "{width} wide, {line_count.with_noun("line", "lines")}, {millimeters} mm",
      style: styles.muted,
    )
    if not missing.is_empty() {
      ui.label(
        "✗ Missing {missing.map(flag => "{flag.field.title}").join(", ")}",
        style: styles.flag,
      )
    }

    ui.canvas((edit frame) => draw_receipt(edit frame, printed, width, state.selected, state.page))
  })
}

// Returns how far to scroll a receipt so that all of the selected entry is in view. One that's
// taller than the rows is shown a page at a time, and after its last page comes its first.
fn first_line_shown(receipt: Receipt, entry: Size, page: Size, rows: Size) -> Int {
  if rows == 0 { return 0 }
  above = receipt.printed.first_items(entry).sum(lines => lines.size)
  height = receipt.printed.get(entry)?.size else 0
  start = above + page % max(height.ceil_div(rows), 1) * rows
  end = min(start + rows, above + height)
  wanted = max(start - rows / 2, end - rows)
  max(min(wanted, receipt.line_count() - rows), 0)
}

fn draw_receipt(edit frame: Frame, receipt: Receipt, width: Width, selected: Place, page: Size) {
  first = first_line_shown(receipt, selected.entry, page, frame.rows)
  var row = -first
  for entry, lines in receipt.printed {
    for each in lines {
      if 0 <= row < frame.rows {
        draw_line(
          edit frame,
          row,
          each,
          width,
          if entry == selected.entry { selected } else { none },
        )
      }

      row += 1
    }
  }

  if first > 0 { frame.put(width + 1, 0, "↑", styles.paper) }
  if row > frame.rows { frame.put(width + 1, frame.rows - 1, "↓", styles.paper) }
}

fn draw_line(edit frame: Frame, row: Int, line: Line, width: Width, selected: Place?) {
  is_row_selected = selected is some(place) and place.cell is none
  style = if is_row_selected { styles.selected_paper } else { styles.paper }
  frame.put(
    0,
    row,
    if selected is none { "│" } else { ">" },
    if selected is none { styles.paper_edge } else { styles.selected_paper },
  )
  frame.put(1, row, unicode.pad_end(drawn_on(line, line.chars()), width), style)
  frame.put(width + 1, row, "│", styles.paper_edge)

  // The selected cell's words are drawn again, in their own style.
  cell = selected?.cell else return
  var column = 1
  for span in line.spans {
    if span.word.cell == cell {
      indent = if line.is_double { 2 * span.gap } else { span.gap }
      frame.put(column + indent, row, drawn_on(line, span.word.chars), styles.selected_paper)
    }

    column += tui.display_width(drawn_on(line, span.chars()))
  }
}

// A terminal can't stretch a character, so at double width each is followed by as many blanks as it
// takes. An accent stays on its letter.
fn drawn_on(line: Line, chars: [Char]) -> Text {
  text = Text.from_chars(chars)
  if not line.is_double { return text }

  // It goes word by word, or an accent that begins a word would join the space before it.
  text.split(' ').map(word => spaced_out(word)).join("  ")
}

fn spaced_out(word: Str) -> Text {
  unicode.graphemes(word).map(each => "{each}{" ".repeat(tui.display_width(each))}").join("")
}
