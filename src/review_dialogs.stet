// The dialogs that list what the review has found.
import extra/term_ui as ui
import ./app { App }
import ./paper
import ./pickers { pick, pick_drawn, show_with_remark }
import ./review_panes

// The risks follow the flags. They're wrapped, since they're too long for one line.
pub fn flags(edit state: App) {
  found = state.review
  lines = found.flags.map(flag => review_panes.describe(state, flag))
    + found.risks.map(risk => review_panes.describe_risk(state, risk))
  flag_count = found.flags.size
  hint = if state.choice < flag_count { "Enter choose" } else { "Enter add a sale like that" }
  choice = pick_drawn(edit state, lines.size, hint, at => if at < flag_count {
    show_with_remark(lines[at], "")
  } else {
    ui.text(lines[at])
  }) else return

  if choice < flag_count {
    state.go_to(found.flags[choice])
  } else {
    state.add_sale_for(found.risks[choice - flag_count])
  }
}

pub fn offers(edit state: App) {
  items = state.review.offers.map(offer => {
    rows = state.entries()[offer.entry..offer.entry + 2]
    names = rows.map(row => row.cells().map(cell => cell.name()).join(", "))
    saving: Text = if offer.saving is none { "" } else { "saves {paper.in_meters(offer.saving)}" }
    (names.join(" + "), saving)
  })

  if pick(edit state, items.size, at => items[at]) is some(choice) { state.accept_offer(choice) }
}
