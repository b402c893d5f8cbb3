// The dialogs that list what the review has found.
import extra/term_ui as ui
import ./app { App }
import ./finding { findings_in }
import ./paper
import ./pickers { pick, pick_drawn, show_with_remark }

pub fn findings(edit state: App) {
  listed = findings_in(state.review)
  texts = listed.map(each => each.describe(state.template))
  hint = match listed[state.choice] {
    :flag(_) => "Enter choose"
    :risk(_) => "Enter add a sale like that"
  }

  // A risk is wrapped, since it's too long for one line.
  choice = pick_drawn(edit state, listed.size, hint, at => match listed[at] {
    :flag(_) => show_with_remark(texts[at], "")
    :risk(_) => ui.text(texts[at])
  })

  match listed[choice else return] {
    :flag(flag) => state.go_to(flag)
    :risk(risk) => state.add_sale_for(risk)
  }
}

pub fn offers(edit state: App) {
  items = state.review.offers.map(offer => {
    rows = state.entries()[offer.entry..offer.entry + 2]
    names = rows.map(row => row.cells().map(cell => cell.name()).join(", "))
    saving: Text = if offer.saving is none { "" } else { "saves {paper.in_meters(offer.saving)}" }
    (names.join(" + "), saving)
  })

  if pick(edit state, items.size, at => items[at]) is some(choice) { state.accept_offer(choice) }
}
