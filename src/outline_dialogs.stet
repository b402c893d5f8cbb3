// The dialogs that add to the outline, or edit what's in it.
import ./app { App, Target }
import ./field { Field }
import ./outline { Cell }
import ./pickers { pick, prompt }
import ./sale { Condition }
import ./visible

type Addition = text | divider | blank | field(Field)

pub fn add(edit state: App, target: Target) {
  var additions: List<Addition> = if target is :new_row {
    [:text, :divider, :blank]
  } else {
    [:text]
  }

  for field in Field.all { additions.push(:field(field)) }

  choice = pick(edit state, additions.size, at => match additions[at] {
    :text => ("Fixed text…", "")
    :divider => ("Divider", "")
    :blank => ("Blank line", "")
    :field(field) => ("[{field.title}]", "{field.need.title}")
  })

  match additions[choice else return] {
    :text => state.open(:add_text(target))
    :divider => state.add_entry(:divider)
    :blank => state.add_entry(:blank)
    :field(field) => state.add_cell(target, Cell.of(field))
  }
}

pub fn add_text(edit state: App, target: Target) {
  if prompt_for_text(edit state, may_be_blank: false) {
    state.add_cell(target, Cell { text: state.typed })
  }
}

pub fn edit_text(edit state: App) {
  is_label = state.selected_cell().field is not none
  if prompt_for_text(edit state, may_be_blank: is_label) { state.set_text(state.typed) }
}

// A label may be blank, but a fixed text that's blank would print nothing.
fn prompt_for_text(edit state: App, may_be_blank: Bool) -> Bool {
  prompt(edit state, typed => {
    if may_be_blank or visible.can_be_seen(typed.char_list()) { none } else { "Type something." }
  })
}

pub fn add_block(edit state: App) {
  if pick_condition(edit state) is some(condition) { state.add_block(condition) }
}

pub fn edit_block(edit state: App) {
  if pick_condition(edit state) is some(condition) { state.set_condition(condition) }
}

fn pick_condition(edit state: App) -> Condition? {
  samples = state.template.samples()
  choice = try pick(edit state, Condition.all.size, at => {
    condition = Condition.all[at]
    (
      "{condition.title}",
      "{samples.count(sample => condition.holds_for(sample))} of {samples.size} samples",
    )
  })

  Condition.all[choice]
}
