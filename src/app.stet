// The state of the interface, and what the designer can do to it. There are no ports here.
import ./outline { Entry, Place }
import ./sale { Sample }
import ./template { Template }
import ./words { Width }

// What differs among the receipts that are previewed side by side.
pub type Comparison = sample | width

pub data App {
  template: Frozen<Template>,
  // In an empty outline, this is entry 0.
  selected: Place = Place { entry: 0 },
  sample_index: Size = 0,
  comparison: Comparison = :sample,
  // What the last key did, or why it did nothing.
  notice: Text = "",
}

pub fn App.new(take template: Template) -> App { App { template: Frozen.of(template) } }

pub fn App.entries(self) -> [Entry] { @template.outline.entries }

pub fn App.sample(self) -> Sample { @template.samples()[@sample_index] }

pub fn App.select_entry(edit self, entry: Int) {
  if entry != @selected.entry and 0 <= entry < @entries().size { @selected = Place { entry } }
}

// Steps through a row's cells. To the left of the first is the row as a whole.
pub fn App.step_cell(edit self, step: Int) {
  entry = @entries().get(@selected.entry) else return
  cell = (@selected.cell else -1) + step
  if cell < entry.cells().size { @selected.cell = Size.of(cell) }
}

pub fn App.step_sample(edit self, step: Int) {
  @sample_index = (@sample_index + step).floor_mod(@template.samples().size)
}

pub fn App.switch_comparison(edit self) {
  @comparison = if @comparison is :sample { :width } else { :sample }
}

pub fn App.set_width(edit self, characters: Int) {
  width = Width.of(characters) else {
    @notice = "Paper is from {words.narrowest} to {words.widest} characters wide."
    return
  }

  @template.edit_value(draft => draft.width = width)
}
