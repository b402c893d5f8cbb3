// The state of the interface, and what the designer can do to it. There are no ports here.
import ./combine
import ./detail { Detail }
import ./edits
import ./finding { Finding }
import ./measure { Width }
import ./moves { Changed, Direction }
import ./outline { Cell, Entry, Part, Place }
import ./required { Flag }
import ./review { Review }
import ./risk { Risk }
import ./sale { Condition, Sale, Sample }
import ./template { Sales, Template }

// What differs among the receipts that are previewed side by side.
pub type Comparison = sample | width

// Where a new cell goes.
pub type Target = this_row | new_row

// A save that the designer has asked for.
pub data Save { overwrites: Bool = false, then_quits: Bool = false }

pub type Dialog =
  | add(Target)
  | add_text(Target)
  | edit_text
  | add_block
  | edit_block
  | findings
  | offers
  | mix
  | share(Size)
  | sales
  | sale(Size)
  | detail(Size, Detail)
  | payment(Size)
  | help
  | confirm_quit
  | confirm_overwrite(Save)

// A state that undo or redo can go back to.
pub data Version { template: Frozen<Template>, selected: Place }

pub type App {
  pub readonly template: Frozen<Template>,
  pub readonly review: Frozen<Review>,
  // The template as it was when it was last opened or saved.
  saved: Frozen<Template>,
  // The view has no access to files, so it leaves a save here to be carried out.
  pub requested_save: Save? = none,
  pub readonly past: List<Version> = [],
  future: List<Version> = [],
  // In an empty outline, this is entry 0.
  pub readonly selected: Place = Place { entry: 0 },
  // How many windowfuls the preview has gone on through the selected row, if that's too tall for
  // it.
  pub readonly page: Size = 0,
  pub readonly sample_index: Size = 0,
  pub readonly comparison: Comparison = :sample,
  // What the last key did, or why it did nothing.
  pub readonly notice: Text = "",
  pub readonly dialog: Dialog? = none,
  // What's chosen in the dialog's list, or typed in its input.
  pub choice: Size = 0,
  pub typed: Text = "",
}
  // The review is never out of date.
  claim @review.value == review.of(@template)

  // The previewed sample is always there, whatever is deleted or undone.
  claim @sample_index < 2 * @template.sales.size

  // No edit passes for a save.
  claim every method except [mark_saved] { @saved == old @saved }

pub fn App.new(take template: Template) -> App {
  opened = Frozen.of(template)
  App { review: Frozen.of(review.of(opened)), template: opened, saved: opened }
}

// This replaces any earlier notice.
pub fn App.notify(edit self, take notice: Text) { @notice = notice }

pub fn App.clear_notice(edit self) { @notice.clear() }

pub fn App.entries(self) -> [Entry] { @template.outline.entries }

pub fn App.sample(self) -> Sample { @template.samples()[@sample_index] }

// The position of the sale that's previewed.
pub fn App.sale_index(self) -> Size { @sample_index / 2 }

// Returns the position of that sale's sample, on the same copy as the one that's previewed.
fn App.sample_of(self, sale_index: Size) -> Size { 2 * sale_index + @sample_index % 2 }

fn App.selected_part(self) -> Part? { @entries().get(@selected.entry)?.part }

// A row has to be selected. As a whole, it stands for its first cell.
pub fn App.selected_cell(self) -> Cell {
  @entries()[@selected.entry].cells()[@selected.cell else 0]
}

fn App.select(edit self, place: Place) {
  @selected = place
  @page = 0
}

pub fn App.select_entry(edit self, entry: Int) {
  if entry != @selected.entry and 0 <= entry < @entries().size {
    @select(Place { entry })
    @clear_notice()
  }
}

// Steps through a row's cells. To the left of the first is the row as a whole.
pub fn App.step_cell(edit self, step: Int) {
  entry = @entries().get(@selected.entry) else return
  cell = (@selected.cell else -1) + step
  if cell < entry.cells().size { @selected.cell = Size.of(cell) }
}

pub fn App.next_page(edit self) { @page += 1 }

pub fn App.step_sample(edit self, step: Int) {
  @sample_index = (@sample_index + step).floor_mod(@template.samples().size)
}

pub fn App.preview_sale(edit self, at: Size) {
  require at < @template.sales.size

  @sample_index = @sample_of(at)
}

pub fn App.switch_comparison(edit self) {
  @comparison = if @comparison is :sample { :width } else { :sample }
}

pub fn App.set_width(edit self, characters: Int) {
  width = Width.of(characters)
    else return @notify("Paper is from {measure.narrowest} to {measure.widest} characters wide.")

  @commit(Template { ..@template.value, width }, @selected)
}

pub fn App.move(edit self, direction: Direction) {
  spec before = old @template.value
  claim if before.outline.has(old @selected) {
    if moves.move(before.outline, old @selected, direction) returns changed {
      @has_only_made(changed, before)
    } else {
      @template.value == before
    }
  }

  if @entries().is_empty() { return }
  @apply(moves.move(@template.outline, @selected, direction) catch refusal {
    return @notify(refusal.message)
  })
}

pub fn App.split_off(edit self) {
  spec before = old @template.value
  claim if before.outline.has(old @selected) {
    if moves.split_off(before.outline, old @selected) returns changed {
      @has_only_made(changed, before)
    } else {
      @template.value == before
    }
  }

  if @entries().is_empty() { return }
  @apply(moves.split_off(@template.outline, @selected) catch refusal {
    return @notify(refusal.message)
  })
}

pub fn App.open(edit self, dialog: Dialog, choice: Size = 0, typed: Str = "") {
  @dialog = dialog
  @choice = choice
  @typed = typed
}

pub fn App.close(edit self) { @dialog = none }

pub fn App.add_entry(edit self, part: Part) {
  @apply(edits.add_entry(@template.outline, @selected, part))
}

pub fn App.add_cell(edit self, target: Target, cell: Cell) {
  match target {
    :this_row => @apply(edits.add_cell(@template.outline, @selected, cell))
    :new_row => @add_entry(edits.row_of(cell))
  }
}

pub fn App.add_block(edit self, condition: Condition) {
  if @entries().is_empty() { return @add_entry(:block(condition)) }
  @apply(edits.enclose(@template.outline, @selected.entry, condition))
}

pub fn App.dissolve_block(edit self) {
  if @selected_part() is not some(:block(_)) { return @notify("Select a block first.") }
  @apply(edits.dissolve(@template.outline, @selected.entry))
}

pub fn App.remove(edit self) {
  if @entries().is_empty() { return }
  @apply(edits.remove(@template.outline, @selected))
  @notify("Deleted. Press u to undo.")
}

pub fn App.realign(edit self) {
  if @selected_part() is not some(:row(_)) { return @notify("Select a row first.") }
  @apply(edits.realign(@template.outline, @selected))
}

pub fn App.toggle_double(edit self) {
  spec before = old @template.value
  claim if (old self).selected_part() is some(:row(_)) {
    @has_only_made(edits.toggle_double(before.outline, old @selected), before)
  } else {
    @template.value == before
  }

  if @selected_part() is not some(:row(_)) { return @notify("Select a row first.") }
  @apply(edits.toggle_double(@template.outline, @selected))
}

pub fn App.begin_editing(edit self) {
  match @selected_part() {
    some(:row(_)) => @open(:edit_text, typed: @selected_cell().text)
    some(:block(condition)) => @open(:edit_block, Int(condition))
    some(:divider) | some(:blank) | none => @notify("There's nothing to edit there.")
  }
}

pub fn App.set_text(edit self, text: Str) {
  @apply(edits.set_text(@template.outline, @selected, text))
}

pub fn App.set_condition(edit self, condition: Condition) {
  @apply(edits.set_condition(@template.outline, @selected, condition))
}

pub fn App.list_findings(edit self) {
  if @review.is_clear() { @notify("No required field is missing.") } else { @open(:findings) }
}

// Previews a sample that lacks the field, and selects the field if it's in the outline.
pub fn App.go_to(edit self, flag: Flag) {
  cause = Finding.flag(flag).cause(@template)
  @sample_index = flag.samples[0]
  if cause.place() is some(place) {
    @select(place)
  } else {
    @notify("Press f or r to add {flag.field.title}.")
  }
}

// Adds a sale that has the risk, which makes it a flag, and goes to that.
pub fn App.add_sale_for(edit self, risk: Risk) {
  spec before = old @template.value
  claim @has_only_changed_sales(before)
  claim @template.sales == before.sales + [risk.kind.example(before.sales)]

  sales = @template.sales + [risk.kind.example(@template.sales)]
  @commit_sales(sales, previewed: sales.size - 1)
  found = copy @review
  @go_to(found.flags.first_where(flag => flag.field == risk.field) else panic("the sale lacks it"))
}

pub fn App.is_offered(self, entry: Size) -> Bool {
  @review.offers.any(offer => offer.entry == entry)
}

// The list starts at the selected row's offer, or else the next one below it.
pub fn App.list_offers(edit self) {
  if @review.offers.is_empty() {
    return @notify("No two rows fit on one line in every sample.")
  }

  @open(:offers, @review.offers.find_where(offer => offer.entry >= @selected.entry) else 0)
}

pub fn App.accept_offer(edit self, index: Size) {
  spec before = old @template.value
  claim @template.outline == combine.combined(before.outline, (old @review).offers[index].entry)
  claim @template.width == before.width and @template.sales == before.sales

  entry = @review.offers[index].entry
  @apply(Changed { outline: combine.combined(@template.outline, entry), selected: Place { entry } })
}

pub fn App.change_sale(edit self, at: Size, take changed: Sale) {
  spec before = old @template.value
  claim @has_only_changed_sales(before)
  claim @template.sales == before.sales[..at] + [old changed] + before.sales[at + 1..]

  var sales = copy @template.sales[..]
  sales[at] = changed
  @commit_sales(sales, previewed: @sale_index())
}

pub fn App.copy_sale(edit self, at: Size) {
  spec before = old @template.value
  claim @has_only_changed_sales(before)
  claim @template.sales
    == before.sales[..at + 1] + [before.sales[at].duplicate()] + before.sales[at + 1..]

  var sales = copy @template.sales[..]
  sales.insert(at + 1, sales[at].duplicate())
  @commit_sales(sales, previewed: at + 1)
}

pub fn App.delete_sale(edit self, at: Size) {
  spec before = old @template.value
  claim @has_only_changed_sales(before)
  claim @template.sales
    == if before.sales.size == 1 {
      before.sales
    } else {
      before.sales[..at] + before.sales[at + 1..]
    }

  if @template.sales.size == 1 { return @notify("The only sale can't be deleted.") }

  var sales = copy @template.sales[..]
  deleted = sales.remove(at)
  @commit_sales(sales, previewed: min(at, sales.size - 1))
  @notify("Deleted \"{deleted.name}\".")
}

spec fn App.has_only_changed_sales(self, before: Template) -> Bool {
  @template.outline == before.outline and @template.width == before.width
}

fn App.commit_sales(edit self, take sales: Sales, previewed: Size) {
  require previewed < sales.size

  @commit(Template { ..@template.value, sales }, @selected)
  @sample_index = @sample_of(previewed)
  @clear_notice()
}

pub fn App.has_unsaved_changes(self) -> Bool { @template != @saved }

pub fn App.mark_saved(edit self) {
  @saved = @template
  @notify(@review.save_warning() else "Saved.")
}

// Whether the outline and the selection are those of the change, and the rest is as it was.
spec fn App.has_only_made(self, changed: Changed, before: Template) -> Bool {
  @template.value == Template { ..before, outline: changed.outline }
    and @selected == changed.selected
}

fn App.apply(edit self, take changed: Changed) {
  @commit(Template { ..@template.value, outline: changed.outline }, changed.selected)
}

// Every change to the template goes through here, so that it can be undone.
fn App.commit(edit self, take template: Template, selected: Place) {
  if template == @template.value { return @select(selected) }

  @past.push(@switch_to(Version { template: Frozen.of(template), selected }))
  @future.clear()
}

pub fn App.undo(edit self) {
  version = @past.pop() else return @notify("There's nothing to undo.")
  @future.push(@switch_to(version))
}

pub fn App.redo(edit self) {
  version = @future.pop() else return @notify("There's nothing to redo.")
  @past.push(@switch_to(version))
}

// Returns the version that it replaces.
fn App.switch_to(edit self, take version: Version) -> Version {
  // The previewed sale may be past the end of that version's sales.
  @sample_index = @sample_of(min(@sale_index(), version.template.sales.size - 1))
  @review = Frozen.of(review.of(version.template))
  @page = 0
  Version {
    template: replace(edit @template, version.template),
    selected: replace(edit @selected, version.selected),
  }
}
