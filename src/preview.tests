// These tests read the receipts back off the whole screen, and compare them with the printed lines.
import ./driver { Driver, screen_after, start_with }
import ./keystrokes { to_entry, to_last, to_payment }
import ./line { Align }
import ./outline { Cell, Outline }
import ./required
import ./sale { Sale }
import ./sketch { Seed, nested }
import ./starter
import ./template { Template }
import ./visible

// One row of paper on the screen. `lit` is the highlighted part of `text`, without its spaces.
data Strip { left: Char, text: Text, lit: Text, right: Char }

fn unspaced(text: Str) -> Text { text.replace(" ", "") }

fn is_paper(run: tui.Run) -> Bool {
  run.style.background == styles.paper.background
    or run.style.background == styles.selected_paper.background
}

fn strip_of(runs: [tui.Run]) -> Strip {
  chars = runs.map(run => run.text).join("").char_list()
  lit = runs.filter(run => run.style == styles.selected_paper).map(run => run.text).join("")
  Strip {
    left: chars[0],
    text: Text.from_chars(chars[1..chars.size - 1]),
    lit: unspaced(if chars[0] == '>' { lit.trim_prefix(">") } else { lit }),
    right: chars[chars.size - 1],
  }
}

// Returns the receipts on the screen, from left to right.
fn receipts_on(screen: Frame) -> List<List<Strip>> {
  var by_column = Map<Int, List<Strip>>()
  for row in screen.runs() {
    var column = 0
    for runs in row.chunks_by(run => is_paper(run)) {
      if is_paper(runs[0]) { by_column.get_or_insert(column, []).push(strip_of(runs)) }
      column += runs.sum(run => tui.display_width(run.text))
    }
  }

  by_column.entry_list().sorted_by(entry => entry.key).map(entry => entry.value)
}

// A terminal has no cell for a character that takes no room, so a frame leaves some of those out.
fn as_drawn(chars: [Char], width: Width) -> Text {
  var frame = Frame.new((width, 1))
  frame.put(0, 0, " ".repeat(width), styles.paper)
  frame.put(0, 0, Text.from_chars(chars), styles.paper)
  drawn = frame.runs()[0].map(run => run.text).join("")
  if drawn.char_list().filter(char => visible.is_visible(char))
      != chars.filter(char => visible.is_visible(char)) {
    panic("the frame has lost something that can be seen")
  }

  drawn
}

// At double width, each space and each character that a person sees takes twice its usual columns.
fn as_drawn_on(line: Line, chars: [Char], width: Width) -> Text {
  if not line.is_double { return as_drawn(chars, width) }

  var stretched = ""
  for run in chars.chunks_by(char => char == ' ') {
    for seen in unicode.graphemes(Text.from_chars(run)) {
      stretched += unicode.pad_end(seen, 2 * unicode.display_width(seen))
    }
  }

  expect tui.display_width(stretched) <= width
  as_drawn(stretched.char_list(), width)
}

// Returns the whole receipt as it should look.
fn expected_strips(state: App, sample: Sample, width: Width) -> List<Strip> {
  var strips = List<Strip>()
  for entry, lines in receipt.print(state.template.outline, sample, width).printed {
    is_selected = entry == state.selected.entry
    for each in lines {
      text = as_drawn_on(each, each.chars(), width)
      lit: Text = if not is_selected {
        ""
      } else if state.selected.cell is none {
        text
      } else {
        each.spans
          .filter(span => span.word.cell == state.selected.cell)
          .map(span => as_drawn_on(each, span.word.chars, width))
          .join("")
      }

      strips.push(Strip {
        left: if is_selected { '>' } else { '│' },
        text,
        lit: unspaced(lit),
        right: '│',
      })
    }
  }

  strips
}

// Whether the strips are an unbroken part of the receipt, with an arrow at each end where there's
// more, and have the first line of the selection.
fn is_view_of(strips: [Strip], whole: [Strip]) -> Bool {
  selection = whole.find_where(strip => strip.left == '>')
  for first in 0..=whole.size - strips.size {
    end = first + strips.size
    var part = copy whole[first..end]
    if first > 0 { part[0].right = '↑' }
    if end < whole.size { part[strips.size - 1].right = '↓' }
    if strips == part and first <= (selection else first) < end { return true }
  }

  false
}

// Returns the receipts to show if there's room. They go round from the chosen sample or width.
fn lineup(state: App) -> List<(Sample, Width)> {
  chosen = state.template.width
  if state.comparison is :sample {
    samples = state.template.samples()
    in_order = samples[state.sample_index..] + samples[..state.sample_index]
    return in_order.map(sample => (sample, chosen))
  }

  widths = paper.widths_around(chosen)
  in_order = widths.filter(width => width >= chosen) + widths.filter(width => width < chosen)
  in_order.map(width => (state.sample(), width))
}

// Checks every receipt on a screen of that size, and returns how many of them were too long for it.
fn check_screen(state: App, columns: Size, rows: Size) -> Int {
  var driver = Driver.new(state, (columns, rows))
  drawn = receipts_on(driver.frame_after(""))

  // The outline takes from 24 to 48 columns.
  var room = columns - (columns - state.template.width - 3).clamp(24, 48)
  var next = 0, scrolled_count = 0
  for (sample, width) in lineup(state) {
    room -= width + 3
    if room < 0 { break }
    whole = expected_strips(state, sample, width)
    if whole.is_empty() { continue }

    // There's a status line and three of headings, and one more if the receipt lacks a field.
    is_flagged = not required.flags(state.template.outline, [sample], width).is_empty()
    free_rows = rows - 4 - Int(is_flagged)
    if whole.size <= free_rows {
      expect drawn[next] == whole
    } else {
      expect drawn[next].size == free_rows and is_view_of(drawn[next], whole)
      scrolled_count += 1
    }

    next += 1
  }

  expect drawn.size == next
  scrolled_count
}

// Checks the screen with each entry and each cell selected in turn.
fn check_every_selection(state: App, columns: Size, rows: Size) -> Int {
  var moving = copy state, scrolled_count = 0
  for entry in 0..max(moving.entries().size, 1) {
    moving.select_entry(entry)
    scrolled_count += check_screen(moving, columns, rows)
    for _ in 0..(moving.entries().get(entry)?.cells().size else 0) {
      moving.step_cell(1)
      scrolled_count += check_screen(moving, columns, rows)
    }
  }

  scrolled_count
}

test "the starter is drawn as it's printed, whatever is selected and wherever it's scrolled to" {
  var state = App.new(starter.first_template)
  state.step_sample(each(3, 9))
  if each(false, true) { state.switch_comparison() }
  expect check_every_selection(state, 160, 30) == 0
  expect check_every_selection(state, 120, each(6, 13)) > 0
}

// Characters whose width on a screen isn't simply one, and words that begin with them.
const awkward: List<Text> = [
  "ご来店",
  "e\u{301}",
  "\u{301}b",
  "a\u{200b}b",
  "\u{200b}",
  "👩\u{200d}🍳",
  "👩\u{200d}",
  "❤\u{fe0f}",
  "\u{fe0f}x",
  "\u{1f3fd}",
  "🇯🇵🇺",
  "\u{600}",
  "\u{903}x",
  "\u{1160}",
  "a\tb\x1b[2J\u{202e}c",
  "店".repeat(21),
]

test "awkward text doesn't shift or cover its neighbors when a cell is drawn again" {
  text = each(awkward)
  cells = [Cell { text }, Cell { text, field: :total }, Cell { text: "{text} {text}" }]
  (align, time) = (each(Align.all), Cell.of(:time))

  // At double width, the row takes more lines.
  (seed, rows) = each((Seed.row(align, time, cells), 24), (Seed.double(align, time, cells), 40))
  outline = nested([(u8(0), seed)])
  state = App.new(Template { ..starter.first_template, outline, width: each(18, 41) })
  expect check_every_selection(state, 80, rows) == 0
}

type Columns = Int where 20 <= it <= 200
type Rows = Int where 6 <= it <= 30

test "any template is drawn as it's printed" (
  seeds: List<(u8, Seed)>,
  extra: Sale,
  width: Width,
  size: (Columns, Rows),
  choices: (u8, u8, u8),
  compares_widths: Bool,
) {
  outline = Outline { entries: nested(seeds).entries + starter.first_outline.entries[9..16] }
  var state = App.new(Template { width, outline, sales: [extra, starter.sales[1]] })
  (sample, entry, cell) = choices
  state.step_sample(sample)
  state.select_entry(entry % outline.entries.size)
  for _ in 0..cell % 4 { state.step_cell(1) }
  if compares_widths { state.switch_comparison() }
  _ = check_screen(state, size.0, size.1)
}

test "a line at double width is spaced out, and an odd column stays blank" {
  (text, expected) = each(
    ("ab c", "          a b   c  "),
    ("ご来店x", "    ご  来  店  x  "),
    ("e\u{301}a", "            e\u{301} a    "),
  )

  outline = nested([(u8(0), Seed.double(:right, Cell { text }, []))])
  var driver = start_with(Template { ..starter.first_template, outline, width: 19 })
  expect receipts_on(driver.frame_after(""))[0][0].text == expected
}

test "a dialog doesn't leave the end of an amount showing" {
  screen = screen_after("nnnnnnf", (150, 24))
  expect screen.count("92.00") == screen.count("$1,249,992.00")
}

fn paper_in(row: [tui.Run]) -> Text {
  row.filter(run => is_paper(run)).map(run => run.text).join("")
}

// The first row is gone, so the block is one above its usual place.
const edit_a_block = to_entry(:block(:refund)) + "ke"

// These open each kind of dialog, once a required field has been deleted.
const openers: List<Text> = [
  "f",
  "r",
  "r\r",
  "e",
  "b",
  edit_a_block,
  "!",
  "c",
  "m",
  "m\r",
  "S",
  "S\r",
  "S\r\r",
  "S\r" + to_payment + "\r",
  "?",
  "q",
]

test "under any dialog, a line of paper is seen whole or not at all" (
  width: Width,
  size: (Columns, Rows),
  sample: u8,
) {
  var driver = start_with(Template { ..starter.first_template, width }, size)
  driver.state.step_sample(sample)
  driver.state.remove()
  covered = driver.frame_after(each(openers)).runs()
  driver.state.close()
  bare = driver.frame_after("").runs()
  for at, row in covered {
    expect paper_in(row) == "" or paper_in(row) == paper_in(bare[at])
  }
}

// A row that takes that many lines on the narrowest paper.
fn long_row(line_count: Size) -> (u8, Seed) {
  text = List.filled_by(line_count, at => "line-{at + 1}-of-text").join(" ")
  (u8(0), Seed.row(:left, Cell { text }, []))
}

test "the end of a long footer can be seen" {
  outline = Outline { entries: starter.first_outline.entries + nested([long_row(12)]).entries }
  var driver = start_with(Template { ..starter.first_template, outline, width: 18 })
  expect driver.press(to_last).contains(">line-12-of-text")
}

test "every line of the selected row can be seen, and all at once if there's room" {
  (line_count, rows) = (each(1, 2, 7, 8, 9, 16, 17, 30), each(6, 13, 21))
  others = List.filled(20, (u8(0), Seed.divider))
  above = each(0, 1, 20)
  outline = nested(others[..above] + [long_row(line_count)] + others[..each(0, 20)])
  var driver = start_with(Template { ..starter.first_template, outline, width: 18 }, (60, rows))
  driver.state.select_entry(above)

  // The headings, the missing fields and the status line take five rows.
  page_count = line_count.ceil_div(rows - 5)
  first_page = driver.frame_after("")
  var seen = Set<Text>()
  for _ in 0..page_count {
    strips = receipts_on(driver.frame_after(""))[0]
    seen.extend(strips.filter(strip => strip.left == '>').map(strip => strip.text))
    _ = driver.press("p")
  }

  expect seen.size == line_count
  expect receipts_on(driver.frame_after("")) == receipts_on(first_page)
}

test "a tall row is shown from its top when it's selected" {
  outline = nested([long_row(40), long_row(40)])
  var driver = start_with(Template { ..starter.first_template, outline, width: 18 })
  expect not driver.press("p").contains(">line-1-of")
  expect driver.press(each("j", "J")).contains(">line-1-of")
}
