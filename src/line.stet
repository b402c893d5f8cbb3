// Wraps a row's words into lines, and aligns each line on the paper.
import ./field { Field }
import ./measure { Room, Width, columns, room_on }
import ./visible
import ./words { is_word, words_in }

part proofs/line

// What a word begins. `gap` is the least space before it, unless it's first on its line.
pub table Start | gap: Size {
  cell          | 2
  // The value that follows a label.
  value         | 1
  nothing       | 1
}

pub data Word {
  chars: List<Char>,
  starts: Start,
  // The position of its cell in the row.
  cell: Size,
  // The field whose value it's part of. This is none for a label or a fixed text.
  field: Field?,
  // Whether a spread row puts it at the right edge, when there's nothing on the line to spread.
  leans_right: Bool,
}

// Whether this is a part of the field's value that can be seen.
pub fn Word.shows(self, field: Field) -> Bool { @field == field and visible.can_be_seen(@chars) }

// `spread` pushes a line's cells to both edges, or else the label and the value of its only cell.
pub type Align = left | center | right | spread

// A word, and the number of spaces before it.
pub data Span { gap: Size, word: Word }

// At double width, the printer stretches each character and each space to twice its columns.
pub data Line { spans: List<Span>, is_double: Bool = false }

// The columns of paper that the line takes.
pub spec fn printed_width(line: Line) -> Int {
  if line.is_double { 2 * width_of(line.spans) } else { width_of(line.spans) }
}

pub spec fn width_of(spans: [Span]) -> Int {
  spans.sum(span => span.gap + columns(span.word.chars))
}

pub spec fn words_of(lines: [Line]) -> [Word] {
  lines.flat_map(line => line.spans.map(span => span.word))
}

pub spec fn text_of(spans: [Span]) -> [Char] {
  spans.flat_map(span => spaces(span.gap) + span.word.chars)
}

spec fn spaces(count: Int) -> [Char] { range_list(0, count).map(_ => ' ') }

// The words that a reader finds in the text of these lines, who knows nothing of their spans.
pub spec fn reading_of(lines: [Line]) -> [List<Char>] {
  lines.flat_map(line => words_in(text_of(line.spans)))
}

pub spec fn chars_of(words: [Word]) -> [List<Char>] { words.map(word => word.chars) }

// Whether no word touches the one before it.
spec fn is_spaced(spans: [Span]) -> Bool {
  every at in 1..spans.size { spans[at].gap > 0 }
}

pub fn Span.chars(self) -> List<Char> {
  claim columns(result) == @gap + columns(@word.chars)
  claim result == spaces(@gap) + @word.chars

  List.filled(@gap, ' ') + @word.chars
}

// Returns the characters that the printer is sent for this line.
pub fn Line.chars(self) -> List<Char> {
  claim result == text_of(@spans)
  claim result.size <= columns(result) == width_of(@spans)

  @spans.flat_map(span => span.chars())
}

pub fn lay_out(words: [Word], align: Align, width: Width, is_double: Bool = false) -> List<Line> {
  proved require every word in words {
    is_word(word.chars) and columns(word.chars) <= room_on(width, is_double)
  }

  claim every line in result { printed_width(line) <= width and line.is_double == is_double }
  claim words_of(result) == words

  // In the text too, no word is lost, moved, split or run into its neighbor.
  claim reading_of(result) == chars_of(words)

  var lines = List<Line>(), done = 0
  while done < words.size {
    // The lines so far read as just the words so far.
    invariant reading_of(lines) == chars_of(words[..done])

    var (spans, spare) = first_line(words[done..], room_on(width, is_double))
    done += spans.size
    justify(edit spans, spare, align)
    proof spans_read_back(spans)
    lines.push(Line { spans, is_double })
  }

  lines
}

// Returns as many of the words as belong on one line, and the number of columns that they leave.
fn first_line(words: [Word], room: Room) -> (List<Span>, Size) {
  proved require words.size > 0 and columns(words[0].chars) <= room

  claim 0 < result.0.size <= words.size
  claim result.0.map(span => span.word) == words[..result.0.size]
  claim width_of(result.0) + result.1 == room
  claim is_spaced(result.0)

  var spans: List<Span> = [Span { gap: 0, word: words[0] }]
  var spare = room - columns(words[0].chars)
  for at in 1..words.size {
    word = words[at]
    needed = word.starts.gap + columns(word.chars)
    if needed > spare or would_split_phrase(words[at..], spare) { break }
    spans.push(Span { gap: word.starts.gap, word })
    spare -= needed
  }

  (spans, spare)
}

// Returns whether the words begin with a cell or a value that doesn't fit in the spare columns as a
// whole. It reads better from the start of the next line.
fn would_split_phrase(words: [Word], spare: Int) -> Bool {
  first = words.first() else return false
  if first.starts is :nothing { return false }

  var needed = 0
  for word in words {
    if word.cell != first.cell { break }
    needed += word.starts.gap + columns(word.chars)
    if needed > spare { return true }
  }

  false
}

// Widens the gaps, by no more than the spare columns.
fn justify(edit spans: List<Span>, spare: Size, align: Align) {
  proved require spans.size > 0

  claim spans.map(span => span.word) == (old spans).map(span => span.word)
  claim width_of(spans) <= width_of(old spans) + spare
  claim if is_spaced(old spans) { is_spaced(spans) }

  match align {
    :left => {}
    :center => spans[0].gap += spare / 2
    :right => spans[0].gap += spare
    :spread => if has_later(spans, :cell) {
      share_out(edit spans, spare, :cell)
    } else if has_later(spans, :value) {
      share_out(edit spans, spare, :value)
    } else if spans[0].word.leans_right {
      spans[0].gap += spare
    }
  }
}

fn has_later(spans: [Span], start: Start) -> Bool {
  any at in 1..spans.size { spans[at].word.starts == start }
}

// Shares the spare columns evenly among the gaps before each such start, apart from the first word.
fn share_out(edit spans: List<Span>, spare: Size, start: Start) {
  claim spans.map(span => span.word) == (old spans).map(span => span.word)
  claim width_of(spans) <= width_of(old spans) + spare
  claim if is_spaced(old spans) { is_spaced(spans) }

  var unshared = spare
  for at in 1..spans.size {
    invariant unshared >= 0 and width_of(spans) + unshared == width_of(old spans) + spare

    if spans[at].word.starts != start { continue }
    share = unshared / (1 + spans[at + 1..].count(span => span.word.starts == start))
    spans[at].gap += share
    unshared -= share
  }
}
