// Lemmas about the text of a line.
part of line

proof fn spans_read_back(spans: [Span]) {
  require is_spaced(spans), every span in spans { is_word(span.word.chars) }

  claim words_in(text_of(spans)) == chars_of(spans.map(span => span.word))

  last = spans.last() else return
  earlier = spans[..spans.size - 1]
  spans_read_back(earlier)
  words.spaces_add_nothing(text_of(earlier), spaces(last.gap))
  words.word_is_added(text_of(earlier) + spaces(last.gap), last.word.chars)
  prove text_of(spans) == text_of(earlier) + spaces(last.gap) + last.word.chars
}
