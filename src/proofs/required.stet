// Lemmas about which fields are on a receipt.
part of required

proof fn printed_if_reached(outline: Outline, sample: Sample, printout: Receipt) {
  require printout.printed.size == outline.entries.size
  require every at, entry in outline.entries {
    if is_hider(outline.entries, sample, at, none) {
      receipt.shows_just_its_fields(words_of(printout.printed[at]), entry.cells(), sample)
    } else {
      printout.printed[at].size == 0
    }
  }

  claim every field: Field {
    is_printed(printout, field)
      == (receipt.has_value(field, sample) and is_reached(outline, sample, field))
  }

  prove every field: Field {
    every lines in printout.printed {
      words_of(lines).any(word => word.shows(field))
        == lines.any(line => line.spans.any(span => span.word.shows(field)))
    }
  }
}
