// Finds the required fields that are missing from some sample's receipt.
import ./field { Field }
import ./line { words_of }
import ./measure { Width }
import ./outline { Outline, Place, is_hider }
import ./receipt { Receipt }
import ./sale { Condition, Sample }

part proofs/required

// `samples` has the positions of the samples that lack the field.
pub data Flag { field: Field, samples: List<Size> }

// Whether something of the field's value can be seen on the receipt.
pub spec fn is_printed(receipt: Receipt, field: Field) -> Bool {
  any lines in receipt.printed {
    any line in lines {
      any span in line.spans { span.word.shows(field) }
    }
  }
}

// Whether the sample has to have the field, but has no value for it or prints no row that holds it.
// The paper's width plays no part.
pub spec fn is_lost(outline: Outline, sample: Sample, field: Field) -> Bool {
  field.is_required_in(sample)
    and not (receipt.has_value(field, sample) and is_reached(outline, sample, field))
}

pub spec fn is_reached(outline: Outline, sample: Sample, field: Field) -> Bool {
  any at, entry in outline.entries {
    is_hider(outline.entries, sample, at, none) and entry.cells().any(cell => cell.field == field)
  }
}

pub spec fn is_flagged(found: [Flag], field: Field, sample_index: Size) -> Bool {
  found.any(flag => flag.field == field and flag.samples.has(sample_index))
}

// This goes by what's printed and not by the outline, so it doesn't matter how a field went
// missing.
pub fn flags(outline: Outline, samples: [Sample], width: Width) -> List<Flag> {
  claim every field: Field {
    every at, sample in samples {
      is_flagged(result, field, at)
        == (field.is_required_in(sample)
          and not is_printed(receipt.print(outline, sample, width), field))
    }
  }

  claim every field: Field {
    every at, sample in samples {
      is_flagged(result, field, at) == is_lost(outline, sample, field)
    }
  }

  claim every flag in result { flag.samples.size > 0 }

  receipts = samples.map(sample => receipt.print(outline, sample, width))
  prove every at, sample in samples {
    every field: Field {
      is_printed(receipts[at], field)
        == (receipt.has_value(field, sample) and is_reached(outline, sample, field))
    }
  } by {
    printed_if_reached(outline, sample, receipts[at])
  }

  Field.all
    .map(field => Flag { field, samples: samples_lacking(field, samples, receipts) })
    .filter(flag => not flag.samples.is_empty())
}

fn samples_lacking(field: Field, samples: [Sample], receipts: [Receipt]) -> List<Size> {
  proved require receipts.size == samples.size

  claim every at, sample in samples {
    result.has(at) == (field.is_required_in(sample) and not is_printed(receipts[at], field))
  }

  var lacking = List<Size>()
  for at, sample in samples {
    if field.is_required_in(sample) and not shows(receipts[at], field) { lacking.push(at) }
  }

  lacking
}

fn shows(receipt: Receipt, field: Field) -> Bool {
  claim result == is_printed(receipt, field)

  receipt.printed.any(lines => lines.any(line => line.spans.any(span => span.word.shows(field))))
}

// Why a field is missing from a sample, and where in the outline it is.
pub type Cause = not_in_outline | inside(Place, Condition) | no_value(Place)

pub fn cause(outline: Outline, sample: Sample, field: Field) -> Cause {
  hiders = outline.hiders(sample)
  var found: Cause = :not_in_outline
  for entry, each in outline.entries {
    cell = each.cells().find_where(candidate => candidate.field == field) else continue
    block = hiders[entry] else return :no_value(Place { entry, cell })
    :block(condition) = outline.entries[block].part else panic("only a block hides an entry")
    if found is :not_in_outline { found = :inside(Place { entry, cell }, condition) }
  }

  found
}

pub fn Cause.place(self) -> Place? {
  match self {
    :not_in_outline => none
    :inside(place, _) | :no_value(place) => place
  }
}

pub fn Cause.explanation(self) -> Text {
  match self {
    :not_in_outline => "not in the outline"
    :inside(_, condition) => "inside \"{condition.title}\""
    :no_value(_) => "the sale has no value"
  }
}
