// Finds the required fields that every sample has, but that some other kind of sale would lose.
import ./field { Field }
import ./kind { Kind }
import ./outline { Outline, is_hider }
import ./required { Flag, is_reached }
import ./sale { Recipient, Sale, Sample, samples_of }
import ./template { Sales }

part proofs/risk

// The first kind and copy that would lack the field.
pub data Risk { field: Field, kind: Kind, recipient: Recipient }

// The sample that would show the risk, if it were added to these sales.
pub fn Risk.sample(self, sales: Sales) -> Sample {
  Sample { sale: @kind.example(sales), recipient: @recipient }
}

// Whether the sample has to have the field, but prints no row that holds it.
pub spec fn is_left_out(outline: Outline, sample: Sample, field: Field) -> Bool {
  field.is_required_in(sample) and not is_reached(outline, sample, field)
}

// Whether every sale of the risk's kind would lack its field on that copy.
pub spec fn is_real(risk: Risk, outline: Outline) -> Bool {
  every sale: Sale {
    if Kind.of(sale) == risk.kind {
      is_left_out(outline, Sample { sale, recipient: risk.recipient }, risk.field)
    }
  }
}

// A field that's flagged already isn't a risk too.
pub fn risks(outline: Outline, sales: Sales, flags: [Flag]) -> List<Risk> {
  claim every risk in result {
    is_real(risk, outline) and not flags.any(flag => flag.field == risk.field)
  }

  // This is about any sale that there could be, and not only the samples.
  claim every field: Field {
    every sample: Sample {
      if is_left_out(outline, sample, field) {
        flags.any(flag => flag.field == field) or result.any(risk => risk.field == field)
      }
    }
  }

  examples = samples_of(kind.all.map(each => each.example(sales)))
  prove every sample: Sample { examples.any(example => is_alike(example, sample)) }

  left_out = examples.map(sample => fields_left_out(outline, sample))
  prove every at, example in examples {
    every field: Field {
      every sample: Sample {
        if is_alike(example, sample) {
          left_out[at].has(field) == is_left_out(outline, sample, field)
        }
      }
    }
  } by {
    alike_samples_agree(outline, example)
  }

  Field.all.filter_map(field => {
    if flags.any(flag => flag.field == field) { return none }
    first = examples[try left_out.find_where(fields => fields.has(field))]
    Risk { field, kind: Kind.of(first.sale), recipient: first.recipient }
  })
}

fn fields_left_out(outline: Outline, sample: Sample) -> List<Field> {
  claim every field: Field { result.has(field) == is_left_out(outline, sample, field) }

  hiders = outline.hiders(sample)
  var printed = Set<Field>()
  for at, entry in outline.entries {
    invariant every field: Field {
      printed.has(field) == any earlier in 0..at {
        is_hider(outline.entries, sample, earlier, none)
          and outline.entries[earlier].cells().any(cell => cell.field == field)
      }
    }

    if hiders[at] is none { printed.extend(entry.cells().filter_map(cell => cell.field)) }
  }

  prove every field: Field { printed.has(field) == is_reached(outline, sample, field) }
  prove every field: Field { Field.all.has(field) }
  Field.all.filter(field => field.is_required_in(sample) and not printed.has(field))
}
