// What's worked out from a template after each change.
import ./combine { Offer }
import ./field { Field }
import ./paper { Usage }
import ./required { Flag, is_flagged, is_lost }
import ./risk { Risk, is_left_out, is_real }
import ./sale { Recipient, Sample }
import ./template { Template }

pub data Review { flags: List<Flag>, risks: List<Risk>, offers: List<Offer>, usage: List<Usage> }

// Whether the designer is told that no required field is missing.
pub fn Review.is_clear(self) -> Bool { @flags.is_empty() and @risks.is_empty() }

// What the designer has to be told when this template is saved.
pub fn Review.save_warning(self) -> Text? {
  claim (result is none) == @is_clear()

  match (@flags.size, @risks.size) {
    (0, 0) => none
    (missing, 0) => "Saved, with {required_fields(missing)} missing."
    (0, at_risk) => "Saved, with {required_fields(at_risk)} at risk."
    (missing, at_risk) => "Saved, with {required_fields(missing)} missing and {at_risk} at risk."
  }
}

fn required_fields(count: Int) -> Text { count.with_noun("required field", "required fields") }

pub fn of(template: Template) -> Review {
  // Both copies of every sale are checked, whatever its share of the mix.
  claim every field: Field {
    every at, sale in template.sales {
      is_flagged(result.flags, field, 2 * at)
          == is_lost(template.outline, Sample { sale, recipient: :customer }, field)
        and is_flagged(result.flags, field, 2 * at + 1)
          == is_lost(template.outline, Sample { sale, recipient: :merchant }, field)
    }
  }

  // If nothing is said to be missing, no sale that there could be loses a required field to the
  // outline, on either copy.
  claim if result.is_clear() {
    every sample: Sample {
      every field: Field { not is_left_out(template.outline, sample, field) }
    }
  }

  // There's no false alarm.
  claim every each in result.risks { is_real(each, template.outline) }

  // An offer fits on the chosen paper, in both copies of every sale.
  claim every offer in result.offers {
    every sale in template.sales {
      every recipient: Recipient {
        combine.fits(template.outline, offer.entry, [Sample { sale, recipient }], template.width)
      }
    }
  }

  claim every at in 0..template.outline.entries.size {
    result.offers.any(offer => offer.entry == at)
      == combine.is_worth_offering(template.outline, at, template.samples(), template.width)
  }

  // There's an estimate for the chosen paper, and each is for the width that it names.
  claim result.usage.any(usage => usage.width == template.width)
  claim every usage in result.usage {
    usage == paper.usage(template.outline, template.samples(), usage.width)
  }

  samples = template.samples()
  flags = required.flags(template.outline, samples, template.width)
  Review {
    risks: risk.risks(template.outline, template.sales, flags),
    flags,
    offers: combine.offers(template.outline, samples, template.width),
    usage: paper.widths_around(template.width)
      .map(width => paper.usage(template.outline, samples, width)),
  }
}
