// What's worked out from a template after each change.
import ./combine { Offer }
import ./paper { Usage }
import ./required { Flag }
import ./template { Template }

pub data Review { flags: List<Flag>, offers: List<Offer>, usage: List<Usage> }

pub fn of(template: Template) -> Review {
  samples = template.samples()
  Review {
    flags: required.flags(template.outline, samples, template.width),
    offers: combine.offers(template.outline, samples, template.width),
    usage: paper.widths_around(template.width)
      .map(width => paper.usage(template.outline, samples, width)),
  }
}
