// What's worked out from a template after each change.
import ./required { Flag }
import ./template { Template }

pub data Review { flags: List<Flag> }

pub fn of(template: Template) -> Review {
  samples = template.samples()
  Review { flags: required.flags(template.outline, samples, template.width) }
}
