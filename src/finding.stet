// A finding is a flag or a risk. The checks and the list under `!` show both.
import ./required { Cause, Flag }
import ./review { Review }
import ./risk { Risk }
import ./template { Template }

pub type Finding = flag(Flag) | risk(Risk)

// The flags come first.
pub fn findings_in(found: Review) -> List<Finding> {
  found.flags.map(flag => Finding.flag(flag)) + found.risks.map(risk => Finding.risk(risk))
}

// A flag is explained by the first sample that lacks its field.
pub fn Finding.cause(self, template: Template) -> Cause {
  match self {
    :flag(flag) => required.cause(template.outline, template.samples()[flag.samples[0]], flag.field)
    :risk(risk) => required.cause(template.outline, risk.sample(template.sales), risk.field)
  }
}

pub fn Finding.describe(self, template: Template) -> Text {
  loss = match self {
    :flag(flag) =>
      "{flag.field.title} is missing from {flag.samples.size.with_noun("sample", "samples")}"
    :risk(risk) =>
      "{risk.field.title} would be missing from \"{risk.kind.name()}\", {risk.recipient.name} copy"
  }

  "{loss}: {@cause(template).explanation()}"
}
