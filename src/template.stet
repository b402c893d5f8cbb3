// All that a designer works on.
import json { Json }
import ./measure { Width }
import ./outline { Outline }
import ./sale { Sale, Sample }

pub type Sales = List<Sale> where it.size > 0, "there has to be at least one sample sale"

pub data Template { width: Width, outline: Outline, sales: Sales }
pub Template is Json { is_saved = true }

pub fn Template.samples(self) -> List<Sample> { sale.samples_of(@sales) }

pub fn Template.to_json(self) -> Text {
  claim not (from_json(result) fails) and from_json(result) == self

  json.pretty(json.encode(self)) + "\n"
}

// An unknown name is refused, because the next save would drop it.
pub fn from_json(source: [u8]) -> Template { json.decode_saved<Template>(source) }
