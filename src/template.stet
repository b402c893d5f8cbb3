// All that a designer works on.
import ./outline { Outline }
import ./sale { Sale, Sample }
import ./words { Width }

pub type Sales = List<Sale> where it.size > 0, "there has to be at least one sample sale"

pub data Template { width: Width, outline: Outline, sales: Sales }

pub fn Template.samples(self) -> List<Sample> { sale.samples_of(@sales) }
