// Rolls of paper, and how much of them a template uses.
import ./measure { Width }
import ./outline { Outline }
import ./receipt
import ./sale { Sample }

// The characters in a line on common receipt printers.
const standard_widths: List<Width> = [24, 32, 42, 48]

// Returns the standard widths and the chosen one, narrowest first.
pub fn widths_around(chosen: Width) -> List<Width> {
  var widths = copy standard_widths
  widths.push_unique(chosen)
  widths.sorted()
}

// Returns the next wider standard width, or the narrowest after the widest.
pub fn next_width(width: Width) -> Width {
  standard_widths.first_where(each => each > width) else standard_widths[0]
}

// Lengths are in micrometers. A thermal printer's usual line is 30 dots, at 8 to the millimeter.
pub const line_height = 3_750

// The blank paper that's fed to bring a receipt past the cutter.
const cut_margin = 15_000

pub fn receipt_length(line_count: Int) -> Int { line_count * line_height + cut_margin }

// Given a length for each sample, returns their total over a thousand sales, in millimeters. It's
// none if there are no sales in the mix.
pub fn per_thousand_sales(samples: [Sample], lengths: [Int]) -> Int? {
  require lengths.size == samples.size

  var weighted: i128 = 0, sale_count: i128 = 0
  for at, sample in samples {
    weighted += i128(sample.sale.share) * lengths[at]

    // Each sale has one customer's copy.
    if sample.recipient is :customer { sale_count += sample.sale.share }
  }

  // A micrometer for each sale is a millimeter for each thousand.
  if sale_count == 0 { none } else { Int((weighted + sale_count / 2) / sale_count) }
}

pub data Usage { width: Width, millimeters: Int? }

pub fn usage(outline: Outline, samples: [Sample], width: Width) -> Usage {
  lengths =
    samples.map(sample => receipt_length(receipt.print(outline, sample, width).line_count()))
  Usage { width, millimeters: per_thousand_sales(samples, lengths) }
}

pub fn in_meters(millimeters: Int?) -> Text {
  tenths = ((millimeters else return "no sales") + 50) / 100
  "{(tenths / 10).with_commas()}.{tenths % 10} m"
}
