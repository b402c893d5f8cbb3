import ./sale { Sale, samples_of }
import ./sketch { sketched }
import ./starter

expect widths_around(32) == [24, 32, 42, 48] and widths_around(40) == [24, 32, 40, 42, 48]
expect next_width(32) == 42 and next_width(33) == 42 and next_width(48) == 24

expect in_meters(1_234_549) == "1,234.5 m" and in_meters(50) == "0.1 m"

// Uses a mix of a credit sale and a refund.
fn millimeters(lines: [Str], credits: u32, refunds: u32, width: Width = 32) -> Int? {
  sales = [Sale { ..starter.sales[0], share: credits }, Sale { ..starter.sales[4], share: refunds }]
  usage(sketched(lines), samples_of(sales), width).millimeters
}

test "a thousand sales are two thousand receipts, each with a margin" {
  expect millimeters([], 1, 0) == 30_000
  expect millimeters(["total"], 7, 3) == 37_500
  expect millimeters(["?merchant_copy", "  total"], 7, 3) == 33_750
}

test "a line counts as often as its sales happen" {
  for_refunds = ["?refund", "  total"]
  expect millimeters(for_refunds, 900, 100) == 30_750
  expect millimeters(for_refunds, 9, 1) == 30_750
  expect millimeters(for_refunds, 6, 1) == 31_071
  expect millimeters(for_refunds, u32.max_value(), u32.max_value()) == 33_750
  expect millimeters(for_refunds, 0, 0) is none
}

test "wrapped lines count" {
  expect millimeters(["date time terminal"], 1, 1, width: 32) == 37_500
  expect millimeters(["date time terminal"], 1, 1, width: 24) == 45_000
}

test "a line at double width is no taller, but it holds less" {
  expect millimeters(["2x total"], 7, 3) == 37_500
  expect millimeters(["2x date time"], 7, 3) == 45_000
}

test "the estimate is what printing a thousand sales would use" {
  var micrometers = 0
  for each in starter.sales {
    for sample in samples_of([each]) {
      lines = receipt.print(starter.first_outline, sample, 32).printed.flatten().size
      micrometers += Int(each.share) * (lines * 3_750 + 15_000)
    }
  }

  expect starter.sales.sum(each => Int(each.share)) == 1000
  expect usage(starter.first_outline, samples_of(starter.sales), 32).millimeters
    == (micrometers + 500) / 1000
}
