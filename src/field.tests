import ./sale { Condition, samples_of }
import ./starter

const samples = samples_of(starter.sales)

fn titles_requiring(field: Field) -> List<Text> {
  samples.filter(sample => field.is_required_in(sample)).map(sample => sample.title())
}

test "some fields are required only on some receipts" {
  expect titles_requiring(:total).size == 10 and titles_requiring(:tip).is_empty()
  expect titles_requiring(:original_receipt) == ["Refund, customer copy", "Refund, merchant copy"]
  expect titles_requiring(:installment_count).size == 4 and titles_requiring(:copy_name).size == 5
  expect titles_requiring(:signature)
    == ["Tipped credit, merchant copy", "Large sale, merchant copy", "Refund, merchant copy"]
}

test "a field has a value wherever it's required" (field: Field, sample: Sample) {
  if field.is_required_in(sample) { expect field.value_in(sample) is not :absent }
}

test "each condition picks out its own samples" {
  marks = Condition.all.map(condition => {
    Text.from_chars(samples.map(sample => if condition.holds_for(sample) { 'x' } else { '.' }))
  })

  expect marks == [
    "xxxx......",
    "....xxxx..",
    "........xx",
    "xxxxxxxx..",
    "..xx......",
    "..xx..xxxx",
    "x.x.x.x.x.",
    ".x.x.x.x.x",
  ]
}
