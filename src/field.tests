import ./sale { Condition, Plan, Sale }
import ./sketch { samples }
import ./starter

fn titles_requiring(field: Field) -> List<Text> {
  samples.filter(sample => field.is_required_in(sample)).map(sample => sample.title())
}

test "some fields are required only on some receipts" {
  expect titles_requiring(:total).size == 10 and titles_requiring(:tip).is_empty()
  expect titles_requiring(:original_receipt) == ["Refund, customer copy", "Refund, merchant copy"]
  expect titles_requiring(:installment_count).size == 4 and titles_requiring(:copy_name).size == 5
  expect titles_requiring(:signature)
    == ["Tipped credit, merchant copy", "Large sale, merchant copy", "Refund, merchant copy"]
}

// The claims about flags take this list from `is_required_in`, so they can't check it.
test "exactly these fields are required" {
  everywhere: List<Field> = [
    :merchant_name,
    :terminal,
    :date,
    :time,
    :receipt_number,
    :sale_type,
    :card_number,
    :approval_code,
    :total,
  ]
  required = samples.map(sample => Field.all.filter(field => field.is_required_in(sample)))
  expect required.all(fields => fields.first_items(everywhere.size) == everywhere)
  expect required.map(fields => fields[everywhere.size..].map(field => field.name).join(" ")) == [
    "",
    "copy_name",
    "",
    "signature copy_name",
    "installment_count installment_amount",
    "installment_count installment_amount copy_name",
    "installment_count installment_amount",
    "installment_count installment_amount signature copy_name",
    "original_receipt",
    "original_receipt signature copy_name",
  ]
}

test "a field has a value wherever it's required" (field: Field, sample: Sample) {
  if field.is_required_in(sample) { expect field.value_in(sample) is not :absent }
}

test "each condition picks out its own samples" {
  marks = Condition.all.map(condition => {
    Text.from_chars(samples.map(sample => if condition.holds_for(sample) { 'x' } else { '.' }))
  })

  expect marks == [
    "xxxx......",
    "....xxxx..",
    "........xx",
    "xxxxxxxx..",
    "..xx......",
    "..xx..xxxx",
    "x.x.x.x.x.",
    ".x.x.x.x.x",
  ]
}

// The claims about a receipt take each field's value from `value_in`, so they can't check it.
test "each field has its own value" {
  plan = Sale { ..starter.sales[1], payment: :installments(Plan { count: 4, each: 55.92 }) }
  sample = Sample { sale: plan, recipient: :merchant }
  expect Field.all.map(field => field.value_in(sample)) == [
    :text("THE OLD LIGHTHOUSE OYSTER BAR & GRILL"),
    :text("1180 North Harbor Boulevard, Port Townsend"),
    :text("T0412"),
    :text("2027-01-09"),
    :text("21:47"),
    :text("004217"),
    :text("INSTALLMENT SALE"),
    :text("AMERICAN EXPRESS"),
    :text("****0005"),
    :text("MARIA DA CONCEIÇÃO ALBUQUERQUE"),
    :text("A81C07"),
    :amount(186.40),
    :amount(37.28),
    :amount(223.68),
    :text("4"),
    :amount(55.92),
    :absent,
    :text("X_________________"),
    :text("Merchant copy"),
  ]

  refund = samples[8]
  expect [Field.sale_type, :total, :original_receipt, :copy_name].map(
    field => field.value_in(refund)
  ) == [:text("REFUND"), :amount(-64.50), :text("003981"), :text("Customer copy")]
}
