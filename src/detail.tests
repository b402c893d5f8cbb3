import ./field { Field }
import ./sale { Sample }
import ./starter

const credit = starter.sales[0]
const installments = starter.sales[2]

fn details_of(sale: Sale) -> List<Detail> {
  Detail.all.filter(detail => detail.text_in(sale) is not none)
}

test "a payment has only its own details" {
  expect starter.sales.map(sale => details_of(sale).size) == [15, 15, 17, 17, 16]
}

test "a detail is shown as its field is printed" (sale: Sale) {
  for detail in Detail.all[2..] {
    field = Field.from_name(detail.name) else panic("the rest are fields")
    expect detail.title == field.title
    expect (detail.text_in(sale) else "")
      == match field.value_in(Sample { sale, recipient: :customer }) {
        :text(text) => text
        :amount(amount) => Text.from_chars(money.written(amount))
        :absent => ""
      }
  }
}

test "typing a detail as it's shown changes nothing" (generated: Sale) {
  sale = Sale { ..generated, name: "Any" }
  for detail in Detail.all {
    if detail.text_in(sale) is some(shown) { expect detail.typed_into(sale, shown) == sale }
  }
}

test "what's typed goes in that detail, and in no other" {
  sale = each(starter.sales)
  for detail in details_of(sale) {
    changed = detail.typed_into(sale, "77")
    expect detail.text_in(changed) is some("77" | "$77.00")
    expect Detail.all.filter(other => other.text_in(changed) != other.text_in(sale)) == [detail]
    expect changed.is_signed == sale.is_signed
  }
}

test "any text but the name may be emptied, and so may a tip or a subtotal" {
  sale = each(starter.sales)
  for detail in details_of(sale) {
    if detail is :sale_name | :share | :installment_count | :installment_amount | :total {
      expect detail.objection_to(sale, "") is not none
    } else {
      expect detail.text_in(detail.typed_into(sale, "")) == ""
    }
  }
}

expect Detail.sale_name.typed_into(credit, " \u{200b}") fails Refusal.no_name
expect Detail.tip.typed_into(credit, "0").tip == 0
expect Detail.tip.typed_into(credit, " ") fails money.Unreadable.malformed
expect Detail.share.typed_into(credit, "4294967296") fails Refusal.bad_share

test "an installment count is a whole number of at least 2" {
  expect Detail.installment_count.typed_into(installments, "2").payment
    == :installments(Plan { count: 2, each: 108.25 })
  typed: Text = each("1", "0", "-2", "2.5", "two", "9".repeat(19))
  expect Detail.installment_count.typed_into(installments, typed) fails Refusal.bad_count
}
