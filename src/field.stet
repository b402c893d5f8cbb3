// The fields that a receipt can print, and which receipts must have them.
import ./money { Amount }
import ./sale { Payment, Sample }

pub table Need  | title: Str {
  optional      | "optional"
  always        | "required"
  installments  | "required for installments"
  refund        | "required for refunds"
  merchant_copy | "required on merchant copies"
  signed_for    | "required on signed merchant copies"
}

// `label` is what's printed before the value, until the designer changes it.
pub table Field      | title: Str           | label: Str  | need: Need {
  merchant_name      | "Merchant name"      | ""          | :always
  address            | "Address"            | ""          | :optional
  terminal           | "Terminal"           | "Term"      | :always
  date               | "Date"               | ""          | :always
  time               | "Time"               | ""          | :always
  receipt_number     | "Receipt number"     | "No."       | :always
  sale_type          | "Sale type"          | ""          | :always
  card_brand         | "Card brand"         | ""          | :optional
  card_number        | "Card number"        | ""          | :always
  cardholder         | "Cardholder"         | ""          | :optional
  approval_code      | "Approval code"      | "Auth"      | :always
  subtotal           | "Subtotal"           | "Subtotal"  | :optional
  tip                | "Tip"                | "Tip"       | :optional
  total              | "Total"              | "TOTAL"     | :always
  installment_count  | "Installment count"  | "Payments"  | :installments
  installment_amount | "Installment amount" | "Each"      | :installments
  original_receipt   | "Original receipt"   | "Refund of" | :refund
  signature          | "Signature line"     | ""          | :signed_for
  copy_name          | "Copy name"          | ""          | :merchant_copy
}

pub fn Field.is_required_in(self, sample: Sample) -> Bool {
  match @need {
    :optional => false
    :always => true
    :installments => sample.sale.payment is :installments(_)
    :refund => sample.sale.payment is :refund(_)
    :merchant_copy => sample.recipient is :merchant
    :signed_for => sample.recipient is :merchant and sample.sale.is_signed
  }
}

// A field that doesn't apply to a sale, such as the tip of a refund, is `absent`.
pub type Value = text(Text) | amount(Amount) | absent

pub fn Field.value_in(self, sample: Sample) -> Value {
  sale = sample.sale
  match self {
    :merchant_name => :text(sale.merchant_name)
    :address => :text(sale.address)
    :terminal => :text(sale.terminal)
    :date => :text(sale.date)
    :time => :text(sale.time)
    :receipt_number => :text(sale.receipt_number)
    :sale_type => :text(sale_type(sale.payment))
    :card_brand => :text(sale.card_brand)
    :card_number => :text(sale.card_number)
    :cardholder => :text(sale.cardholder)
    :approval_code => :text(sale.approval_code)
    :subtotal => if sale.subtotal is some(amount) { :amount(amount) } else { :absent }
    :tip => if sale.tip is some(amount) { :amount(amount) } else { :absent }
    :total => :amount(sale.total)
    :installment_count => if sale.payment is :installments(plan) {
      :text("{plan.count}")
    } else {
      :absent
    }
    :installment_amount => if sale.payment is :installments(plan) {
      :amount(plan.each)
    } else {
      :absent
    }
    :original_receipt => if sale.payment is :refund(refund) {
      :text(refund.original_receipt)
    } else {
      :absent
    }
    :signature => :text("X_________________")
    :copy_name => :text(sample.recipient.title)
  }
}

table sale_type(payment: Payment) -> Str {
  :credit          => "CREDIT SALE"
  :installments(_) => "INSTALLMENT SALE"
  :refund(_)       => "REFUND"
}
