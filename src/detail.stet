// The details of a sale that a designer types, and what's accepted for each.
import ./money { Amount }
import ./sale { InstallmentCount, Plan, Refund, Sale }
import ./visible

pub table Detail     | title: Str {
  sale_name          | "Name"
  share              | "Share of the mix"
  installment_count  | "Installment count"
  installment_amount | "Installment amount"
  original_receipt   | "Original receipt"
  merchant_name      | "Merchant name"
  address            | "Address"
  terminal           | "Terminal"
  date               | "Date"
  time               | "Time"
  receipt_number     | "Receipt number"
  card_brand         | "Card brand"
  card_number        | "Card number"
  cardholder         | "Cardholder"
  approval_code      | "Approval code"
  subtotal           | "Subtotal"
  tip                | "Tip"
  total              | "Total"
}

pub table Refusal | message: Str {
  no_name         | "A sale needs a name."
  bad_share       | "Type a number from 0 to 4294967295."
  bad_count       | "Type a whole number from 2 to 9223372036854775807."
}

// Returns the detail as it would be typed, or none if the sale's payment has no such detail.
pub fn Detail.text_in(self, sale: Sale) -> Text? {
  match self {
    :sale_name => sale.name
    :share => "{sale.share}"
    :installment_count => if sale.payment is :installments(plan) { "{plan.count}" } else { none }
    :installment_amount => if sale.payment is :installments(plan) {
      amount_text(plan.each)
    } else {
      none
    }
    :original_receipt => if sale.payment is :refund(refund) {
      refund.original_receipt
    } else {
      none
    }
    :merchant_name => sale.merchant_name
    :address => sale.address
    :terminal => sale.terminal
    :date => sale.date
    :time => sale.time
    :receipt_number => sale.receipt_number
    :card_brand => sale.card_brand
    :card_number => sale.card_number
    :cardholder => sale.cardholder
    :approval_code => sale.approval_code
    :subtotal => amount_text(sale.subtotal)
    :tip => amount_text(sale.tip)
    :total => amount_text(sale.total)
  }
}

fn amount_text(amount: Amount?) -> Text { Text.from_chars(money.written(amount else return "")) }

// Returns the sale with what was typed as this detail, which has to be one that the sale has.
pub fn Detail.typed_into(self, sale: Sale, typed: Str) -> Sale {
  // An amount is kept exactly, unless it's a tip or a subtotal that was emptied.
  claim if succeeds and self is :installment_amount | :subtotal | :tip | :total {
    if @amount_in(result) is some(amount) {
      money.is_exactly(amount, typed)
    } else {
      typed.is_empty() and self is :subtotal | :tip
    }
  }

  // No amount is worked out from another, or from anything else.
  claim if succeeds {
    every other: Detail {
      other == self or other.amount_in(result) == other.amount_in(sale)
    }
  }

  var changed = copy sale
  match self {
    :sale_name => {
      if not visible.can_be_seen(typed.char_list()) { fail Refusal.no_name }
      changed.name = typed
    }
    :share => changed.share = parse_share(typed) else fail Refusal.bad_share
    :installment_count => {
      count = parse_count(typed) else fail Refusal.bad_count
      changed.payment = :installments(Plan { ..plan_of(sale), count })
    }
    :installment_amount =>
      changed.payment = :installments(Plan { ..plan_of(sale), each: money.read_typed(typed) })
    :original_receipt => {
      if sale.payment is not :refund(_) { panic("only a refund has an original receipt") }
      changed.payment = :refund(Refund { original_receipt: typed })
    }
    :merchant_name => changed.merchant_name = typed
    :address => changed.address = typed
    :terminal => changed.terminal = typed
    :date => changed.date = typed
    :time => changed.time = typed
    :receipt_number => changed.receipt_number = typed
    :card_brand => changed.card_brand = typed
    :card_number => changed.card_number = typed
    :cardholder => changed.cardholder = typed
    :approval_code => changed.approval_code = typed
    :subtotal => changed.subtotal = amount_unless_emptied(typed)
    :tip => changed.tip = amount_unless_emptied(typed)
    :total => changed.total = money.read_typed(typed)
  }

  changed
}

spec fn Detail.amount_in(self, sale: Sale) -> Amount? {
  match self {
    :installment_amount => if sale.payment is :installments(plan) { plan.each } else { none }
    :subtotal => sale.subtotal
    :tip => sale.tip
    :total => sale.total
    else => none
  }
}

// Returns why what was typed would be refused, or none if it wouldn't be.
pub fn Detail.objection_to(self, sale: Sale, typed: Str) -> Text? {
  _ = @typed_into(sale, typed) catch e {
    return match e {
      Refusal(refusal) => refusal.message
      money.Unreadable(unreadable) => unreadable.message
    }
  }

  none
}

fn parse_share(typed: Str) -> u32? { u32.of(try typed.trim().to_int()) }

fn parse_count(typed: Str) -> InstallmentCount? { InstallmentCount.of(try typed.trim().to_int()) }

fn amount_unless_emptied(typed: Str) -> Amount? {
  if typed.is_empty() { none } else { money.read_typed(typed) }
}

fn plan_of(sale: Sale) -> Plan {
  :installments(plan) = sale.payment else panic("only installments have a plan")
  plan
}
