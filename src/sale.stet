// Sample sales, and the conditions that tell one receipt from another.
import ./money { Amount }

pub type Payment = credit | installments(Plan) | refund(Refund)
pub data Plan { count: InstallmentCount, each: Amount }
pub type InstallmentCount = Int where it >= 2
pub data Refund { original_receipt: Text }

// A payment without its details.
pub table Method | title: Str {
  credit         | "Credit"
  installments   | "Installments"
  refund         | "Refund"
}

pub fn Payment.method(self) -> Method {
  match self {
    :credit => :credit
    :installments(_) => :installments
    :refund(_) => :refund
  }
}

// What a terminal knows about one sale. A text that's blank isn't printed.
pub data Sale {
  name: Text,
  // How many sales like this one there are in the mix that paper use is estimated from.
  share: u32,
  payment: Payment,
  merchant_name: Text,
  address: Text,
  terminal: Text,
  date: Text,
  time: Text,
  receipt_number: Text,
  card_brand: Text,
  card_number: Text,
  cardholder: Text = "",
  approval_code: Text,
  subtotal: Amount? = none,
  tip: Amount? = none,
  total: Amount,
  is_signed: Bool = false,
}

// A copy has no share of the mix, so that it leaves the paper estimate as it was.
pub fn Sale.duplicate(self) -> Sale { Sale { ..self, name: "{@name} 2", share: 0 } }

// A sale that's already paid that way keeps its payment's details.
pub fn Sale.paid_by(self, method: Method) -> Sale {
  if @payment.method() == method { return self }
  payment: Payment = match method {
    :credit => :credit
    :installments => :installments(Plan { count: 2, each: 0 })
    :refund => :refund(Refund { original_receipt: "000000" })
  }

  Sale { ..self, payment }
}

pub table Recipient | title: Str {
  customer          | "Customer copy"
  merchant          | "Merchant copy"
}

// One receipt to preview and check.
pub data Sample { sale: Sale, recipient: Recipient }

pub fn Sample.title(self) -> Text { "{@sale.name}, {@recipient.name} copy" }

// Every sale prints a copy for the customer, and then one for the merchant.
pub fn samples_of(sales: [Sale]) -> List<Sample> {
  claim result.size == 2 * sales.size
  claim every i in 0..sales.size {
    result[2 * i] == Sample { sale: sales[i], recipient: :customer }
      and result[2 * i + 1] == Sample { sale: sales[i], recipient: :merchant }
  }

  List.filled_by(2 * sales.size, i => Sample {
    sale: sales[i / 2],
    recipient: if i % 2 == 0 { :customer } else { :merchant },
  })
}

// When a block is printed.
pub table Condition | title: Str {
  credit            | "If credit"
  installments      | "If installments"
  refund            | "If refund"
  not_refund        | "Unless refund"
  tipped            | "If tipped"
  signed            | "If signed"
  customer_copy     | "If customer copy"
  merchant_copy     | "If merchant copy"
}

pub fn Condition.holds_for(self, sample: Sample) -> Bool {
  match self {
    :credit => sample.sale.payment is :credit
    :installments => sample.sale.payment is :installments(_)
    :refund => sample.sale.payment is :refund(_)
    :not_refund => sample.sale.payment is not :refund(_)
    :tipped => sample.sale.tip is not none
    :signed => sample.sale.is_signed
    :customer_copy => sample.recipient is :customer
    :merchant_copy => sample.recipient is :merchant
  }
}
