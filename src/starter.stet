// What a new template starts with.
import ./field { Field }
import ./line { Align }
import ./outline { Cell, Entry, Outline, Row }
import ./sale { Plan, Refund, Sale }
import ./template { Template }

const coffee = Sale {
  name: "Small credit",
  share: 560,
  payment: :credit,
  merchant_name: "CORNER CAFE",
  address: "12 Mill St, Dover",
  terminal: "T0412",
  date: "2027-01-09",
  time: "08:15",
  receipt_number: "004217",
  card_brand: "VISA",
  card_number: "****4242",
  approval_code: "A81C07",
  total: 4.75,
}

// Between them, these meet and fail every condition, and have long names and large amounts.
pub const sales: List<Sale> = [
  coffee,
  Sale {
    ..coffee,
    name: "Tipped credit",
    share: 220,
    merchant_name: "THE OLD LIGHTHOUSE OYSTER BAR & GRILL",
    address: "1180 North Harbor Boulevard, Port Townsend",
    time: "21:47",
    card_brand: "AMERICAN EXPRESS",
    card_number: "****0005",
    cardholder: "MARIA DA CONCEIÇÃO ALBUQUERQUE",
    subtotal: 186.40,
    tip: 37.28,
    total: 223.68,
    is_signed: true,
  },
  Sale {
    ..coffee,
    name: "Installments",
    share: 170,
    payment: :installments(Plan { count: 12, each: 108.25 }),
    merchant_name: "NORTHSIDE APPLIANCES",
    address: "450 Commerce Way, Salem",
    time: "14:02",
    card_brand: "MASTERCARD",
    card_number: "****4444",
    cardholder: "JO TANAKA",
    total: 1299.00,
  },
  Sale {
    ..coffee,
    name: "Large sale",
    share: 10,
    payment: :installments(Plan { count: 48, each: 26_041.50 }),
    merchant_name: "BLUEWATER YACHTS",
    address: "Pier 9, Newport",
    time: "11:30",
    cardholder: "ALEX MONTGOMERY",
    total: 1_249_992.00,
    is_signed: true,
  },
  Sale {
    ..coffee,
    name: "Refund",
    share: 40,
    payment: :refund(Refund { original_receipt: "003981" }),
    time: "16:20",
    cardholder: "SAM OKAFOR",
    total: -64.50,
    is_signed: true,
  },
]

fn row(depth: Size, align: Align, fields: [Field]) -> Entry {
  Entry { depth, part: :row(Row { align, cells: fields.map(field => Cell.of(field)) }) }
}

fn centered_text(depth: Size, text: Str) -> Entry {
  Entry { depth, part: :row(Row { align: :center, cells: [Cell { text }] }) }
}

pub const first_outline = Outline {
  entries: [
    row(0, :center, [:merchant_name]),
    row(0, :center, [:address]),
    Entry { depth: 0, part: :divider },
    row(0, :spread, [:date, :time]),
    row(0, :spread, [:terminal]),
    row(0, :spread, [:receipt_number]),
    row(0, :center, [:sale_type]),
    Entry { depth: 0, part: :block(:refund) },
    row(1, :spread, [:original_receipt]),
    row(0, :spread, [:card_brand, :card_number]),
    row(0, :spread, [:approval_code]),
    Entry { depth: 0, part: :divider },
    Entry { depth: 0, part: :block(:tipped) },
    row(1, :spread, [:subtotal]),
    row(1, :spread, [:tip]),
    row(0, :spread, [:total]),
    Entry { depth: 0, part: :block(:installments) },
    row(1, :spread, [:installment_count]),
    row(1, :spread, [:installment_amount]),
    Entry { depth: 0, part: :block(:merchant_copy) },
    Entry { depth: 1, part: :block(:signed) },
    Entry { depth: 2, part: :blank },
    row(2, :center, [:signature]),
    row(2, :center, [:cardholder]),
    Entry { depth: 0, part: :block(:customer_copy) },
    centered_text(1, "Thank you!"),
    row(0, :center, [:copy_name]),
  ],
}

pub const first_template = Template { width: 32, outline: first_outline, sales }
