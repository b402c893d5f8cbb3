// What a new template starts with.
import ./sale { Plan, Refund, Sale }

const coffee = Sale {
  name: "Small credit",
  share: 560,
  payment: :credit,
  merchant_name: "CORNER CAFE",
  address: "12 Mill St, Dover",
  terminal: "T0412",
  date: "2027-01-09",
  time: "08:15",
  receipt_number: "004217",
  card_brand: "VISA",
  card_number: "****4242",
  approval_code: "A81C07",
  total: 4.75,
}

// Between them, these meet and fail every condition, and have long names and large amounts.
pub const sales: List<Sale> = [
  coffee,
  Sale {
    ..coffee,
    name: "Tipped credit",
    share: 220,
    merchant_name: "THE OLD LIGHTHOUSE OYSTER BAR & GRILL",
    address: "1180 North Harbor Boulevard, Port Townsend",
    time: "21:47",
    card_brand: "AMERICAN EXPRESS",
    card_number: "****0005",
    cardholder: "MARIA DA CONCEIÇÃO ALBUQUERQUE",
    subtotal: 186.40,
    tip: 37.28,
    total: 223.68,
    is_signed: true,
  },
  Sale {
    ..coffee,
    name: "Installments",
    share: 170,
    payment: :installments(Plan { count: 12, each: 108.25 }),
    merchant_name: "NORTHSIDE APPLIANCES",
    address: "450 Commerce Way, Salem",
    time: "14:02",
    card_brand: "MASTERCARD",
    card_number: "****4444",
    cardholder: "JO TANAKA",
    total: 1299.00,
  },
  Sale {
    ..coffee,
    name: "Large sale",
    share: 10,
    payment: :installments(Plan { count: 48, each: 26_041.50 }),
    merchant_name: "BLUEWATER YACHTS",
    address: "Pier 9, Newport",
    time: "11:30",
    cardholder: "ALEX MONTGOMERY",
    total: 1_249_992.00,
    is_signed: true,
  },
  Sale {
    ..coffee,
    name: "Refund",
    share: 40,
    payment: :refund(Refund { original_receipt: "003981" }),
    time: "16:20",
    cardholder: "SAM OKAFOR",
    total: -64.50,
    is_signed: true,
  },
]
