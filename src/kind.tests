import ./sale { Plan, Refund }
import ./starter

test "there are twelve kinds, in order" {
  expect all.map(kind => kind.name()) == [
    "Credit, no tip, unsigned",
    "Credit, no tip, signed",
    "Credit, tipped, unsigned",
    "Credit, tipped, signed",
    "Installments, no tip, unsigned",
    "Installments, no tip, signed",
    "Installments, tipped, unsigned",
    "Installments, tipped, signed",
    "Refund, no tip, unsigned",
    "Refund, no tip, signed",
    "Refund, tipped, unsigned",
    "Refund, tipped, signed",
  ]
}

const tipped = starter.sales[1]

test "an example is copied from the first sale with its payment" {
  expect all[5].example(starter.sales)
    == Sale { ..starter.sales[2], name: "Installments, no tip, signed", share: 0, is_signed: true }
  expect all[10].example(starter.sales) == Sale {
    ..starter.sales[4],
    name: "Refund, tipped, unsigned",
    share: 0,
    tip: 0,
    is_signed: false,
  }
}

test "or else from the very first, with a new payment" {
  expect all[7].example([tipped, starter.sales[0]]) == Sale {
    ..tipped,
    name: "Installments, tipped, signed",
    share: 0,
    payment: :installments(Plan { count: 2, each: 0 }),
  }

  // It loses its tip, and keeps its subtotal and its total.
  expect all[9].example([tipped, starter.sales[2]]) == Sale {
    ..tipped,
    name: "Refund, no tip, signed",
    share: 0,
    payment: :refund(Refund { original_receipt: "000000" }),
    tip: none,
  }
}
