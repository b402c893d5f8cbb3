import ./required
import ./sale { Condition, Payment, Plan, Refund }
import ./sketch { Seed, nested, sketched }
import ./starter

fn risks_of(outline: Outline, sales: Sales) -> List<Risk> {
  risks(outline, sales, required.flags(outline, samples_of(sales), 32))
}

// Returns the kind and the copy for which the field is at risk.
fn at_risk(field: Field, lines: [Str], sales: Sales = starter.sales) -> Text? {
  risk = try risks_of(sketched(lines), sales).first_where(risk => risk.field == field)
  risk.sample(sales).title()
}

test "the starter has no risk, whichever sale is its only one" {
  expect risks_of(starter.first_outline, [each(starter.sales)]).is_empty()
}

test "a field is at risk for the first kind and copy that would lose it" {
  expect at_risk(:original_receipt, ["?signed", "  original_receipt"])
    == "Refund, no tip, unsigned, customer copy"
  expect at_risk(:signature, ["?tipped", "  signature"], starter.sales[..2])
    == "Credit, no tip, signed, merchant copy"

  // The first kind's merchant copy comes before a later kind's customer copy.
  lines = ["?credit", "  total", "?installments", "  ?customer_copy", "    total"]
  expect at_risk(:total, lines, starter.sales[..1])
    == "Installments, no tip, unsigned, merchant copy"
}

test "a field that's flagged isn't at risk, and nor is one that's optional or always printed" {
  expect at_risk(:total, ["?tipped", "  total"]) is none
  expect at_risk(:tip, []) is none
  expect at_risk(:total, ["?refund", "  total", "?not_refund", "  total"], starter.sales[..1])
    is none
}

// The model prints a receipt for each kind, from a sale that has every value.
fn modeled_risks(outline: Outline, sales: Sales) -> List<Risk> {
  payments: List<Payment> = [
    :credit,
    :installments(Plan { count: 3, each: 1 }),
    :refund(Refund { original_receipt: "1" }),
  ]
  var seen = Set.of(required.flags(outline, samples_of(sales), 32).map(flag => flag.field))
  var found = List<Risk>()
  for payment in payments {
    for is_tipped in [false, true] {
      for is_signed in [false, true] {
        sale = Sale {
          ..starter.sales[1],
          payment,
          tip: if is_tipped { 5 } else { none },
          is_signed,
        }

        kind = Kind { method: payment.method(), is_tipped, is_signed }
        for recipient in [Recipient.customer, :merchant] {
          for flag in required.flags(outline, [Sample { sale, recipient }], 32) {
            if not seen.has(flag.field) { found.push(Risk { field: flag.field, kind, recipient }) }
            seen.add(flag.field)
          }
        }
      }
    }
  }

  found.sorted_by(risk => Int(risk.field))
}

test "risks match a plain model" (seeds: List<(u8, Seed)>, extra: Sale) {
  outline = nested(seeds)
  sales: Sales = if each(true, false) { [extra] } else { [starter.sales[0]] }
  expect risks_of(outline, sales) == modeled_risks(outline, sales)
}

test "they match it with the starter's rows inside any two conditions" {
  outer = Seed.block(each(Condition.all))
  inner = Seed.block(each(Condition.all))
  blocks = nested([(u8(0), outer), (u8(1), inner)]).entries
  enclosed = Outline { entries: blocks + outline.deepened(starter.first_outline.entries, 2) }
  sales: Sales = [each(starter.sales)]
  expect risks_of(enclosed, sales) == modeled_risks(enclosed, sales)
}
