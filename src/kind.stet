// The kinds of sale. Conditions and required fields treat all sales of one kind alike.
import ./sale { Method, Sale }
import ./template { Sales }

pub data Kind { method: Method, is_tipped: Bool, is_signed: Bool }

// In the order that they're checked.
pub const all: List<Kind> = List.filled_by(12, at => Kind {
  method: Method.all[at / 4],
  is_tipped: at % 4 >= 2,
  is_signed: at % 2 == 1,
})

pub fn Kind.of(sale: Sale) -> Kind {
  Kind { method: sale.payment.method(), is_tipped: sale.tip is not none, is_signed: sale.is_signed }
}

pub fn Kind.name(self) -> Text {
  tip = if @is_tipped { "tipped" } else { "no tip" }
  signature = if @is_signed { "signed" } else { "unsigned" }
  "{@method.title}, {tip}, {signature}"
}

// Returns a sale of this kind, which is made from one of these with as few changes as it takes.
pub fn Kind.example(self, sales: Sales) -> Sale {
  claim Kind.of(result) == self and result.share == 0

  original = sales.first_where(sale => sale.payment.method() == @method) else sales[0]
  Sale {
    ..original.paid_by(@method),
    name: @name(),
    share: 0,
    tip: if @is_tipped { original.tip else 0 } else { none },
    is_signed: @is_signed,
  }
}
