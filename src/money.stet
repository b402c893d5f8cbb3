// Amounts of money, and how a receipt writes them.

pub type Dollars = Decimal(2)

// Card networks carry amounts of up to twelve digits. A refund is negative.
pub type Amount = Dollars where -9_999_999_999.99 <= it <= 9_999_999_999.99

// The length of "-$9,999,999,999.99".
pub const widest_amount = 18

pub fn written(amount: Amount) -> List<Char> {
  claim 0 < result.size <= widest_amount
  claim result.all(char => char <= '~')

  var backward = List<Char>(), rest = amount.units.abs()
  for place in 0..12 {
    invariant backward.size == place + place / 3

    if place > 2 and rest == 0 { break }
    if place % 3 == 2 {
      backward.push(if place == 2 { '.' } else { ',' })
    }

    backward.push(Char(u8(rest % 10) + '0'))
    rest /= 10
  }

  backward.push('$')
  if amount < 0 { backward.push('-') }
  backward.reversed()
}
