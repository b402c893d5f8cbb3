// Amounts of money, and how a receipt writes them.

pub type Dollars = Decimal(2)

// Card networks carry amounts of up to twelve digits. A refund is negative.
pub type Amount = Dollars where -9_999_999_999.99 <= it <= 9_999_999_999.99

// The length of "-$9,999,999,999.99".
pub const widest_amount = 18

// How an amount has to look, with every digit, as in "-$1,234.05".
pub spec fn spelled(amount: Amount) -> [Char] {
  cents = amount.units.abs()
  sign: [Char] = if amount < 0 { ['-', '$'] } else { ['$'] }
  sign + grouped(cents / 100) + ['.', last_digit(cents / 10), last_digit(cents)]
}

// A whole number with no leading zero, and a comma before each full group of three digits.
spec fn grouped(number: Int) -> [Char] {
  if number < 10 { return [last_digit(number)] }
  if number < 100 { return [last_digit(number / 10), last_digit(number)] }

  group = [last_digit(number / 100), last_digit(number / 10), last_digit(number)]
  if number < 1000 { group } else { grouped(number / 1000) + [','] + group }
}

spec fn last_digit(number: Int) -> Char { Char(u8(number.floor_mod(10)) + '0') }

pub fn written(amount: Amount) -> List<Char> {
  claim result == spelled(amount)
  claim 0 < result.size <= widest_amount
  claim result.all(char => '!' <= char <= '~')

  var backward = List<Char>(), rest = amount.units.abs()
  for place in 0..12 {
    invariant backward.size == place + place / 3

    if place > 2 and rest == 0 { break }
    if place % 3 == 2 {
      backward.push(if place == 2 { '.' } else { ',' })
    }

    backward.push(Char(u8(rest % 10) + '0'))
    rest /= 10
  }

  backward.push('$')
  if amount < 0 { backward.push('-') }
  backward.reversed()
}
