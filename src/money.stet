// Amounts of money, how a receipt writes them, and how a designer types them.

pub type Dollars = Decimal(2)

// Card networks carry amounts of up to twelve digits. A refund is negative.
pub type Amount = Dollars where -9_999_999_999.99 <= it <= 9_999_999_999.99

const most_cents = 999_999_999_999

// The length of "-$9,999,999,999.99".
pub const widest_amount = 18

// How an amount has to look, with every digit, as in "-$1,234.05".
pub spec fn spelled(amount: Amount) -> [Char] {
  cents = amount.units.abs()
  sign: [Char] = if amount < 0 { ['-', '$'] } else { ['$'] }
  sign + grouped(cents / 100) + ['.', last_digit(cents / 10), last_digit(cents)]
}

// A whole number with no leading zero, and a comma before each full group of three digits.
spec fn grouped(number: Int) -> [Char] {
  if number < 10 { return [last_digit(number)] }
  if number < 100 { return [last_digit(number / 10), last_digit(number)] }

  group = [last_digit(number / 100), last_digit(number / 10), last_digit(number)]
  if number < 1000 { group } else { grouped(number / 1000) + [','] + group }
}

spec fn last_digit(number: Int) -> Char { Char(u8(number.floor_mod(10)) + '0') }

pub fn written(amount: Amount) -> List<Char> {
  claim result == spelled(amount)
  claim 0 < result.size <= widest_amount
  claim result.all(char => '!' <= char <= '~')

  var backward = List<Char>(), rest = amount.units.abs()
  for place in 0..12 {
    invariant backward.size == place + place / 3

    if place > 2 and rest == 0 { break }
    if place % 3 == 2 {
      backward.push(if place == 2 { '.' } else { ',' })
    }

    backward.push(Char(u8(rest % 10) + '0'))
    rest /= 10
  }

  backward.push('$')
  if amount < 0 { backward.push('-') }
  backward.reversed()
}

pub table Unreadable | message: Str {
  malformed          | "Type an amount like 4.75 or -$1,299, with two decimals at most."
  too_large          | "An amount is from -$9,999,999,999.99 to $9,999,999,999.99."
}

// Whether the amount has the sign and every digit that were typed, with the point in the same
// place. That leaves no room for a digit that's finer than a cent.
pub spec fn is_exactly(amount: Amount, typed: [u8]) -> Bool {
  signed_digits = if typed.has('-') { -digits_in(typed) } else { digits_in(typed) }
  point = typed.find('.') else return amount.units == 100 * signed_digits
  match typed[point + 1..].count(byte => byte.is_digit()) {
    1 => amount.units == 10 * signed_digits
    2 => amount.units == signed_digits
    else => false
  }
}

// The number that the digits make, whatever is between them.
spec fn digits_in(typed: [u8]) -> Int {
  claim result >= 0

  last = typed.last() else return 0
  earlier = digits_in(typed[..typed.size - 1])
  if last.is_digit() { 10 * earlier + (last - '0') } else { earlier }
}

// Reads an amount as a designer types it, such as "1299" or "-$1,299.5".
pub fn read_typed(typed: [u8]) -> Amount {
  claim if succeeds { is_exactly(result, typed) }

  point = typed.find('.') else typed.size
  (whole, fraction) = (typed[..point], typed[point..])
  unsigned = whole.strip_prefix("-") else whole
  if not is_whole_number(unsigned.strip_prefix("$") else unsigned) or not is_fraction(fraction) {
    fail Unreadable.malformed
  }

  var number = 0
  for at, byte in typed {
    invariant number == digits_in(typed[..at]) and number <= most_cents

    if byte.is_digit() { number = 10 * number + (byte - '0') }
    if number > most_cents { fail Unreadable.too_large }
  }

  cents = number * match fraction.size {
    0 => 100
    2 => 10
    else => 1
  }

  Amount.of(Dollars.units(if typed[0] == '-' { -cents } else { cents }))
    else fail Unreadable.too_large
}

// Whether these are digits, with all their thousands commas or none.
fn is_whole_number(typed: [u8]) -> Bool {
  has_commas = typed.has(',')
  typed.first() is some(first) and first.is_digit() and every at, byte in typed {
    if has_commas and (typed.size - at) % 4 == 0 { byte == ',' } else { byte.is_digit() }
  }
}

// Whether this is nothing, or a point with one or two decimals.
fn is_fraction(typed: [u8]) -> Bool {
  typed.is_empty() or (2 <= typed.size <= 3 and typed[1..].all(byte => byte.is_digit()))
}
