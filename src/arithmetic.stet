// Exact arithmetic on whole numbers of any size.
import big { Integer }

pub table Operator | symbol: Str {
  add              | "+"
  subtract         | "−"
  multiply         | "×"
  divide           | "/"
  floor_divide     | "//"
  remainder        | "mod"
  power            | "^"
  min              | "min"
  max              | "max"
}

pub table ArithmeticError | message: Str {
  division_by_zero        | "divides by zero."
  inexact_division        | "divides with a remainder. Multiply first, or write // to round down."
  negative_power          | "takes a negative power, which isn't a whole number."
  too_many_digits         | "makes a number with more digits than --max-digits allows."
  too_many_values         | "has a range of more than 1,000 values."
  min_of_nothing          | "takes the min of nothing. Is a stopping case missing?"
  max_of_nothing          | "takes the max of nothing. Is a stopping case missing?"
}

pub type DigitLimit = Int where 1 <= it <= 1_000_000_000

// Fails if the result would have more than `max_digits` digits, so that a formula such as
// f(n) = f(n - 1) ^ 2 can't fill the memory.
pub fn Operator.apply(self, left: Integer, right: Integer, max_digits: DigitLimit) -> Integer {
  claim if succeeds {
    result.value() == exact(self, left.value(), right.value(), max_digits)
  }

  claim if fails error {
    exact(self, left.value(), right.value(), max_digits) fails error
  }

  // Whatever `exact` says, nothing is lost in a `/`: multiplying back gives the first number.
  claim if succeeds and self is :divide { result.value() * right.value() == left.value() }

  value = match self {
    :add => left.add(right)
    :subtract => left.sub(right)
    :multiply => left.mul(right)
    :divide => divide_exactly(left, right)
    :floor_divide => divide(left, right).quotient
    :remainder => divide(left, right).remainder
    :power => raise(left, right, max_digits)
    :min => if left.compare(right) <= 0 { left } else { right }
    :max => if left.compare(right) >= 0 { left } else { right }
  }

  if has_more_digits(value, max_digits) { fail ArithmeticError.too_many_digits }
  value
}

// What an operator gives on paper, or why it gives nothing.
pub spec fn exact(operator: Operator, left: Int, right: Int, max_digits: Int) -> Int
    fails ArithmeticError {
  if operator is :divide | :floor_divide | :remainder and right == 0 { fail :division_by_zero }
  if operator is :divide and left.floor_mod(right) != 0 { fail :inexact_division }
  if operator is :power and right < 0 { fail :negative_power }
  value = match operator {
    :add => left + right
    :subtract => left - right
    :multiply => left * right
    :divide | :floor_divide => left.floor_div(right)
    :remainder => left.floor_mod(right)
    :power => big.power(left, right)
    :min => min(left, right)
    :max => max(left, right)
  }

  if is_too_long(value, max_digits) { fail :too_many_digits }
  value
}

spec fn is_too_long(value: Int, digits: Int) -> Bool { value.abs() >= big.power(10, digits) }

fn divide(left: Integer, right: Integer) -> big.Division {
  claim fails == (right.value() == 0)
  claim if fails error { error is :division_by_zero }
  claim if succeeds {
    result.quotient.value() == left.value().floor_div(right.value())
      and result.remainder.value() == left.value().floor_mod(right.value())
  }

  left.div_rem_floor(right) else fail ArithmeticError.division_by_zero
}

fn divide_exactly(left: Integer, right: Integer) -> Integer {
  division = divide(left, right)
  if not division.remainder.is_zero() { fail ArithmeticError.inexact_division }
  division.quotient
}

fn raise(base: Integer, exponent: Integer, max_digits: DigitLimit) -> Integer {
  spec power = big.power(base.value(), exponent.value())
  claim if succeeds { exponent.value() >= 0 and result.value() == power }
  claim if fails error {
    exact(:power, base.value(), exponent.value(), max_digits) fails error
  }

  // This shows that a negative number isn't 0.
  proof exponent.equals_by_value(Integer.from_int(0))
  if exponent.negative { fail ArithmeticError.negative_power }
  if exponent.is_zero() { return Integer.from_int(1) }

  // The powers of 0, 1 and -1 stay small, however large the exponent is.
  bits = base.magnitude.bit_length()
  if bits <= 1 {
    proof small_powers(base.value(), exponent.value())
    return if exponent.magnitude.is_odd() { base } else { base.abs() }
  }

  // A digit holds less than 4 bits, so this refuses a hopeless power before any work is done on it.
  proof powers_grow(base.value(), exponent.value(), bits - 1, max_digits)
  times = exponent.to_int() else fail ArithmeticError.too_many_digits
  if i128(bits - 1) * times > 4 * max_digits { fail ArithmeticError.too_many_digits }
  base.pow(Size.of(times) else fail ArithmeticError.too_many_digits)
}

proof fn small_powers(base: Int, exponent: Int) {
  require -1 <= base <= 1, exponent >= 1
  decreases exponent
  claim big.power(base, exponent) == if exponent % 2 == 1 { base } else { base * base }

  if exponent > 1 { small_powers(base, exponent - 1) }
}

// A power whose base has more than `bits` bits has more than `bits * exponent` of them.
proof fn powers_grow(base: Int, exponent: Int, bits: Int, digits: Int) {
  require bits >= 0, base.abs() >= big.power(2, bits), exponent >= 0, digits >= 0
  claim if bits * exponent >= 4 * digits { is_too_long(big.power(base, exponent), digits) }

  power_is_at_least(base, exponent, bits)
  digits_hold_3_to_4_bits(digits)
  if bits * exponent >= 4 * digits { big.power_of_two_is_monotonic(4 * digits, bits * exponent) }
}

proof fn power_is_at_least(base: Int, exponent: Int, bits: Int) {
  require bits >= 0, base.abs() >= big.power(2, bits), exponent >= 0
  decreases exponent
  claim big.power(base, exponent).abs() >= big.power(2, bits * exponent)

  if exponent > 0 {
    power_is_at_least(base, exponent - 1, bits)
    big.exponents_add(2, bits, bits * (exponent - 1))
  }
}

proof fn digits_hold_3_to_4_bits(digits: Int) {
  require digits >= 0
  decreases digits
  claim big.power(2, 3 * digits) <= big.power(10, digits) <= big.power(2, 4 * digits)

  if digits > 0 { digits_hold_3_to_4_bits(digits - 1) }
}

fn has_more_digits(number: Integer, digits: Size) -> Bool {
  claim result == is_too_long(number.value(), digits) by {
    digits_hold_3_to_4_bits(digits)
    if number.magnitude.bit_length() <= 3 * digits {
      big.power_of_two_is_monotonic(number.magnitude.bit_length(), 3 * digits)
    }
  }

  // A digit holds more than 3 bits, which settles nearly every case without making a power of ten.
  number.magnitude.bit_length() > 3 * digits
    and number.magnitude.compare(big.Nat.from_u64(10).pow(digits)) >= 0
}
