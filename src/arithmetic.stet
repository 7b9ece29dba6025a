// Exact arithmetic on whole numbers of any size.
import big { Integer }

pub table Operator | symbol: Str {
  add              | "+"
  subtract         | "−"
  multiply         | "×"
  divide           | "/"
  remainder        | "mod"
  power            | "^"
  min              | "min"
  max              | "max"
}

pub table ArithmeticError | message: Str {
  division_by_zero        | "divides by zero"
  negative_power          | "takes a negative power, which isn't a whole number"
  too_many_digits         | "makes a number with more digits than --max-digits allows"
}

// Fails if the result would have more than `max_digits` digits, so that a formula such as
// f(n) = f(n - 1) ^ 2 can't fill the memory.
pub fn Operator.apply(self, left: Integer, right: Integer, max_digits: Size) -> Integer {
  claim if succeeds { is_exact(self, left.value(), right.value(), result.value()) }

  value = match self {
    :add => left.add(right)
    :subtract => left.sub(right)
    :multiply => left.mul(right)
    :divide => divide(left, right).quotient
    :remainder => divide(left, right).remainder
    :power => raise(left, right, max_digits)
    :min => if left.compare(right) <= 0 { left } else { right }
    :max => if left.compare(right) >= 0 { left } else { right }
  }

  if has_more_digits(value, max_digits) { fail ArithmeticError.too_many_digits }
  value
}

spec fn is_exact(operator: Operator, left: Int, right: Int, value: Int) -> Bool {
  match operator {
    :add => value == left + right
    :subtract => value == left - right
    :multiply => value == left * right
    :divide => right != 0 and value == left.floor_div(right)
    :remainder => right != 0 and value == left.floor_mod(right)
    :power => right >= 0 and value == big.power(left, right)
    :min => value == min(left, right)
    :max => value == max(left, right)
  }
}

fn divide(left: Integer, right: Integer) -> big.Division {
  left.div_rem_floor(right) else fail ArithmeticError.division_by_zero
}

fn raise(base: Integer, exponent: Integer, max_digits: Size) -> Integer {
  claim if succeeds {
    is_exact(:power, base.value(), exponent.value(), result.value())
  }

  if exponent.negative { fail ArithmeticError.negative_power }
  if exponent.is_zero() { return Integer.from_int(1) }

  // The powers of 0, 1 and -1 stay small, however large the exponent is.
  bits = base.magnitude.bit_length()
  if bits <= 1 {
    proof small_powers(base.value(), exponent.value())
    return if exponent.magnitude.is_odd() { base } else { base.abs() }
  }

  // A digit holds less than 4 bits, so this refuses a hopeless power before any work is done on it.
  times = exponent.to_int() else fail ArithmeticError.too_many_digits
  if i128(bits - 1) * times > 4 * max_digits { fail ArithmeticError.too_many_digits }
  base.pow(Size.of(times) else fail ArithmeticError.too_many_digits)
}

proof fn small_powers(base: Int, exponent: Int) {
  require -1 <= base <= 1, exponent >= 1
  decreases exponent
  claim big.power(base, exponent) == if exponent % 2 == 1 { base } else { base * base }

  if exponent > 1 { small_powers(base, exponent - 1) }
}

fn has_more_digits(number: Integer, digits: Size) -> Bool {
  // A digit holds more than 3 bits, which settles nearly every case without making a power of ten.
  number.magnitude.bit_length() > 3 * digits
    and number.magnitude.compare(big.Nat.from_u64(10).pow(digits)) >= 0
}
