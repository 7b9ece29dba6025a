fn calculate(left: Str, operator: Operator, right: Str, max_digits: DigitLimit = 100) -> Text {
  operator.apply(whole(left), whole(right), max_digits).decimal()
}

fn whole(digits: Str) -> Integer { Integer.parse_decimal(digits) else panic("not a number") }

test "numbers outgrow 64 bits and stay exact" {
  expect calculate("18446744073709551615", :add, "1") == "18446744073709551616"
  expect calculate("2", :power, "100") == "1267650600228229401496703205376"
}

test "// rounds down" {
  expect calculate("7", :floor_divide, "2") == "3"
  expect calculate("-7", :floor_divide, "2") == "-4"
  expect calculate("-7", :remainder, "2") == "1"
  expect calculate("7", each(:divide, :floor_divide, :remainder), "0") fails :division_by_zero
}

test "/ undoes a multiplication, and has no answer if there's none to undo" {
  (left, right) = (each(-6..=6), each(-3, -2, -1, 1, 2, 3, 7))
  for quotient in -6..=6 {
    if quotient * right == left {
      expect calculate("{left}", :divide, "{right}") == "{quotient}"
      return
    }
  }

  expect calculate("{left}", :divide, "{right}") fails :inexact_division
}

test "a power is repeated multiplication" {
  base = each(-4..5)
  var product = 1
  for exponent in 0..20 {
    expect calculate("{base}", :power, "{exponent}") == "{product}"
    product *= base
  }
}

test "a huge exponent is answered or refused at once" {
  huge = "100000000000000000000000000001"
  expect calculate("-1", :power, huge) == "-1"
  expect calculate("0", :power, huge) == "0"
  expect calculate("2", :power, each(huge, "99999999999")) fails :too_many_digits
  expect calculate("2", :power, "-1") fails :negative_power
}

test "the limit on digits is exact" {
  digits = each(1..30)
  nines = "9".repeat(digits)
  expect calculate(nines, :add, "0", digits) == nines
  expect calculate(nines, :add, "1", digits) fails :too_many_digits
  expect calculate("-{nines}", :subtract, "1", digits) fails :too_many_digits
  expect calculate("10", :power, "{digits - 1}", digits).size == digits
}
