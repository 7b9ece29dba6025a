// Short forms of numbers and calls, for places where there's little room.
import big { Integer }
import ./formula { Call }

const longest_number = 15
const digits_kept = 5

// Leaves out the middle of a long number.
pub fn of_number(number: Integer) -> Text {
  digits = number.decimal()
  if digits.size <= longest_number { return with_minus_signs(digits) }
  with_minus_signs("{digits.first_bytes(digits_kept)}…{digits.last_bytes(digits_kept)}")
}

pub fn of_call(call: Call) -> Text { "{call.name}{of_arguments(call)}" }

pub fn of_arguments(call: Call) -> Text {
  "({call.arguments.map(argument => of_number(argument)).join(", ")})"
}

fn with_minus_signs(text: Str) -> Text { text.replace("-", "−") }

expect of_number(Integer.from_int(-12)) == "−12"
expect of_number(Integer.from_int(123456789012345)) == "123456789012345"
expect of_number(Integer.from_int(1234567890123456)) == "12345…23456"
