// Reads a number that's typed as an answer, such as a frame or the shot's length. With a sign, it
// counts from the number that it replaces.

pub type TypedNumber = exactly(Size) | plus(Size) | minus(Size)

pub fn parse(answer: Str) -> TypedNumber? {
  if answer.strip_prefix("+") is some(rest) { return :plus(try parse_unsigned(rest)) }
  if answer.strip_prefix("-") is some(rest) { return :minus(try parse_unsigned(rest)) }
  :exactly(try parse_unsigned(answer))
}

// A number may have commas, as a refusal writes it. One that's too large to hold is read as the
// largest, which is outside every shot too.
fn parse_unsigned(written: Str) -> Size? {
  digits = written.replace(",", "")
  if written == digits or written == digits.with_commas() {
    digits.parse_size_clamped()
  } else {
    none
  }
}

// The result may be negative, or too large for any shot.
pub fn TypedNumber.applied_to(self, current: Size) -> Int {
  match self {
    :exactly(number) => number
    :plus(amount) => current + amount
    :minus(amount) => current - amount
  }
}
