// Reads the frame that a pose is to be sent to, or that the shot is to end on.

pub type Target = frame(Size) | later(Size) | earlier(Size)

pub fn parse(answer: Str) -> Target? {
  if answer.strip_prefix("+") is some(frames) { return :later(try parse_number(frames)) }
  if answer.strip_prefix("-") is some(frames) { return :earlier(try parse_number(frames)) }
  :frame(try parse_number(answer))
}

// A number may have commas, as a refusal writes it. One that's too large to hold is read as the
// largest, which is outside every shot too.
fn parse_number(written: Str) -> Size? {
  digits = written.replace(",", "")
  if written == digits or written == digits.with_commas() {
    digits.parse_size_clamped()
  } else {
    none
  }
}

// The frame that this means, where `+` and `-` count from `start`. It may be outside the shot.
pub fn Target.frame_from(self, start: Size) -> Int {
  match self {
    :frame(number) => number
    :later(frames) => start + frames
    :earlier(frames) => start - frames
  }
}
