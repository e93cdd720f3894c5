// Lanes for tests, written as strips with a character for each frame. A letter starts a hold of
// that drawing, - continues it, and . is a blank.
import ./lane { Lane }

pub fn lane_of(strip: Str) -> Lane {
  var built = Lane.new(strip.size)
  for at, mark in strip.bytes {
    match mark {
      '-' => {}
      '.' => built.clear(at + 1)
      else => built.expose(at + 1, "{Char(mark)}")
    }
  }

  built
}

pub fn strip_of(shown: Lane) -> Text {
  var strip = ""
  for frame in 1..=shown.length {
    strip.add(match shown.drawing_at(frame) {
      none => "."
      some(name) => if shown.span_at(frame).start == frame { name } else { "-" }
    })
  }

  strip
}
