// Lanes for tests, written as strips with a character for each frame. A letter starts a hold of
// that drawing, - continues it, and . is a blank. A capital letter is pinned.
import ./lane { Lane }

pub fn lane_of(strip: Str) -> Lane {
  var built = Lane.new(strip.size)
  for at, mark in strip.bytes {
    match mark {
      '-' => {}
      '.' => built.clear(at + 1)
      else => built.expose(at + 1, "{Char(mark.lower_ascii())}")
    }

    if mark is 'A'..='Z' { built.toggle_pin(built.holds.size - 1) }
  }

  built
}

pub fn strip_of(shown: Lane) -> Text {
  var strip = ""
  for frame in 1..=shown.length {
    strip.add(match shown.drawing_at(frame) {
      none => "."
      some(name) => if shown.span_at(frame).start == frame { name } else { "-" }
    })
  }

  for hold in shown.holds {
    if hold.is_pinned {
      strip = strip[..hold.start - 1]
        + strip[hold.start - 1..hold.start].upper_ascii()
        + strip[hold.start..]
    }
  }

  strip
}
