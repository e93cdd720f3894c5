// Lanes for tests, written as strips with a character for each frame. A letter starts a hold of
// that drawing, - continues it, and . is a blank. A capital letter is pinned.
import ./lane { Lane }
import ./sheet { Sheet }

pub fn lane_of(strip: Str) -> Lane { sheet_of([strip]).layers[0].lane.value }

// The layers are named L1, L2 and so on, from the front.
pub fn sheet_of(strips: [Str]) -> Sheet {
  var built = Sheet.new(strips[0].size, "L1")
  for index, strip in strips {
    if index > 0 { built.add_layer(index, "L{index + 1}") }
    for at, mark in strip.bytes {
      match mark {
        '-' => {}
        '.' => built.apply(index, :clear(at + 1))
        else => built.apply(index, :expose(at + 1, "{Char(mark.lower_ascii())}"))
      }

      if mark is 'A'..='Z' { built.apply(index, :toggle_pin(at + 1)) }
    }
  }

  built
}

pub fn strips_of(shown: Sheet) -> List<Text> {
  shown.layers.map(layer => strip_of(layer.lane.value))
}

pub fn strip_of(shown: Lane) -> Text {
  var strip = ""
  for frame in 1..=shown.length {
    strip.add(match shown.drawing_at(frame) {
      none => "."
      some(name) => if shown.exposure_at(frame).start == frame { name } else { "-" }
    })
  }

  for hold in shown.holds {
    if hold.is_pinned {
      strip = strip[..hold.start - 1]
        + strip[hold.start - 1..hold.start].upper_ascii()
        + strip[hold.start..]
    }
  }

  strip
}
