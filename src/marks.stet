// The marks that an animator writes in the sheet's columns.
import extra/tui
import ./lane { Lane }
import ./tally { Picture }

// The columns that a pin's or a cycle's mark takes, with the space after it.
pub const mark_width = 2

// A drawing's name starts its hold, and a line continues it. A cross starts a blank, and a diamond
// marks a pinned pose.
//
// The top row of a scrolled screen repeats the name, since the start of its hold is out of sight.
//
// If the cell has a `width`, the marks of the inner cycles give way to the name.
pub fn cell_text(lane: Lane, frame: Int, is_top_row: Bool, width: Size? = none) -> Text {
  pin = if is_pinned_at(lane, frame) { "◆" } else { " " }
  exposure = exposure_text(lane, frame, is_top_row)
  var cycles = cycle_marks(lane, frame)
  if width is some(columns) {
    cycles.truncate(max((columns - mark_width - tui.display_width(exposure)) / mark_width, 1))
  }

  "{pin} {cycles.join("")}{exposure}"
}

pub fn is_pinned_at(lane: Lane, frame: Int) -> Bool {
  lane.find_hold(frame) is some(i) and lane.holds[i].is_pinned and lane.holds[i].start == frame
}

// A mark for each cycle that this frame is in, from the outside in. An arrow starts each pass.
fn cycle_marks(lane: Lane, frame: Int) -> List<Text> {
  hold = lane.holds[lane.find_hold(frame) else return []]
  :cycle(pass) = hold.content else return []
  inner_frame = hold.frame_in(pass, frame)
  mark: Text = if inner_frame == 1 { "↻ " } else { "┊ " }
  [mark] + cycle_marks(pass, inner_frame)
}

fn exposure_text(lane: Lane, frame: Int, is_top_row: Bool) -> Text {
  is_start = lane.exposure_at(frame).start == frame
  match lane.drawing_at(frame) {
    some(name) => if is_start { name } else if is_top_row { "({name})" } else { "│" }
    none => if is_start { "×" } else { "·" }
  }
}

pub fn picture_text(picture: Picture, frame: Int) -> Text {
  if picture.first_frame == frame { "{picture.number} new" } else { "{picture.number}" }
}

// Pads or cuts the text to fill exactly this many columns.
pub fn fitted(text: Str, width: Size) -> Text {
  shown = tui.truncate(text, width)
  shown + " ".repeat(width - tui.display_width(shown))
}
