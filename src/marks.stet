// The marks that an animator writes in the sheet's columns.
import unicode
import extra/tui
import ./lane { Content, Lane }
import ./tally { Picture }

// The columns that a pin's or a cycle's mark takes, with the space after it.
pub const mark_width = 2

// The most columns that the screen gives to a drawing's name.
const max_name_width = 24

const brackets_width = "()".size

// A drawing's name starts its hold, and a line continues it. A cross starts a blank, and a diamond
// marks a pinned pose.
//
// The top row of a scrolled screen repeats the name, since the start of its hold is out of sight.
//
// If the cell has a `width`, the marks of the inner cycles give way to the name, and a name that's
// still too long loses its beginning.
pub fn cell_text(lane: Lane, frame: Int, is_top_row: Bool, width: Size? = none) -> Text {
  pin = if is_pinned_at(lane, frame) { "◆" } else { " " }
  var cycles = cycle_marks(lane, frame)
  room = width.map(columns => columns - marks_width(is_in_cycle: not cycles.is_empty()))
  exposure = exposure_text(lane, frame, is_top_row, room)
  if width is some(columns) {
    cycles.truncate(max((columns - mark_width - tui.display_width(exposure)) / mark_width, 1))
  }

  "{pin} {cycles.join("")}{exposure}"
}

// The columns that a lane's cells need on the screen, so that each name is whole even in brackets.
pub fn width_needed(lane: Lane) -> Int {
  var width = 0
  for hold in lane.holds {
    beside = marks_width(is_in_cycle: hold.content is :cycle(_)) + brackets_width
    width = max(width, beside + min(widest_name(hold.content), max_name_width))
  }

  width
}

// The columns of the marks that never give way, which are the pin's and the outer cycle's.
fn marks_width(is_in_cycle: Bool) -> Int {
  if is_in_cycle { 2 * mark_width } else { mark_width }
}

fn widest_name(content: Content) -> Size {
  match content {
    :drawing(name) => tui.display_width(without_tabs(name))
    :cycle(pass) =>
      pass.holds.map(hold => widest_name(hold.content)).max() else panic("a pass has a hold")
  }
}

pub fn is_pinned_at(lane: Lane, frame: Int) -> Bool {
  lane.find_hold(frame) is some(i) and lane.holds[i].is_pinned and lane.holds[i].start == frame
}

// A mark for each cycle that this frame is in, from the outside in. An arrow starts each pass.
fn cycle_marks(lane: Lane, frame: Int) -> List<Text> {
  hold = lane.holds[lane.find_hold(frame) else return []]
  :cycle(pass) = hold.content else return []
  inner_frame = hold.frame_in(pass, frame)
  mark: Text = if inner_frame == 1 { "↻ " } else { "┊ " }
  [mark] + cycle_marks(pass, inner_frame)
}

fn exposure_text(lane: Lane, frame: Int, is_top_row: Bool, room: Int?) -> Text {
  is_start = lane.exposure_at(frame).start == frame
  match lane.drawing_at(frame) {
    some(name) if is_start => name_text(name, room)
    some(name) if is_top_row => "({name_text(name, room.map(columns => columns - brackets_width))})"
    some(_) => "│"
    none => if is_start { "×" } else { "·" }
  }
}

// A name that doesn't fit keeps its end, since that's where its number is.
fn name_text(name: Str, room: Int?) -> Text {
  columns = min(room else return name, max_name_width)
  whole = without_tabs(name)
  if tui.display_width(whole) <= columns { return whole }

  var start = whole.size, used = tui.display_width("…")
  while start > 0 {
    earlier = unicode.grapheme_start(whole, start - 1)
    used += tui.display_width(whole[earlier..start])
    if used > columns { break }
    start = earlier
  }

  "…{whole[start..]}"
}

// A tab's width would depend on the marks before it.
fn without_tabs(name: Str) -> Text { name.replace("\t", " ") }

pub fn picture_text(picture: Picture, frame: Int) -> Text {
  if picture.first_frame == frame { "{picture.number} new" } else { "{picture.number}" }
}

// Pads or cuts the text to fill exactly this many columns.
pub fn fitted(text: Str, width: Size) -> Text {
  shown = tui.truncate(text, width)
  shown + " ".repeat(width - tui.display_width(shown))
}
