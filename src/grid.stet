// Draws the sheet, with a row for each frame and a column for each layer.
import extra/tui { Frame, Style }
import ./app { App }
import ./lane { Lane }
import ./marks { fitted }

const heading_rows = 2
const usual_lane_width = 12
const picture_width = 9
const gap = 1

// The part of the sheet that's on the screen. `widths` has the width of each visible lane.
data Window { top_frame: Int, rows: Int, first_layer: Int, widths: List<Size>, number_width: Size }

fn window_for(canvas: Frame, app: App) -> Window {
  number_width = max("{app.sheet.length}".size, "Frame".size)
  rows = (canvas.rows - heading_rows).clamp(1, app.sheet.length)
  room = max(canvas.columns - number_width - gap, 0)
  widths = app.widths_needed.map(needed => lane_width(needed, room))
  (first_layer, end) = visible_layers(app.layer, widths, room - picture_width)
  Window {
    top_frame: 1 + first_visible(app.frame - 1, rows, app.sheet.length),
    rows,
    first_layer,
    widths: widths[first_layer..end],
    number_width,
  }
}

// `room` is the columns to the right of the frames' numbers. A lane doesn't widen over the
// pictures' numbers, and it ends at the terminal's edge, so that the ends of its names aren't lost
// there.
fn lane_width(needed: Int, room: Size) -> Size {
  widened = min(needed, room - gap - picture_width)
  min(max(widened, usual_lane_width), room)
}

// Returns the range of layers to show. It has the cursor's, and as many as fit on either side, with
// the cursor's as near the middle as it can be.
fn visible_layers(cursor: Size, widths: [Size], room: Int) -> (Size, Size) {
  require cursor < widths.size

  claim result.0 <= cursor < result.1 <= widths.size

  var first = cursor, end = cursor + 1, spare = room - widths[cursor] - gap
  loop {
    fits_before = first > 0 and widths[first - 1] + gap <= spare
    fits_after = end < widths.size and widths[end] + gap <= spare
    if fits_before and (cursor - first < end - cursor or not fits_after) {
      first -= 1
      spare -= widths[first] + gap
    } else if fits_after {
      spare -= widths[end] + gap
      end += 1
    } else {
      return (first, end)
    }
  }
}

// Returns the first of `total` items to show, so that the cursor is as near the middle as it can
// be.
fn first_visible(cursor: Int, visible: Int, total: Int) -> Int {
  (cursor - visible / 2).clamp(0, total - visible)
}

// The screen column at which the nth visible lane begins.
fn Window.left_of(self, nth: Int) -> Int {
  @number_width + gap + @widths[..nth].sum(width => width + gap)
}

pub fn draw(edit canvas: Frame, app: App) {
  window = window_for(canvas, app)
  draw_frame_numbers(edit canvas, app, window)
  for nth in 0..window.widths.size { draw_layer(edit canvas, app, window, nth) }
  draw_pictures(edit canvas, app, window)
}

fn draw_frame_numbers(edit canvas: Frame, app: App, window: Window) {
  canvas.put(0, 1, "Frame".pad_start(window.number_width), Style { underline: true })
  for row in 0..window.rows {
    frame = window.top_frame + row
    has_pin = app.sheet.layers.any(layer => marks.is_pinned_at(layer.lane.value, frame))
    style = Style {
      color: if has_pin { :yellow } else { :usual },
      dim: not has_pin and frame != app.frame,
      reverse: frame == app.frame,
    }

    canvas.put(0, heading_rows + row, "{frame}".pad_start(window.number_width), style)
  }
}

fn draw_layer(edit canvas: Frame, app: App, window: Window, nth: Int) {
  index = window.first_layer + nth
  layer = app.sheet.layers[index]
  (left, width) = (window.left_of(nth), window.widths[nth])
  canvas.put(left, 0, "  {depth_label(index, app.sheet.layers.size)}", Style { dim: true })
  heading_style = Style { underline: true, bold: index == app.layer }
  canvas.put(left, 1, fitted("  {layer.name}", width), heading_style)

  (from, to) = app.selection()
  for row in 0..window.rows {
    frame = window.top_frame + row
    text = marks.cell_text(layer.lane.value, frame, is_top_row: row == 0, width: width)
    is_selected = index == app.layer and from <= frame <= to
    style = Style { ..cell_style(layer.lane.value, frame), reverse: is_selected }
    canvas.put(left, heading_rows + row, fitted(text, width), style)
  }
}

fn draw_pictures(edit canvas: Frame, app: App, window: Window) {
  left = window.left_of(window.widths.size)
  canvas.put(left, 1, fitted("Picture", picture_width), Style { underline: true })
  for row in 0..window.rows {
    frame = window.top_frame + row
    picture = app.tally.picture_at(app.sheet, frame) else continue
    is_new = picture.first_frame == frame
    style = Style { color: if is_new { :green } else { :usual }, dim: not is_new }
    canvas.put(left, heading_rows + row, marks.picture_text(picture, frame), style)
  }
}

// Says where a layer is in the stack, which also shows whether others are off the screen.
fn depth_label(index: Int, count: Int) -> Text {
  if index == 0 { return "front" }
  if index == count - 1 { "back" } else { "{index + 1} of {count}" }
}

fn cell_style(shown: Lane, frame: Int) -> Style {
  if marks.is_pinned_at(shown, frame) { return Style { color: :yellow, bold: true } }
  is_in_cycle = shown.find_hold(frame) is some(i) and shown.holds[i].content is :cycle(_)
  Style { color: if is_in_cycle { :cyan } else { :usual }, dim: shown.drawing_at(frame) is none }
}
