// Draws the sheet, with a row for each frame.
import extra/tui { Frame, Style }
import ./app { App }
import ./lane { Lane }
import ./marks

const lane_width = 12

pub fn draw(edit canvas: Frame, app: App) {
  number_width = max("{app.lane.length}".size, 5)
  rows = min(canvas.rows, app.lane.length)
  top = 1 + first_visible(app.frame - 1, rows, app.lane.length)
  (from, to) = app.selection()
  for row in 0..rows {
    frame = top + row
    is_current = frame == app.frame
    number_style = Style { bold: is_current, dim: not is_current }
    canvas.put(0, row, "{frame}".pad_start(number_width), number_style)

    text = marks.cell_text(app.lane, frame, is_top_row: row == 0)
    style = Style { ..cell_style(app.lane, frame), reverse: from <= frame <= to }
    canvas.put(number_width + 2, row, fitted(text, lane_width), style)
  }
}

fn cell_style(shown: Lane, frame: Int) -> Style {
  if marks.is_pinned_at(shown, frame) { return Style { color: :yellow, bold: true } }
  Style { dim: shown.drawing_at(frame) is none }
}

// Returns the first of `total` items to show, so that the cursor is as near the middle as it can
// be.
fn first_visible(cursor: Int, visible: Int, total: Int) -> Int {
  (cursor - visible / 2).clamp(0, total - visible)
}

fn fitted(text: Str, width: Size) -> Text {
  shown = tui.truncate(text, width)
  shown + " ".repeat(width - tui.display_width(shown))
}
