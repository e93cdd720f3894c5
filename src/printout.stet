// The whole sheet as plain text, for the camera department.
import printf
import extra/tui
import ./lane { Lane }
import ./marks
import ./sheet { Layer, Sheet, max_length }
import ./tally { Tally }
import ./wording

// Passes each line to `print`, so that a long shot is never all in memory.
pub fn write<E>(shot: Sheet, print: fn(Str) fails E) {
  proved require shot.length <= max_length

  counted = Tally.new(shot)
  print(wording.totals(shot, counted))
  print("")
  write_frames(shot, counted, print)
  print("")
  print("Frames held, from the front layer to the back")
  for layer in shot.layers {
    print(safe("{layer.name}: {timing(layer.lane.value)} = {shot.length}"))
  }

  print("")
  print(
    safe(
      "Drawings: {if counted.drawings.is_empty() { "none" } else { counted.drawings.keys().join(", ") }}"
    )
  )
}

fn write_frames<E>(shot: Sheet, counted: Tally, print: fn(Str) fails E) {
  proved require counted.is_of(shot)

  number_width = max("{shot.length}".size, "Frame".size)
  widths = shot.layers.map(layer => column_width(layer))
  names = shot.layers.map(layer => "  {layer.name}")
  print(row("Frame".pad_start(number_width), names, widths, "Picture"))
  for frame in 1..=shot.length {
    cells = shot.layers.map(layer => marks.cell_text(layer.lane.value, frame, is_top_row: false))
    picture = counted.picture_at(shot, frame).map(found => marks.picture_text(found, frame)) else ""
    print(row("{frame}".pad_start(number_width), cells, widths, picture))
  }
}

fn row(number: Str, cells: [Text], widths: [Size], picture: Str) -> Text {
  var line = Text(number)
  for i, cell in cells { line.add(" {marks.fitted(safe(cell), widths[i])}") }
  "{line}  {picture}".trim_end()
}

fn column_width(layer: Layer) -> Size {
  marks.mark_width + max(width_of(layer.name), widest_hold(layer.lane.value))
}

fn widest_hold(shown: Lane) -> Size {
  widths = shown.holds.map(hold => match hold.content {
    :drawing(name) => width_of(name)
    :cycle(pass) => marks.mark_width + widest_hold(pass)
  })

  max(widths.max() else 0, 1)
}

fn width_of(name: Str) -> Size { tui.display_width(safe(name)) }

// Names come from a file, which mustn't be able to send commands to a terminal.
fn safe(text: Str) -> Text { printf.replace_control_chars(text) }

// Lists each hold and blank with its frames, as in "◆A1 2, blank 4, ↻(A2 1, A3 1) 6".
fn timing(shown: Lane) -> Text {
  shown.spans().map(span => "{span_name(shown, span)} {span.frames()}").join(", ")
}

fn span_name(shown: Lane, span: lane.Span) -> Text {
  hold = shown.holds[shown.find_hold(span.start) else return "blank"]
  pin = if hold.is_pinned { "◆" } else { "" }
  match hold.content {
    :drawing(name) => "{pin}{name}"
    :cycle(pass) => "{pin}↻({timing(pass)})"
  }
}
