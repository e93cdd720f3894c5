// What the screen shows after some keys.
import ./lane { Move, max_cycle_depth }
import ./printout
import ./sample
import ./sheet { Sheet }
import ./tally { Tally }
import ./typing { Desk, lines_after, new_sheet }

// Returns the screen's lines after these keys are typed on a blank shot, with single spaces between
// their words.
fn screen_after(typed: Str, rows: Int = 12) -> List<Text> {
  lines_after(new_sheet(), typed, rows: rows).map(line => line.words().list().join(" "))
}

// Whether each of these begins a line of the screen, one below another.
fn shows(typed: Str, lines: [Str]) -> Bool {
  screen = screen_after(typed)
  any top in 0..=screen.size - lines.size {
    every row in 0..lines.size { "{screen[top + row]} ".starts_with("{lines[row]} ") }
  }
}

test "drawings and blanks are written down the lane" {
  expect shows("njjnjxg", ["1 A1", "2 │", "3 A2", "4 ×", "5 ·"])
}

test "a hold that starts above the screen is named on the top row" {
  expect screen_after("nGj").any(line => line.contains("(A1)"))
  expect shows("nGj", ["47 │", "48 │"])
}

test "brackets jump between holds" {
  expect shows("njjng]x", ["1 A1", "2 │", "3 ×"])
  expect shows("njjn[x", ["1 ×", "2 ·", "3 A2"])
}

test "a pinned pose has a diamond, and refuses to move" {
  expect shows("njjnpJ", ["3 ◆ A2"]) and shows("njjnpJ", ["Refused: A2 is pinned to frame 3."])
}

test "Shift and an arrow move a hold" { expect shows("njn\x1b[1;2B", ["1 A1", "2 │", "3 A2"]) }

test "layers are shown from front to back" {
  expect shows("nan", ["front back", "Frame Layer 2 Layer 1", "1 B1 A1"])
  expect shows("nan>", ["front back", "Frame Layer 1 Layer 2", "1 A1 B1"])
}

test "the screen scrolls sideways to the cursor's layer" {
  expect shows("aaaaaaaa", ["front 2 of 9"]) and shows("aaaaaaaallllllll", ["5 of 9"])
}

test "a cycle has an arrow at the start of each pass" {
  expect shows("njnkvjjcg", ["1 ↻ A1", "2 ┊ A2", "3 ┊ │", "4 ↻ A1"])
  expect shows("nc", ["Press v on the first frame of the cycle,"])
}

test "a drawing is still named five cycles deep" {
  screen = screen_after("njnvkc{"vjc".repeat(4)}g")
  expect screen[3].contains("A1") and screen[4].contains("A2")
}

// Reads the first lane down these rows as an animator would, and returns each frame's drawing.
fn read_lane(rows: [Str]) -> List<Text?> {
  var drawings = List<Text?>(), current: Text? = none
  for row in rows {
    cell = row.words().filter(word => word is not "◆" | "↻" | "┊")[1]
    match cell {
      "│" | "·" => {}
      "×" => current = none
      else => current = cell
    }

    drawings.push(current)
  }

  drawings
}

type Depth = Int where 0 <= it <= max_cycle_depth

// The widest of these take eight columns.
const short_names = ["a", "Squash", "Walk_012", "走る走る"]

test "the screen and the printout say which drawing is up in every frame, however deep" (
  moves: List<(u8, u8, u8)>,
  depth: Depth,
) {
  var shot = Sheet.new(12, "Layer 1")
  shot.apply(0, :expose(1, "Walk_011"))
  for (from, detail, kind) in moves {
    frame = 1 + Int(from) % 12
    move: Move = match kind % 4 {
      0 => :expose(frame, short_names[detail % short_names.size])
      1 => :nest(frame, frame + detail % 6)
      2 => :clear(frame)
      else => :toggle_pin(frame)
    }

    shot.apply(0, move) catch _ {}  // A refused move just leaves the sheet as it was.
  }

  for _ in 0..depth {
    shot.apply(0, :nest(1, 12)) catch _ {}
  }

  expected = List.filled_by(12, at => shot.picture_at(at + 1).first().map(name => Text(name)))

  var desk = Desk.new(shot)
  expect read_lane(desk.press("").lines()[3..15]) == expected

  var printed = ""
  printout.write(shot, line => printed.add("{line}\n"))
  expect read_lane(printed.lines()[3..15]) == expected
}

test "the totals and each frame's picture follow every change" {
  expect shows("", ["48 frames · 0 drawings · 0 pictures"])
  expect shows("najnjx", ["48 frames · 2 drawings · 2 pictures"])
  expect shows("najnjx", ["1 × A1 1 new", "2 B1 │ 2 new", "3 × │ 1"])
}

test "i or T can put a cycle out of step, which changes the totals with no warning" {
  (keys, totals) = each(
    ("", "4 frames · 4 drawings · 2 pictures"),
    ("gi", "5 frames · 4 drawings · 4 pictures"),
    ("T+1\r", "4 frames · 4 drawings · 3 pictures"),
  )

  typed = "L4\rnjjnjvgcanjjn{keys}"
  expect shows(typed, [totals]) and shows(typed, ["? keys"])
}

test "the hold and the picture under the cursor are described" {
  expect shows("najnp", ["Layer 2: B1 for 47 frames from 2, pinned B1 over A1"])
  expect shows("njnvkc", ["Layer 1: a cycle of 2 frames, for 48 frames from 1 A1"])
  expect shows("jnk", ["Layer 1: blank for 1 frame from 1"])
}

test "the status line tells of a cycle of 8 frames" {
  expect shows("njjnjjnjjnjvgc", ["Layer 1: a cycle of 8 frames, for 48 frames from 1"])
}

test "a typed name reuses a drawing, whatever its case" {
  expect shows("njnj\r a1 \r", ["1 A1 1 new", "2 A2 2 new", "3 A1 1"])
  expect shows("\rjq x\r", ["1 jq x"])
}

test "a question starts empty, and Esc or an empty answer withdraws it" {
  expect shows("rSky\rrSe", ["Layer's name: Se"]) and shows("rSky\r", ["Frame Sky"])
  expect shows("rSky\x1b", ["Frame Layer 1"]) and shows("rSky\x1b", ["? keys"])
  expect shows("r \rn", ["Frame Layer 1", "1 A1"])
}

test "the shot's length is typed, and the cursor stays inside it" {
  expect shows("nGL2\rn", ["1 A1", "2 A2"]) and shows("nGL2\r", ["2 frames"])
  length = each("0", "-49", "two", "1.5", "9223372036854775807", "99999999999999999999")
  expect shows("L{length}\r", ["The length has to be"])
}

test "t and T each say what they ask for, and are in the list of keys" {
  expect shows("t+4", ["Send to frame: +4"]) and shows("T9", ["Send on all layers to frame: 9"])
  expect screen_after("?").any(line => line.contains("t T send it to a frame"))
}

test "i and d are in the list of keys, which fits on 24 rows" {
  screen = screen_after("?", rows: 24)
  expect screen.any(
    line => line.contains("i d add a frame here on all layers, or take this one out")
  )
  expect screen.any(line => line.contains("P q print the sheet"))
}

test "a send's refusal is shown only after Enter" {
  expect not shows("t9", ["There's no drawing here."])
  expect shows("t9\r", ["There's no drawing here."])
}

test "the list of keys takes no commands, and q only closes it" {
  expect screen_after("?").any(line => line.contains("move the cursor"))
  expect shows("?nqjn", ["1 ×", "2 A1"])
}

const every_key = "hjkl[]gGnxKJ-+fpvcC<>arDLtTiduU?\r\x1b123"

test "any keys on a screen of any size can be undone" (choices: List<u8>, columns: u8, rows: u8) {
  set_time_limit(120s)
  var desk = Desk.new(sample.bouncing_ball(), columns, rows)
  for choice in choices {
    _ = desk.press("{Char(every_key[choice % every_key.size])}")
    app = desk.app
    expect app.frame <= app.sheet.length and app.layer < app.sheet.layers.size
    expect app.tally.value == Tally.new(app.sheet)
  }

  for _ in choices { desk.app.run(:undo) }
  expect desk.app.sheet == sample.bouncing_ball()
}
