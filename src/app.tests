import ./strips { sheet_of, strip_of, strips_of }
import ./typing { new_sheet }

fn after(strip: Str, commands: [Command]) -> App {
  var app = App.new(sheet_of([strip]))
  for command in commands { app.run(command) }
  app
}

test "the cursor stays on the hold that it shifts, even as that shrinks against a pin" {
  app = after("a-b--C", [:step(4), :shift(1), :shift(1)])
  expect strip_of(app.lane()) == "a---bC" and app.frame == 5
}

test "marked holds move together" {
  app = after("abc...", [:mark, :step(2), :shift(1), :shift(1)])
  expect strip_of(app.lane()) == "..abc." and app.selection() == (3, 5)
}

test "the cursor stays on a hold that's shortened" {
  app = after("a--b", [:step(2), :resize(-1), :resize(-1)])
  expect strip_of(app.lane()) == "ab--" and app.frame == 1
}

test "a refusal says what's in the way, until the next command" {
  expect after("aB", [:resize(1)]).refusal == "Refused: b is pinned to frame 2."
  expect after("ab.", [:shift(1)]).refusal == "Refused: b at frame 2 would have no frames."
  expect after("..", [:toggle_pin]).refusal == "There's no drawing here."
  expect after("aB", [:resize(1), :step(1)]).refusal is none
}

test "a shot can last an hour, and a longer one is refused with nothing to undo" {
  hour: List<Command> = [:ask(:shot_length), :answer("86400")]
  expect after("a-", hour).sheet.length == 86_400

  longer = hour + [:ask(:shot_length), :answer("86401")]
  expect after("a-", longer).refusal?.contains("86,400") == true
  expect after("a-", longer).sheet == after("a-", hour).sheet
  expect after("a-", longer + [:undo]).sheet == sheet_of(["a-"])
}

// A1 is on 1 to 2, and A2 on 3 to 48.
fn two_drawings() -> App {
  var app = App.new(new_sheet())
  for command in [Command.new_drawing, :step(2), :new_drawing] { app.run(command) }
  App.new(app.sheet)
}

fn with_length(take app: App, answer: Str) -> App {
  app.run(:ask(:shot_length))
  app.run(:answer(answer))
  app
}

test "a length can be more or fewer frames than now, and can have commas" {
  (answer, length) = each(
    ("+12", 60),
    ("-12", 36),
    ("-45", 3),
    ("1,440", 1_440),
    ("+1,000", 1_048),
    ("86,400", 86_400),
    ("+86,352", 86_400),
  )

  var app = with_length(two_drawings(), answer)
  expect app.sheet.length == length and app.lane().holds[1].end() == length + 1
  app.run(:undo)
  expect app.sheet == two_drawings().sheet
}

fn why_length_stays(answer: Str) -> Text? {
  app = with_length(two_drawings(), answer)
  expect app.sheet == two_drawings().sheet and not app.has_been_edited()
  app.refusal
}

test why_length_stays {
  "+0"  => none
  "-46" => "Refused: A2 at frame 3 would have no frames."
}

test "a length that's out of range, or isn't a number, is refused with the limit" {
  answer = each("-48", "-49", "+86,353", "+99999999999999999999", "1,44", "+ 4", "+")
  expect why_length_stays(answer)
    == "The length has to be a whole number of frames, from 1 to 86,400 (an hour)."
}

test "however a length is written, it's allowed or refused as the plain number is" (number: u32) {
  was = with_length(two_drawings(), each("48", "1440"))
  length = each(Int(number) % 60, Int(number) % 90_000, Int(number))
  sign = if length < was.sheet.length { "-" } else { "+" }
  frames = (length - was.sheet.length).abs()
  answer = each(length.with_commas(), "{sign}{frames}", "{sign}{frames.with_commas()}")

  (now, plain) = (with_length(was, answer), with_length(was, "{length}"))
  expect now.refusal == plain.refusal and now.sheet == plain.sheet
}

test "a length that's allowed ends the mark, even if it's the same, and any other answer keeps it" {
  (answer, length, keeps_mark) =
    each(("", 48, true), ("1,44", 48, true), ("+0", 48, false), ("060", 60, false))
  app = typing.after(new_sheet(), 1, "nvjL{answer}\rc")
  expect app.sheet.length == length and (app.lane().holds[0].content is :cycle(_)) == keeps_mark
  if not keeps_mark { expect app.refusal?.starts_with("Press v") == true }
}

test "a new layer goes in front of the cursor's, and the cursor follows a restacked one" {
  app = after("a-", [:add_layer, :restack(1)])
  expect strips_of(app.sheet) == ["a-", ".."] and app.layer == 1
}

test "removing the back layer leaves the cursor on the one before it" {
  app = after("a-", [:add_layer, :step_layer(1), :remove_layer])
  expect strips_of(app.sheet) == [".."] and app.layer == 0
}

test "undo takes back each change, with the cursor, and redo makes it again" {
  changes: List<Command> = [:step(2), :shift(1), :step(-9), :add_layer, :new_drawing]
  undone = after("a-b-.", changes + List.filled(3, Command.undo))
  expect strips_of(undone.sheet) == ["a-b-."] and undone.frame == 3
  expect undone.tally.drawings.size == 2

  redone = after("a-b-.", changes + List.filled(3, Command.undo) + List.filled(3, Command.redo))
  expect redone.sheet == after("a-b-.", changes).sheet and redone.tally.drawings.size == 3
}

test "a refused move isn't undone, and a new change ends what can be redone" {
  expect after("aB", [:resize(1), :undo]).refusal == "There's nothing to undo."
  expect after("a.", [:fill, :undo, :clear, :redo]).refusal == "There's nothing to redo."
}
