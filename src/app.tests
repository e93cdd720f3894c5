import ./strips { sheet_of, strip_of, strips_of }

fn after(strip: Str, commands: [Command]) -> App {
  var app = App.new(sheet_of([strip]))
  for command in commands { app.run(command) }
  app
}

test "the cursor stays on the hold that it shifts, even as that shrinks against a pin" {
  app = after("a-b--C", [:step(4), :shift(1), :shift(1)])
  expect strip_of(app.lane()) == "a---bC" and app.frame == 5
}

test "marked holds move together" {
  app = after("abc...", [:mark, :step(2), :shift(1), :shift(1)])
  expect strip_of(app.lane()) == "..abc." and app.selection() == (3, 5)
}

test "the cursor stays on a hold that's shortened" {
  app = after("a--b", [:step(2), :resize(-1), :resize(-1)])
  expect strip_of(app.lane()) == "ab--" and app.frame == 1
}

test "a refusal says what's in the way, until the next command" {
  expect after("aB", [:resize(1)]).refusal == "Refused: b is pinned to frame 2."
  expect after("ab.", [:shift(1)]).refusal == "Refused: b at frame 2 would have no frames."
  expect after("..", [:toggle_pin]).refusal == "There's no drawing here."
  expect after("aB", [:resize(1), :step(1)]).refusal is none
}

test "a shot can last an hour, and a longer one is refused with nothing to undo" {
  hour: List<Command> = [:ask(:shot_length), :answer("86400")]
  expect after("a-", hour).sheet.length == 86_400

  longer = hour + [:ask(:shot_length), :answer("86401")]
  expect after("a-", longer).refusal?.contains("86,400") == true
  expect after("a-", longer).sheet == after("a-", hour).sheet
  expect after("a-", longer + [:undo]).sheet == sheet_of(["a-"])
}

test "a new layer goes in front of the cursor's, and the cursor follows a restacked one" {
  app = after("a-", [:add_layer, :restack(1)])
  expect strips_of(app.sheet) == ["a-", ".."] and app.layer == 1
}

test "removing the back layer leaves the cursor on the one before it" {
  app = after("a-", [:add_layer, :step_layer(1), :remove_layer])
  expect strips_of(app.sheet) == [".."] and app.layer == 0
}

test "undo takes back each change, with the cursor, and redo makes it again" {
  changes: List<Command> = [:step(2), :shift(1), :step(-9), :add_layer, :new_drawing]
  undone = after("a-b-.", changes + List.filled(3, Command.undo))
  expect strips_of(undone.sheet) == ["a-b-."] and undone.frame == 3
  expect undone.tally.drawings.size == 2

  redone = after("a-b-.", changes + List.filled(3, Command.undo) + List.filled(3, Command.redo))
  expect redone.sheet == after("a-b-.", changes).sheet and redone.tally.drawings.size == 3
}

test "a refused move isn't undone, and a new change ends what can be redone" {
  expect after("aB", [:resize(1), :undo]).refusal == "There's nothing to undo."
  expect after("a.", [:fill, :undo, :clear, :redo]).refusal == "There's nothing to redo."
}
