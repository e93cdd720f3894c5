// A Session runs the view with no terminal.
import ./lane { Lane }

// Returns the lines on a screen of 80 by 6 after these keys are typed on a blank shot.
fn screen_after(typed: Str) -> List<Text> {
  var app = App.new(Lane.new(48)), session = ui.Session.new((80, 6))
  session.send_keys(typed)
  frame = session.render((edit provider) => with ui.View = edit provider { show(edit app) })
  frame.text().lines().map(line => line.words().list().join(" "))
}

test "drawings and blanks are written down the lane" {
  expect screen_after("njjnjxg")[..5] == ["1 A1", "2 │", "3 A2", "4 ×", "5 ·"]
}

test "a hold that starts above the screen is named on the top row" {
  expect screen_after("nGj")[..2] == ["44 (A1)", "45 │"]
}

test "brackets jump between holds" {
  expect screen_after("njjng]x")[2] == "3 ×"
  expect screen_after("njjn[x")[0] == "1 ×"
}

test "a pinned pose has a diamond, and refuses to move" {
  screen = screen_after("njjnpJ")
  expect screen[2] == "3 ◆ A2" and screen[5] == "Refused: A2 is pinned to frame 3."
}

test "Shift and an arrow move a hold" {
  expect screen_after("njn\x1b[1;2B")[..3] == ["1 A1", "2 │", "3 A2"]
}
