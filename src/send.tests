// Sends poses by typing on the real view.
import ./app { App }
import ./sheet { Sheet }
import ./strips { sheet_of, strips_of }
import ./typing { after, refusal }

fn starts(app: App, layer: Size) -> List<Int> {
  app.sheet.layers[layer].lane.holds.map(hold => Int(hold.start))
}

fn room(frames: Str) -> Text {
  "Refused: there's only room for it to start from frame {frames}."
}

fn hit() -> Sheet {
  var shot = Sheet.new(48, "BG")
  shot.apply(0, :expose(1, "BG"))
  shot.add_layer(0, "Shadow")
  for i, start in [1, 5, 9, 13, 21, 33] { shot.apply(0, :expose(start, "S{i + 1}")) }
  shot.add_layer(0, "Body")
  for i in 0..14 { shot.apply(0, :expose(2 * i + 1, "A{i + 1}")) }
  for frame in [1, 25] { shot.apply(0, :toggle_pin(frame)) }
  shot
}

const body_on_17 = [1, 4, 6, 9, 12, 14, 17, 18, 20, 21, 22, 24, 25, 27]

test "t respaces the cursor's layer between its pins" {
  app = after(hit(), 14, each("t17\r", "t+4\r", "t 17 \r"))
  expect starts(app, 0) == body_on_17 and app.sheet.layers[1..] == hit().layers[1..]
  expect app.frame == 17 and app.tally.picture_count() == 17
  expect starts(after(hit(), 14, "t-4\r"), 0) == [1, 2, 4, 5, 6, 8, 9, 12, 14, 17, 20, 22, 25, 27]
}

test "sending a hold to where it is moves the cursor, and leaves the history alone" {
  app = after(hit(), 14, each("t13\r", "t+0\r", "vjT-0\r"))
  expect app.frame == 13 and app.mark is none and app.refusal is none
  expect app.sheet == hit() and not app.has_been_edited()
  expect starts(after(hit(), 14, "t17\rut13\rU"), 0) == body_on_17
}

test "T keeps the layers in step, and one u takes it back" {
  app = after(hit(), 13, "T17\r")
  expect starts(app, 0) == body_on_17 and starts(app, 1) == [1, 6, 12, 17, 22, 33]
  expect App.new(hit()).tally.picture_count() == 15 and app.tally.picture_count() == 15
  expect after(hit(), 13, "T17\ru").sheet == hit()
}

test "another layer's pin is an anchor for T, and not for t" {
  var shot = hit()
  shot.apply(1, :toggle_pin(9))
  app = after(shot, 13, "T17\r")
  expect starts(app, 0) == [1, 3, 5, 7, 9, 13, 17, 18, 20, 21, 22, 24, 25, 27]
  expect starts(app, 1) == [1, 5, 9, 17, 22, 33]
  expect refusal(shot, 13, "T10\r") == room("11 to 19")
  expect refusal(shot, 9, "T10\r") == "Refused: S3 on Shadow is pinned to frame 9."
  expect starts(after(shot, 9, "t10\r"), 0)[4] == 10
}

test "marked holds keep their timing, and the mark is gone afterwards" {
  app = after(hit(), 13, "vjjjt+2\r")
  expect starts(app, 0) == [1, 3, 6, 8, 10, 13, 15, 17, 19, 21, 22, 24, 25, 27]
  expect app.frame == 15 and app.mark is none
  expect after(hit(), 16, "vkkkt+2\r").sheet == app.sheet
}

test "marked holds may end on a pin, but not have one inside" {
  expect starts(after(hit(), 21, "vjjt-3\r"), 0)
    == [1, 3, 4, 6, 8, 10, 11, 13, 15, 16, 18, 20, 25, 27]
  expect refusal(hit(), 21, "vjjt+2\r") == room("11 to 22")
  expect refusal(hit(), 23, "vjjt-1\r") == "Refused: A13 on Body is pinned to frame 25."
}

test "a frame with no room, or outside the shot, is refused with those that are allowed" {
  huge = "99999999999999999999"
  answer = each(Text("20"), "0", "-20", "4800", "+{Int.max_value()}", huge, "+{huge}", "-{huge}")
  expect refusal(hit(), 13, "t{answer}\r") == room("7 to 19")
}

test "an answer that isn't a frame is refused, and is never taken as commands" {
  answer = each("soon", "1.5", "+", "", " ", "xD")
  expect refusal(hit(), each(13, 25), "t{answer}\r")
    == "Refused: type a frame's number, or +4 or -4 from where the hold starts."
}

test "a hold that starts on an anchor is refused" {
  expect refusal(hit(), 25, "t+1\r") == "Refused: A13 on Body is pinned to frame 25."
  expect refusal(hit(), 1, "lt+1\r") == "Refused: a hold that starts on frame 1 has to stay there."
}

test "Esc or a refusal leaves the cursor and the mark" {
  app = after(hit(), 13, each("vjjt15\x1b", "vjjT99\r"))
  expect app.sheet == hit() and app.question is none and app.mark == 13 and app.frame == 15
}

test "crowded cuts each get a frame" {
  shot = sheet_of(["a-----------bcdef-------"])
  expect starts(after(shot, 17, "t9\r"), 0) == [1, 5, 6, 7, 8, 9]
}

test "a cycle keeps a whole pass, and a blank is respaced but can't be sent" {
  var shot = sheet_of(["a--b----c---....d-------"])
  shot.apply(0, :nest(1, 6))
  expect strips_of(after(shot, 17, "t10\r").sheet) == ["a--b--c..d--------------"]
  expect refusal(shot, 17, "t8\r") == room("9 to 24")
  expect refusal(shot, 14, each("t10\r", "vjt10\r")) == "There's no drawing here."
}

test "T makes room for another layer's cycle" {
  var shot = sheet_of(["a---b---c---d-----------", "e---f--g----h-----------"])
  shot.apply(1, :nest(5, 10))
  app = after(shot, 13, "T8\r")
  expect starts(app, 0) == [1, 2, 6, 8] and starts(app, 1) == [1, 2, 8]
  expect refusal(shot, 13, "T7\r") == room("8 to 24")
}
