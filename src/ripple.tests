// Adds frames and takes them out by typing on the real view.
import ./app { App }
import ./sample
import ./sheet { Sheet }
import ./strips { sheet_of, strips_of }
import ./typing { after, refusal }

// Each layer's holds, with their first and last frames.
fn timing(app: App) -> List<Text> {
  app.sheet.layers.map(layer => {
    layer.lane.holds.map(hold => "{hold.content.pose()} {hold.start}-{hold.end() - 1}").join(", ")
  })
}

fn pause() -> Sheet {
  var shot = Sheet.new(24, "BG")
  shot.apply(0, :expose(1, "Sky"))
  shot.add_layer(0, "Shadow")
  for i, start in [1, 8] { shot.apply(0, :expose(start, "S{i + 1}")) }
  for frame in [7, 13] { shot.apply(0, :clear(frame)) }
  shot.add_layer(0, "Body")
  for i, start in [1, 5, 9, 13] { shot.apply(0, :expose(start, "A{i + 1}")) }
  shot
}

const longer_a2 = "A1 1-4, A2 5-9, A3 10-13, A4 14-25"
const shorter_a2 = "A1 1-4, A2 5-7, A3 8-11, A4 12-23"

test "i adds a frame on every layer, from any layer, and d gives back the first sheet" {
  (frame, layer) = (each(5, 6), each(0, 1, 2))
  app = after(pause(), frame, "{"l".repeat(layer)}i")
  expect timing(app) == [longer_a2, "S1 1-7, S2 9-13", "Sky 1-25"] and app.sheet.length == 25
  expect app.frame == frame and app.layer == layer and app.question is none
  expect App.new(pause()).tally.picture_count() == 6 and app.tally.picture_count() == 6
  expect after(pause(), frame, "{"l".repeat(layer)}id").sheet == pause()
}

test "i lengthens a hold from its last frame, or a blank" {
  expect timing(after(pause(), 4, "i"))
    == ["A1 1-5, A2 6-9, A3 10-13, A4 14-25", "S1 1-7, S2 9-13", "Sky 1-25"]
  expect timing(after(pause(), 7, "i")) == [longer_a2, "S1 1-6, S2 9-13", "Sky 1-25"]
}

test "d takes a frame out on every layer" {
  app = after(pause(), each(9, 10), "d")
  expect timing(app) == ["A1 1-4, A2 5-8, A3 9-11, A4 12-23", "S1 1-6, S2 8-11", "Sky 1-23"]
  expect app.sheet.length == 23
}

test "d takes out a blank of one frame" {
  app = after(pause(), 7, "d")
  expect timing(app) == [shorter_a2, "S1 1-6, S2 7-11", "Sky 1-23"]
  expect app.tally.picture_count() == 5
}

test "on the last frame, the cursor stays after i and goes to the new last after d" {
  longer = after(pause(), 24, "i")
  expect timing(longer) == ["A1 1-4, A2 5-8, A3 9-12, A4 13-25", "S1 1-6, S2 8-12", "Sky 1-25"]
  expect longer.sheet.length == 25 and longer.frame == 24

  shorter = after(pause(), 24, "d")
  expect timing(shorter) == ["A1 1-4, A2 5-8, A3 9-12, A4 13-23", "S1 1-6, S2 8-12", "Sky 1-23"]
  expect shorter.sheet.length == 23 and shorter.frame == 23
  expect after(pause(), 24, "du").frame == 24
}

test "with a mark, each acts on the cursor's frame alone, and the mark is gone" {
  app = after(pause(), 3, "vjjjd")
  expect timing(app) == [shorter_a2, "S1 1-5, S2 7-11", "Sky 1-23"] and app.sheet.length == 23
  expect app.mark is none and app.frame == 6

  longer = after(pause(), 3, "vjjji")
  expect longer.sheet == after(pause(), 6, "i").sheet and longer.mark is none
}

test "one u takes back one press" {
  thrice = after(pause(), 2, "iii")
  expect thrice.sheet.length == 27 and timing(thrice)[0].starts_with("A1 1-7,")

  undone = after(pause(), 2, "iiiu")
  expect undone.sheet.length == 26 and timing(undone)[0].starts_with("A1 1-6,")
  expect undone.sheet == after(pause(), 2, "ii").sheet
  expect after(pause(), 2, "ddu").sheet == after(pause(), 2, "d").sheet
}

test "a cycle keeps its own timing, and gains or loses the frame at its end" {
  var shot = Sheet.new(16, "Flag")
  for i, start in [1, 3, 11] { shot.apply(0, :expose(start, "F{i + 1}")) }
  shot.apply(0, :nest(1, 4))

  longer = after(shot, 2, "i")
  expect timing(longer) == ["F1 1-11, F3 12-17"]
  expect strips_of(longer.sheet) == ["F1-F2-F1-F2-F1-F2F3-----"]

  shorter = after(shot, 2, "d")
  expect timing(shorter) == ["F1 1-9, F3 10-15"]
  expect strips_of(shorter.sheet) == ["F1-F2-F1-F2-F1F3-----"]
}

test "a shot's only frame can't be taken out, but can be added to" {
  expect refusal(sheet_of(["."]), 1, "d") == "Refused: a shot needs a frame."
  expect refusal(sheet_of(["."]), 1, "du") == "There's nothing to undo."
  expect after(sheet_of(["."]), 1, "i").sheet == sheet_of([".."])
}

test "i can't make a shot longer than an hour" {
  expect refusal(Sheet.new(86_400, "L1"), each(1, 86_400), "i")
    == "Refused: a shot can't be longer than 86,400 frames (an hour)."
}

test "a later pin on any layer refuses both, and is named with its layer" {
  key = each("i", "d")
  expect refusal(sample.bouncing_ball(), 16, key)
    == "Refused: Squash on Ball is pinned to frame 17."
  expect after(sample.bouncing_ball(), 33, key).refusal is none
  expect refusal(sheet_of(["a---", "b-CD", ".E--"]), 1, key)
    == "Refused: c on L2 is pinned to frame 3."
}

test "d is refused if it would squeeze a drawing on any layer, and says which" {
  var shot = sheet_of(["a-----", "b-cde-"])
  expect refusal(shot, 3, "d") == "Refused: c at frame 3 on L2 would have no frames."
  shot.apply(1, :nest(3, 6))
  expect refusal(shot, 5, "d")
    == "Refused: the cycle at frame 3 on L2 needs 4 frames for a whole pass."
}

test "a refusal keeps the cursor and the mark" {
  app = after(sheet_of(["a---B"]), 1, each("vjji", "vjjd"))
  expect app.refusal is not none and app.mark == 1 and app.frame == 3
}
