import ./strips { lane_of, strip_of }

test "a frame shows its hold's drawing, or nothing in a blank" {
  lane = lane_of(".a--..b")
  expect lane.holds
    == [Hold { start: 2, frames: 3, drawing: "a" }, Hold { start: 7, frames: 1, drawing: "b" }]
  expect lane.drawing_at(1) is none and lane.drawing_at(4) == "a" and lane.drawing_at(5) is none
  expect lane.span_at(1) == Span { start: 1, end: 2 }
  expect lane.span_at(3) == Span { start: 2, end: 5 }
  expect lane.span_at(6) == Span { start: 5, end: 7 }
}

fn exposed(strip: Str, frame: Frames) -> Text {
  var lane = lane_of(strip)
  lane.expose(frame, "z")
  strip_of(lane)
}

test "a new drawing takes the rest of the hold or the blank" {
  expect exposed("....", 2) == ".z--"
  expect exposed("...a", 2) == ".z-a"
  expect exposed("a--.b", 2) == "az-.b"
  expect exposed("a--.b", 1) == "z--.b"
}

test "clearing blanks the rest of a hold" {
  var lane = lane_of("a--b-")
  lane.clear(2)
  expect strip_of(lane) == "a..b-"
  lane.clear(4)
  expect strip_of(lane) == "a...."
}
