import ./strips { lane_of, strip_of }

test "a frame shows its hold's drawing, or nothing in a blank" {
  lane = lane_of(".a--..b")
  expect lane.holds
    == [Hold { start: 2, frames: 3, drawing: "a" }, Hold { start: 7, frames: 1, drawing: "b" }]
  expect lane.drawing_at(1) is none and lane.drawing_at(4) == "a" and lane.drawing_at(5) is none
  expect lane.span_at(1) == Span { start: 1, end: 2 }
  expect lane.span_at(3) == Span { start: 2, end: 5 }
  expect lane.span_at(6) == Span { start: 5, end: 7 }
}

fn exposed(strip: Str, frame: Frames) -> Text {
  var lane = lane_of(strip)
  lane.expose(frame, "z")
  strip_of(lane)
}

test "a new drawing takes the rest of the hold or the blank" {
  expect exposed("....", 2) == ".z--"
  expect exposed("...a", 2) == ".z-a"
  expect exposed("a--.b", 2) == "az-.b"
  expect exposed("a--.b", 1) == "z--.b"
}

test "clearing blanks the rest of a hold" {
  var lane = lane_of("a--b-")
  lane.clear(2)
  expect strip_of(lane) == "a..b-"
  lane.clear(4)
  expect strip_of(lane) == "a...."
}

test "a pinned pose can't be replaced or erased, but its hold can be cut short" {
  var lane = lane_of("A---")
  expect lane.expose(1, "z") fails :pinned(_)
  expect lane.clear(1) fails :pinned(_)
  lane.clear(3)
  lane.expose(2, "z")
  expect strip_of(lane) == "Az.."
}

fn shifted(strip: Str, first: Size, last: Size, by: Nudge) -> Text {
  var lane = lane_of(strip)
  lane.shift(first, last, by)
  strip_of(lane)
}

test "a shifted hold keeps its length, and its neighbors stretch and shrink" {
  expect shifted("a-b-c-D", 1, 1, 1) == "a--b-cD"
  expect shifted("a-b-c-D", 1, 1, -1) == "ab-c--D"
  expect shifted("A-bcd-e", 1, 2, 1) == "A--bcde"
}

test "blanks give way before drawings do" {
  expect shifted("a.b-.c", 1, 1, 1) == "a..b-c"
  expect shifted("a.b-.c", 1, 1, -1) == "ab-..c"
  expect shifted("a-.", 0, 0, 1) == ".a-"
}

test "against a pinned pose or the end of the shot, the shifted hold gives way itself" {
  expect shifted("a-b-C", 1, 1, 1) == "a--bC"
  expect shifted("a-b-C", 1, 1, -1) == "ab--C"
  expect shifted("a-b-", 1, 1, 1) == "a--b"
  expect shifted("a-b-", 1, 1, -1) == "ab--"
}

test "a shift that would move a pin, squeeze a drawing or leave the shot is refused" {
  expect shifted(".aB-c.", 0, 2, 1) fails :pinned(Hold { drawing: "b", .. })
  expect shifted("a-bc.", 1, 1, 1) fails :squeezed(Hold { drawing: "c", .. })
  expect shifted("ab-", 1, 1, -1) fails :squeezed(Hold { drawing: "a", .. })
  expect shifted("a-bC", 1, 1, 1) fails :squeezed(Hold { drawing: "b", .. })
  expect shifted("a-.", 0, 0, -1) fails :outside_shot
}

fn resized(strip: Str, index: Size, by: Nudge) -> Text {
  var lane = lane_of(strip)
  lane.resize(index, by)
  strip_of(lane)
}

test "a resized hold trades a frame with what follows it" {
  expect resized("a-b-C", 0, 1) == "a--bC"
  expect resized("a-b-C", 0, -1) == "ab--C"
  expect resized("a.B", 0, 1) == "a-B"
  expect resized("a-B", 0, -1) == "a.B"
}

test "a resize that would move a pin, squeeze a drawing or leave the shot is refused" {
  expect resized("aB-", 0, 1) fails :pinned(Hold { drawing: "b", .. })
  expect resized("ab.", 0, 1) fails :squeezed(Hold { drawing: "b", .. })
  expect resized("ab.", 0, -1) fails :squeezed(Hold { drawing: "a", .. })
  expect resized(".a", 0, 1) fails :outside_shot
}

test "filling stretches a hold up to the next, or to the end of the shot" {
  var lane = lane_of("a..B..")
  lane.fill(0)
  lane.fill(1)
  expect strip_of(lane) == "a--B--"
}
