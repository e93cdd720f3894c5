import ./strips { lane_of, strip_of }

test "a frame shows its hold's drawing, or nothing in a blank" {
  lane = lane_of(".a--..b")
  expect lane.holds == [
    Hold { start: 2, frames: 3, content: :drawing("a") },
    Hold { start: 7, frames: 1, content: :drawing("b") },
  ]
  expect lane.drawing_at(1) is none and lane.drawing_at(4) == "a" and lane.drawing_at(5) is none
  expect lane.span_at(1) == Span { start: 1, end: 2 }
  expect lane.span_at(3) == Span { start: 2, end: 5 }
  expect lane.span_at(6) == Span { start: 5, end: 7 }
}

fn exposed(strip: Str, frame: Frames) -> Text {
  var lane = lane_of(strip)
  lane.expose(frame, "z")
  strip_of(lane)
}

test "a new drawing takes the rest of the hold or the blank" {
  expect exposed("....", 2) == ".z--"
  expect exposed("...a", 2) == ".z-a"
  expect exposed("a--.b", 2) == "az-.b"
  expect exposed("a--.b", 1) == "z--.b"
}

test "clearing blanks the rest of a hold" {
  var lane = lane_of("a--b-")
  lane.clear(2)
  expect strip_of(lane) == "a..b-"
  lane.clear(4)
  expect strip_of(lane) == "a...."
}

test "a pinned pose can't be replaced or erased, but its hold can be cut short" {
  var lane = lane_of("A---")
  expect lane.expose(1, "z") fails :pinned(_)
  expect lane.clear(1) fails :pinned(_)
  lane.clear(3)
  lane.expose(2, "z")
  expect strip_of(lane) == "Az.."
}

fn shifted(strip: Str, first: Size, last: Size, by: Nudge) -> Text {
  var lane = lane_of(strip)
  lane.shift(first, last, by)
  strip_of(lane)
}

test "a shifted hold keeps its length, and its neighbors stretch and shrink" {
  expect shifted("a-b-c-D", 1, 1, 1) == "a--b-cD"
  expect shifted("a-b-c-D", 1, 1, -1) == "ab-c--D"
  expect shifted("A-bcd-e", 1, 2, 1) == "A--bcde"
}

test "blanks give way before drawings do" {
  expect shifted("a.b-.c", 1, 1, 1) == "a..b-c"
  expect shifted("a.b-.c", 1, 1, -1) == "ab-..c"
  expect shifted("a-.", 0, 0, 1) == ".a-"
}

test "against a pinned pose or the end of the shot, the shifted hold gives way itself" {
  expect shifted("a-b-C", 1, 1, 1) == "a--bC"
  expect shifted("a-b-C", 1, 1, -1) == "ab--C"
  expect shifted("a-b-", 1, 1, 1) == "a--b"
  expect shifted("a-b-", 1, 1, -1) == "ab--"
}

test "a shift that would move a pin, squeeze a drawing or leave the shot is refused" {
  expect shifted(".aB-c.", 0, 2, 1) fails :pinned(Hold { content: :drawing("b"), .. })
  expect shifted("a-bc.", 1, 1, 1) fails :squeezed(Hold { content: :drawing("c"), .. })
  expect shifted("ab-", 1, 1, -1) fails :squeezed(Hold { content: :drawing("a"), .. })
  expect shifted("a-bC", 1, 1, 1) fails :squeezed(Hold { content: :drawing("b"), .. })
  expect shifted("a-.", 0, 0, -1) fails :outside_shot
}

fn resized(strip: Str, index: Size, by: Nudge) -> Text {
  var lane = lane_of(strip)
  lane.resize(index, by)
  strip_of(lane)
}

test "a resized hold trades a frame with what follows it" {
  expect resized("a-b-C", 0, 1) == "a--bC"
  expect resized("a-b-C", 0, -1) == "ab--C"
  expect resized("a.B", 0, 1) == "a-B"
  expect resized("a-B", 0, -1) == "a.B"
}

test "a resize that would move a pin, squeeze a drawing or leave the shot is refused" {
  expect resized("aB-", 0, 1) fails :pinned(Hold { content: :drawing("b"), .. })
  expect resized("ab.", 0, 1) fails :squeezed(Hold { content: :drawing("b"), .. })
  expect resized("ab.", 0, -1) fails :squeezed(Hold { content: :drawing("a"), .. })
  expect resized(".a", 0, 1) fails :outside_shot
}

test "filling stretches a hold up to the next, or to the end of the shot" {
  var lane = lane_of("a..B..")
  lane.fill(0)
  lane.fill(1)
  expect strip_of(lane) == "a--B--"
}

fn after_moves(strip: Str, moves: [Move]) -> Text {
  var lane = lane_of(strip)
  for move in moves { lane.apply(move) }
  strip_of(lane)
}

test "the selected frames repeat up to the next hold" {
  expect after_moves("a-b.....C", [:nest(1, 3)]) == "a-ba-ba-C"
  expect after_moves("ab------", [:nest(1, 3)]) == "ab-ab-ab"
  expect after_moves("a.......", [:nest(1, 3)]) == "a..a..a."
}

test "a pass begins with the whole of its first hold" {
  expect after_moves("..a-b....", [:nest(1, 5)]) == "..a-ba-ba"
  expect after_moves("..a-b....", [:nest(4, 5)]) == "..a-ba-ba"
}

test "a cycle can be nested in another" {
  expect after_moves("ab...........", [:nest(1, 2), :expose(6, "c"), :nest(1, 6)])
    == "ababacababaca"
}

test "a cycle shifts, stretches and shrinks like any hold, but keeps one whole pass" {
  expect after_moves("ab-..c-", [:nest(1, 3), :shift(6, 6, 1)]) == "ab-ab-c"
  expect after_moves("ab-..c-", [:nest(1, 3), :shift(1, 1, 1)]) == ".ab-abc"
  expect after_moves("ab-.c-", [:nest(1, 3), :resize(1, -1)]) == "ab-c--"
  expect after_moves("ab-c-", [:nest(1, 3), :shift(4, 4, -1)]) fails :squeezed(_)
  expect after_moves("abc...", [:nest(1, 3), :clear(3)]) fails :squeezed(_)
  expect after_moves("abc...", [:nest(1, 3), :expose(2, "z")]) fails :squeezed(_)
  expect after_moves("abc...", [:nest(1, 3), :nest(1, 2)]) fails :squeezed(_)
}

test "only the first pose of a cycle can be pinned, and it keeps its pin" {
  expect after_moves("Ab..", [:nest(1, 2)]) == "Abab"
  expect after_moves("Ab..", [:nest(1, 2), :shift(3, 3, 1)]) fails :pinned(_)
  expect after_moves("Ab..", [:nest(1, 2), :unnest(4)]) == "Ab.."
  expect after_moves("aB..", [:nest(1, 2)]) fails :pinned_inside(_)
}

test "only drawings can be nested, and only cycles unnested" {
  expect after_moves("a..b", [:nest(2, 3)]) fails :no_hold
  expect after_moves("a..b", [:unnest(1)]) fails :no_cycle
}

test "cycles nest only so deep" {
  moves = List.filled(max_cycle_depth, Move.nest(1, 2))
  expect after_moves("ab..", moves) == "abab"
  expect after_moves("ab..", moves + [Move.nest(1, 2)]) fails :too_deep
}
