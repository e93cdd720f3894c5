// Sends the cuts from `first` to `last`. The outermost cuts are the anchors.
fn sent(cuts: [Size], first: Size, last: Size, frame: Int, cycles: [Need] = []) -> List<Int> {
  end = cuts[cuts.size - 1]
  apart = List.filled_by(cuts.size - 1, i => Need { from: cuts[i], to: cuts[i + 1], frames: 1 })
  places = respace(apart + cycles, Reach { before: cuts[0], first, last, after: end }, frame, end)
  cuts.map(cut => places[cut])
}

test "each side is respaced in proportion, and a half goes to the later frame" {
  expect sent([1, 3, 5, 9, 13], 5, 5, 9) == [1, 5, 9, 11, 13]
  expect sent([1, 3, 5, 9, 13], 5, 5, 6) == [1, 4, 6, 10, 13]
  expect sent([1, 3, 5, 9, 13], 5, 5, 4) == [1, 3, 4, 9, 13]
}

test "carried cuts keep their distance, and the second side begins at the last" {
  expect sent([1, 3, 4, 7, 11, 15], 3, 7, 7) == [1, 7, 8, 11, 13, 15]
}

test "cuts that land together move later, and then earlier" {
  expect sent([1, 2, 3, 17, 25], 17, 17, 6) == [1, 2, 3, 6, 25]
  expect sent([1, 13, 14, 15, 16, 17, 25], 17, 17, 9) == [1, 5, 6, 7, 8, 9, 25]
}

test "a cycle keeps a whole pass, even across the sent cut" {
  expect sent([1, 5, 9, 13, 25], 13, 13, 8, [Need { from: 5, to: 13, frames: 6 }])
    == [1, 2, 6, 8, 25]
  expect sent([1, 5, 7, 11, 13], 7, 7, 11, [Need { from: 5, to: 11, frames: 6 }])
    == [1, 6, 11, 12, 13]
}

test "a frame with no room is refused, with those that have it" {
  frame = each(Int.min_value(), 0, 2, 12, Int.max_value())
  expect sent([1, 3, 5, 9, 13], 5, 5, frame) fails NoRoom { earliest: 3, latest: 11 }
  expect sent([1, 3, 5, 9, 13], 5, 5, frame, [Need { from: 5, to: 13, frames: 7 }]) fails NoRoom {
    earliest: 3,
    latest: 6,
  }
}
