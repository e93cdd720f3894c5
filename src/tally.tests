import ./strips { sheet_of }

fn counts(counted: Sheet) -> (Int, Int) {
  tally = Tally.new(counted)
  (tally.drawings.size, tally.picture_count())
}

test "a drawing is counted once, on whichever layers it's reused" {
  expect counts(sheet_of(["abab"])) == (2, 2)
  expect counts(sheet_of(["a...", "..ab"])) == (2, 2)
}

test "a frame that's blank on every layer needs no picture" {
  expect counts(sheet_of(["..", ".."])) == (0, 0)
  expect counts(sheet_of([".a.", "..."])) == (1, 1)
}

test "the same drawings in another order are another picture" {
  expect counts(sheet_of(["ab", "ba"])) == (2, 2)
  expect counts(sheet_of(["a.", "ba", ".b"])) == (2, 1)
}

test "pictures are numbered as they first appear" {
  counted = sheet_of(["a-ba.", "c---."])
  tally = Tally.new(counted)
  expect tally.picture_at(counted, 3) == Picture { number: 2, first_frame: 3 }
  expect tally.picture_at(counted, 4) == Picture { number: 1, first_frame: 1 }
  expect tally.picture_at(counted, 5) is none
}

test "cycles of two and three make six pictures, even over a trillion frames" {
  var counted = Sheet.new(1_000_000_000_000, "two")
  counted.add_layer(1, "three")
  for layer, names in ["ab", "xyz"] {
    for at, name in names.char_list() { counted.apply(layer, :expose(at + 1, "{name}")) }
    counted.apply(layer, :nest(1, names.size))
  }

  expect counts(counted) == (5, 6)
}
