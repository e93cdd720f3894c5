import ./lane { Move }
import ./strips { sheet_of }

fn counts(counted: Sheet) -> (Int, Int) {
  tally = Tally.new(counted)
  (tally.drawings.size, tally.picture_count())
}

test "a drawing is counted once, on whichever layers it's reused" {
  expect counts(sheet_of(["abab"])) == (2, 2)
  expect counts(sheet_of(["a...", "..ab"])) == (2, 2)
}

test "a frame that's blank on every layer needs no picture" {
  expect counts(sheet_of(["..", ".."])) == (0, 0)
  expect counts(sheet_of([".a.", "..."])) == (1, 1)
}

test "the same drawings in another order are another picture" {
  expect counts(sheet_of(["ab", "ba"])) == (2, 2)
  expect counts(sheet_of(["a.", "ba", ".b"])) == (2, 1)
}

test "pictures are numbered as they first appear" {
  counted = sheet_of(["a-ba.", "c---."])
  tally = Tally.new(counted)
  expect tally.picture_at(counted, 3) == Picture { number: 2, first_frame: 3 }
  expect tally.picture_at(counted, 4) == Picture { number: 1, first_frame: 1 }
  expect tally.picture_at(counted, 5) is none
}

// Two layers, each with a cycle that has a drawing for each letter.
fn cycles_on_ones(length: lane.Frames, front: Str, back: Str) -> Sheet {
  var shot = Sheet.new(length, "front")
  shot.add_layer(1, "back")
  for layer, names in [front, back] {
    for at, name in names.char_list() { shot.apply(layer, :expose(at + 1, "{name}")) }
    shot.apply(layer, :nest(1, names.size))
  }

  shot
}

test "cycles of two and three make six pictures, even over a trillion frames" {
  expect counts(cycles_on_ones(1_000_000_000_000, "ab", "xyz")) == (5, 6)
}

test "a short cycle is counted quickly beside a very long one, and inside it" {
  var counted = cycles_on_ones(Size.largest(), "ab", "xy")
  counted.apply(1, :expose(1_000_000_000_001, "z"))
  counted.apply(1, :nest(1, 2_000_000_000_001))

  // The long pass has an odd length, so its second round is out of step with the front layer.
  expect counts(counted) == (5, 6)
}

test "three layers of cycles have the pictures that their frames do" (
  moves: List<(u8, u8, u8, u8)>,
) {
  var counted = sheet_of(["abcabdaebcaf", "ghigjh.kgi.l", "mn.mo-pmnq-r"])
  counted.set_length(200)
  for (layer, from, frames, kind) in moves {
    start = 1 + Int(from) % 16
    move: Move = if kind % 3 == 0 { :clear(start) } else { :nest(start, start + frames % 24) }
    counted.apply(layer % 3, move) catch _ {}  // A refused move just leaves the sheet as it was.
  }

  tally = Tally.new(counted)
  var pictures = List<List<Text>>()
  for frame in 1..=200 {
    picture = counted.picture_at(frame)
    if not picture.is_empty() and not pictures.has(picture) {
      pictures.push(picture)
      expect tally.picture_at(counted, frame)
        == Picture { number: pictures.size, first_frame: frame }
    }
  }

  expect tally.picture_count() == pictures.size
}
