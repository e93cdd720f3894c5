import ./typing { new_sheet, sheet_after }

test "a new drawing continues the series of the hold before it" {
  var drawn_on = Lane.new(9)
  used = Set.of([Text("A1"), "é1", "É2", "7"])
  expect new_drawing(drawn_on, 1, used) == "B1"
  drawn_on.expose(3, "é1")
  drawn_on.expose(6, "7")
  expect new_drawing(drawn_on, 1, used) == "é3" and new_drawing(drawn_on, 5, used) == "é3"
  expect new_drawing(drawn_on, 6, used) == "8"
}

test "once every letter has a series, a blank lane shares the first" {
  used = Set.of("ABCDEFGHIJKLMNOPQRSTUVWXYZ".char_list().map(letter => "{letter}1"))
  expect new_drawing(Lane.new(9), 1, used) == "A2"
}

fn name_after(name: Str) -> Text { sheet_after(new_sheet(), "\r{name}\rjjn").picture_at(3)[0] }

test name_after {
  "B3"                    => "B4"
  "A099"                  => "A100"
  "A009"                  => "A010"
  "Z9"                    => "Z10"
  "Squash"                => "Squash1"
  "SC12_a"                => "SC12_a1"
  "0"                     => "1"
  "99"                    => "100"
  "X9223372036854775807"  => "X9223372036854775808"
  "X99999999999999999999" => "X100000000000000000000"
}

test "new drawings keep their zeros" {
  shot = sheet_after(new_sheet(), "\rwalk_01\rjjnjjn")
  expect shot.picture_at(3) == ["walk_02"] and shot.picture_at(5) == ["walk_03"]
}

test "a new drawing goes past the names on any layer, in any case, and fills a gap" {
  shot = sheet_after(new_sheet(), "\ra4\ra\rA1\rjj\rA3\rjjnkkkn")
  expect shot.picture_at(5) == ["A5", "a4"] and shot.picture_at(2) == ["A2", "a4"]
}

test "a new drawing goes past the drawings of a cycle" {
  expect sheet_after(new_sheet(), "njjnjjnjvgc{"j".repeat(12)}n").picture_at(13) == ["A4"]
}

test "a new layer has the first number that's free, in any case" {
  shot = sheet_after(new_sheet(), "rlayer 2\raa")
  expect shot.layers.map(layer => layer.name) == ["Layer 3", "Layer 1", "layer 2"]
}

// Three spellings of one series, with numbers on both sides of 10 and of 100.
table Series | text: Str {
  lower      | "é2_"
  upper      | "É2_"
  decomposed | "e\u{301}2_"
}

type Number = Int where 0 <= it <= 120
type Digits = Int where 1 <= it <= 4
type Offset = Int where -3 <= it <= 6

test "a new drawing has the next number that's free, with as many digits" (
  series: Series,
  number: Number,
  width: Digits,
  others: List<(Series, Offset)>,
) {
  name: Name = "{series.text}{number.zero_pad(width)}"
  var drawn_on = Lane.new(2), used = Set.of([Text(name)])
  drawn_on.expose(1, name)
  for (spelling, offset) in others {
    used.add("{spelling.text}{max(number + offset, 0).zero_pad(width)}")
  }

  var expected = number + 1
  while others.any(((_, offset)) => number + offset == expected) { expected += 1 }
  expect new_drawing(drawn_on, 2, used) == "{series.text}{expected.zero_pad(width)}"
}
