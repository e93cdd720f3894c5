import extra/term_ui as ui
import ./app { App }
import ./view

fn after_typing(typed: Str) -> Sheet {
  var app = App.new(Sheet.new(48, "Layer 1")), session = ui.Session.new((80, 24))
  session.send_keys(typed)
  _ = session.render((edit provider) => with ui.View = edit provider { view.show(edit app, "") })
  app.sheet
}

fn name_after(name: Str) -> Text { after_typing("\r{name}\rjjn").picture_at(3)[0] }

test name_after {
  "B3"                    => "B4"
  "A099"                  => "A100"
  "A009"                  => "A010"
  "Z9"                    => "Z10"
  "Squash"                => "Squash1"
  "SC12_a"                => "SC12_a1"
  "0"                     => "1"
  "99"                    => "100"
  "X9223372036854775807"  => "X9223372036854775808"
  "X99999999999999999999" => "X100000000000000000000"
}

test "new drawings keep their zeros" {
  shot = after_typing("\rwalk_01\rjjnjjn")
  expect shot.picture_at(3) == ["walk_02"] and shot.picture_at(5) == ["walk_03"]
}

test "a new drawing goes past the names on any layer, in any case, and fills a gap" {
  shot = after_typing("\ra4\ra\rA1\rjj\rA3\rjjnkkkn")
  expect shot.picture_at(5) == ["A5", "a4"] and shot.picture_at(2) == ["A2", "a4"]
}

test "a new drawing goes past the drawings of a cycle" {
  expect after_typing("njjnjjnjvgc{"j".repeat(12)}n").picture_at(13) == ["A4"]
}

// Three spellings of one series, with numbers on both sides of 10 and of 100.
table Series | text: Str {
  lower      | "é2_"
  upper      | "É2_"
  decomposed | "e\u{301}2_"
}

type Number = Int where 0 <= it <= 120
type Digits = Int where 1 <= it <= 4
type Offset = Int where -3 <= it <= 6

test "a new drawing has the next number that's free, with as many digits" (
  series: Series,
  number: Number,
  width: Digits,
  others: List<(Series, Offset)>,
) {
  name: Name = "{series.text}{number.zero_pad(width)}"
  var drawn_on = Lane.new(2), used = Set.of([Text(name)])
  drawn_on.expose(1, name)
  for (spelling, offset) in others {
    used.add("{spelling.text}{max(number + offset, 0).zero_pad(width)}")
  }

  var expected = number + 1
  while others.any(((_, offset)) => number + offset == expected) { expected += 1 }
  expect new_drawing(drawn_on, 2, used) == "{series.text}{expected.zero_pad(width)}"
}
