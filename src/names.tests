import extra/term_ui as ui
import ./app { App }
import ./view

fn after_typing(typed: Str) -> Sheet {
  var app = App.new(Sheet.new(48, "Layer 1")), session = ui.Session.new((80, 24))
  session.send_keys(typed)
  _ = session.render((edit provider) => with ui.View = edit provider { view.show(edit app, "") })
  app.sheet
}

fn name_after(name: Str) -> Text { after_typing("\r{name}\rjjn").picture_at(3)[0] }

test name_after {
  "B3"                    => "B4"
  "A099"                  => "A100"
  "A009"                  => "A010"
  "Z9"                    => "Z10"
  "Squash"                => "Squash1"
  "SC12_a"                => "SC12_a1"
  "0"                     => "1"
  "99"                    => "100"
  "X9223372036854775807"  => "X9223372036854775808"
  "X99999999999999999999" => "X100000000000000000000"
}

test "new drawings keep their zeros" {
  shot = after_typing("\rwalk_01\rjjnjjn")
  expect shot.picture_at(3) == ["walk_02"] and shot.picture_at(5) == ["walk_03"]
}

test "a new drawing goes past the names on any layer, in any case, and fills a gap" {
  shot = after_typing("\ra4\ra\rA1\rjj\rA3\rjjnkkkn")
  expect shot.picture_at(5) == ["A5", "a4"] and shot.picture_at(2) == ["A2", "a4"]
}

test "a new drawing goes past the drawings of a cycle" {
  expect after_typing("njjnjjnjvgc{"j".repeat(12)}n").picture_at(13) == ["A4"]
}
