// Chooses names for drawings and layers.
import unicode
import ./lane { Lane, Name }
import ./sheet { Sheet }

const digits = ascii_set("0123456789")

// Returns a name for a new drawing. It takes the lowest free number in the lane's series, so B1 and
// B2 are followed by B3, and a blank lane starts a series of its own.
pub fn new_drawing(drawn_on: Lane, frame: Int, used: Set<Text>) -> Name {
  // Otherwise two drawings would be counted as one.
  claim not used.has(result)

  taken = Set.of(used.map(name => unicode.name_key(name)))
  nearest = drawn_on.holds.last_where(hold => hold.start <= frame) else drawn_on.holds.first()
  series = if nearest is some(hold) { series_of(hold.content.pose()) } else { new_series(taken) }
  first_unused(series, taken)
}

fn series_of(name: Str) -> Text {
  last = name.bytes.find_last_where(byte => not digits.has(byte)) else return ""
  name[..last + 1]
}

// Once every letter has a series, the first is shared.
fn new_series(taken: Set<Text>) -> Text {
  for letter in "ABCDEFGHIJKLMNOPQRSTUVWXYZ".chars {
    if not taken.has(unicode.name_key("{letter}1")) { return "{letter}" }
  }

  "A"
}

pub fn new_layer(shot: Sheet) -> Name {
  first_unused("Layer ", Set.of(shot.layers.map(layer => unicode.name_key(layer.name))))
}

fn first_unused(series: Str, taken: Set<Text>) -> Name {
  var number = 1
  while taken.has(unicode.name_key("{series}{number}")) { number += 1 }
  "{series}{number}"
}

// Someone who types b3 means to reuse B3, so this returns the spelling that the sheet already has.
pub fn as_spelled(typed: Name, used: Set<Text>) -> Name {
  if used.has(typed) { return typed }
  key = unicode.name_key(typed)
  for name in used {
    if unicode.name_key(name) == key { return name }
  }

  typed
}

test "a new drawing continues the series of the hold before it" {
  var drawn_on = Lane.new(9)
  used = Set.of([Text("A1"), "é1", "É2", "7"])
  expect new_drawing(drawn_on, 1, used) == "B1"
  drawn_on.expose(3, "é1")
  drawn_on.expose(6, "7")
  expect new_drawing(drawn_on, 1, used) == "é3" and new_drawing(drawn_on, 5, used) == "é3"
  expect new_drawing(drawn_on, 6, used) == "1"
}

test "once every letter has a series, a blank lane shares the first" {
  used = Set.of("ABCDEFGHIJKLMNOPQRSTUVWXYZ".char_list().map(letter => "{letter}1"))
  expect new_drawing(Lane.new(9), 1, used) == "A2"
}
