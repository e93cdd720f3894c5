// Chooses names for drawings and layers.
import unicode
import ./lane { Lane, Name }
import ./sheet { Sheet }

// Returns a name for a new drawing. It counts on from the hold before it, or else the lane's first,
// so B3 is followed by B4. A blank lane starts a series of its own.
pub fn new_drawing(drawn_on: Lane, frame: Int, used: Set<Text>) -> Name {
  // Otherwise two drawings would be counted as one.
  claim not used.has(result)
  claim every name in used { unicode.name_key(name) != unicode.name_key(result) }

  taken = Set.of(used.map(name => unicode.name_key(name)))
  nearest = drawn_on.holds.last_where(hold => hold.start <= frame) else drawn_on.holds.first()
  previous: Text = if nearest is some(hold) { hold.content.pose() } else { new_series(taken) }
  next_unused(previous, taken)
}

// Once every letter has a series, the first is shared.
fn new_series(taken: Set<Text>) -> Text {
  for letter in "ABCDEFGHIJKLMNOPQRSTUVWXYZ".chars {
    if not taken.has(unicode.name_key("{letter}1")) { return "{letter}" }
  }

  "A"
}

pub fn new_layer(shot: Sheet) -> Name {
  next_unused("Layer ", Set.of(shot.layers.map(layer => unicode.name_key(layer.name))))
}

fn next_unused(previous: Str, taken: Set<Text>) -> Name {
  var name = plus_one(previous)
  while taken.has(unicode.name_key(name)) { name = plus_one(name) }
  name
}

// Adds one to the number at the end of a name, or to 0 if it has none. It carries as on paper, so
// the number keeps its zeros and can have any length.
fn plus_one(name: Str) -> Name {
  (head, nines) = unicode.split_suffix_where(name, char => char == '9')
  zeros = "0".repeat(nines.size)
  digit = head.bytes.last()?.to_digit(10) else return "{head}1{zeros}"
  "{head[..head.size - 1]}{digit + 1}{zeros}"
}

// Someone who types b3 means to reuse B3, so this returns the spelling that the sheet already has.
pub fn as_spelled(typed: Name, used: Set<Text>) -> Name {
  if used.has(typed) { return typed }
  key = unicode.name_key(typed)
  for name in used {
    if unicode.name_key(name) == key { return name }
  }

  typed
}
