import ./lane { Refusal }
import ./strips { sheet_of, strips_of }

test "a move changes one lane" {
  var sheet = sheet_of(["a-b-", "a-b-"])
  sheet.apply(1, :shift(3, 3, 1))
  expect strips_of(sheet) == ["a-b-", "a--b"]
}

test "restacking changes which drawing is in front, and stops at either end" {
  var sheet = sheet_of(["a-", ".B", "c-"])
  expect sheet.picture_at(1) == ["a", "c"] and sheet.picture_at(2) == ["a", "b", "c"]
  sheet.restack(1, -1)
  expect strips_of(sheet) == [".B", "a-", "c-"] and sheet.picture_at(2) == ["b", "a", "c"]
  expect sheet.restack(0, -1) fails LayerRefusal.already_in_front
  expect sheet.restack(2, 1) fails LayerRefusal.already_at_back
}

test "a layer can be removed, unless it has a pin or is the only one" {
  var sheet = sheet_of(["a-", ".B"])
  expect sheet.remove_layer(1) fails Refusal.pinned(_)
  sheet.remove_layer(0)
  sheet.apply(0, :toggle_pin(2))
  expect sheet.remove_layer(0) fails LayerRefusal.only_layer
  expect strips_of(sheet) == [".b"]
}

fn with_length(strips: [Str], length: Frames) -> List<Text> {
  var sheet = sheet_of(strips)
  sheet.set_length(length)
  strips_of(sheet)
}

test "whatever lasted to the end of the shot stretches or shrinks with it" {
  expect with_length(["aB--", "c--.", "...."], 6) == ["aB----", "c--...", "......"]
  expect with_length(["aB--", "c--.", "d..."], 2) == ["aB", "c-", "d."]
}

test "a shot can't end before a drawing has been seen" {
  expect with_length(["a---", "..b."], 2) fails Refusal.squeezed(_)
}
