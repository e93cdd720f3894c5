import ./lane { Refusal }
import ./strips { sheet_of, strips_of }

test "a move changes one lane" {
  var sheet = sheet_of(["a-b-", "a-b-"])
  sheet.apply(1, :shift(3, 3, 1))
  expect strips_of(sheet) == ["a-b-", "a--b"]
}

test "restacking changes which drawing is in front, and stops at either end" {
  var sheet = sheet_of(["a-", ".B", "c-"])
  expect sheet.picture_at(1) == ["a", "c"] and sheet.picture_at(2) == ["a", "b", "c"]
  sheet.restack(1, -1)
  expect strips_of(sheet) == [".B", "a-", "c-"] and sheet.picture_at(2) == ["b", "a", "c"]
  expect sheet.restack(0, -1) fails LayerRefusal.already_in_front
  expect sheet.restack(2, 1) fails LayerRefusal.already_at_back
}

test "a layer can be removed, unless it has a pin or is the only one" {
  var sheet = sheet_of(["a-", ".B"])
  expect sheet.remove_layer(1) fails Refusal.pinned(_)
  sheet.remove_layer(0)
  sheet.apply(0, :toggle_pin(2))
  expect sheet.remove_layer(0) fails LayerRefusal.only_layer
  expect strips_of(sheet) == [".b"]
}

fn with_length(strips: [Str], length: Int) -> List<Text> {
  var sheet = sheet_of(strips)
  sheet.set_length(length)
  strips_of(sheet)
}

test "whatever lasted to the end of the shot stretches or shrinks with it" {
  expect with_length(["aB--", "c--.", "...."], 6) == ["aB----", "c--...", "......"]
  expect with_length(["aB--", "c--.", "d..."], 2) == ["aB", "c-", "d."]
}

test "a shot can't end before a drawing has been seen" {
  expect with_length(["a---", "..b."], 2) fails Refusal.squeezed(_)
}

test "a shot's length can be set from one frame to an hour" {
  expect with_length(["a-"], each(1, 86_400)) succeeds
  expect with_length(["a-"], each(0, -1, Int.min_value())) fails LengthRefusal.too_short
  expect with_length(["a-"], each(86_401, Int.max_value())) fails LengthRefusal.too_long
}

fn sent(strips: [Str], scope: Scope, start: Frames, end: Frames, frame: Int) -> List<Text> {
  var sheet = sheet_of(strips)
  sheet.send(Send { scope, start, end, frame })
  strips_of(sheet)
}

test "a send stretches and shrinks holds and blanks, on one layer or on all" {
  strips = ["..a-b-..", "c-d---e-"]
  expect sent(strips, :one_layer(0), 5, 5, 7) == ["...a--b.", "c-d---e-"]
  expect sent(strips, :all_layers, 5, 5, 7) == ["...a--b.", "c--d---e"]
}

test "a send stops at the nearest pins on the layers that it works on" {
  strips = ["a-b-c-d-e-f-", "g--H----I---"]
  expect sent(strips, :all_layers, 7, 7, 6) == ["a-b-cd--e-f-", "g--H----I---"]
  expect sent(strips, :one_layer(0), 7, 7, 4) == ["abcd--e--f--", "g--H----I---"]
}

test "holds that are sent together keep their timing, unless the last ends on an anchor" {
  expect sent(["a-b-c-d-"], :all_layers, 3, 7, 4) == ["a--b-c-d"]
  expect sent(["a-b-c-D-"], :all_layers, 3, 7, 4) == ["a--b-cD-"]
  expect sent(["a-b-c-"], :all_layers, 3, 7, 2) == ["ab-c--"]
}

test "an anchor can't be sent, and the earliest pin in the way is named" {
  strips = ["a-b-C-d-", "e--F----"]
  expect sent(strips, :all_layers, 1, 1, 2) fails Anchored.first_frame
  expect sent(strips, :all_layers, 5, 5, 5) fails Anchored.pin(Pin {
    layer: "L1",
    pose: "c",
    frame: 5,
  })

  expect sent(strips, :all_layers, 3, 7, 2) fails Anchored.pin(Pin {
    layer: "L2",
    pose: "f",
    frame: 4,
  })
}

fn rippled(strips: [Str], frame: Frames, by: lane.Nudge) -> List<Text> {
  var sheet = sheet_of(strips)
  sheet.ripple(frame, by)
  strips_of(sheet)
}

test "a ripple stretches or shrinks what's on the frame, and moves what follows" {
  strips = ["a-b-c", "d-.e.", "....."]
  expect rippled(strips, 3, 1) == ["a-b--c", "d-..e.", "......"]
  expect rippled(strips, 3, -1) == ["a-bc", "d-e.", "...."]
  expect rippled(strips, 5, 1) == ["a-b-c-", "d-.e..", "......"]
}

test "two holds of one drawing stay two when the blank between them goes" {
  expect rippled(["a.a"], 2, -1) == ["aa"]
}

test "a pinned pose can stretch or shrink in a ripple, but can't be moved by one" {
  strips = ["a-----", "b-C-d-"]
  expect rippled(strips, each(3, 4), 1) == ["a------", "b-C--d-"]
  expect rippled(strips, each(3, 4), -1) == ["a----", "b-Cd-"]
  expect rippled(strips, 2, each(1, -1)) fails RippleRefusal.on_layer("L2", :pinned(_))
}

test "a ripple can't take a drawing's only frame, or cut into a cycle's only pass" {
  expect rippled(["a--", ".b."], 2, -1) fails RippleRefusal.on_layer("L2", :squeezed(_))

  var sheet = sheet_of(["a-b--"])
  sheet.apply(0, :nest(1, 4))
  sheet.ripple(1, -1)
  expect strips_of(sheet) == ["a-b-"]
  expect sheet.ripple(each(1..=4), -1) fails RippleRefusal.on_layer("L1", :squeezed(_))
}

test "a ripple leaves a shot of one frame to an hour" {
  expect rippled([each(".", "a", "A")], 1, -1) fails RippleRefusal.length(:too_short)

  var sheet = Sheet.new(86_399, "L1")
  sheet.ripple(1, 1)
  expect sheet.ripple(1, 1) fails RippleRefusal.length(:too_long)
  sheet.ripple(86_400, -1)
  expect sheet.length == 86_399
}
