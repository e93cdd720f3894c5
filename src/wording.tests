import ./app { App }

// No "a" or "an" stands before a number, where it would depend on how that's spoken, and a number's
// noun agrees with it.
fn reads_right(line: Str) -> Bool {
  words = line.words().list()
  every i in 1..words.size {
    not (words[i - 1] is "a" | "an" and words[i][0].is_digit())
      and not (words[i - 1] == "1" and words[i].starts_with("frames"))
  }
}

test "whatever is said of a cycle reads right, and gives its length" {
  for length in List.filled_by(120, i => i + 1) + [800, 1_100, 8_000, 11_000, 18_000, 86_400] {
    var shot = Sheet.new(length, "x")
    shot.apply(0, :expose(1, "A1"))
    shot.apply(0, :nest(1, length))
    var app = App.new(shot)
    app.run(:resize(-1))

    frames = if length == 1 { "1 frame" } else { "{length.with_commas()} frames" }
    for line in [hold_at(shot.layers[0], 1), app.refusal else panic("a pass can't be cut short")] {
      expect reads_right(line) and line.contains(frames)
    }

    expect hold_at(shot.layers[0], 1).contains("cycle of {frames},")
  }
}
