import ./strips { sheet_of }

fn printed(shot: Sheet) -> List<Text> {
  var lines = List<Text>()
  write(shot, line => lines.push(line))
  lines
}

test "the printout has every frame, each lane's timing and the counts" {
  var shot = sheet_of([".A-b..", "cd----"])
  shot.apply(1, :nest(1, 2))
  expect printed(shot).join("\n") == """
    6 frames · 4 drawings · 5 pictures

    Frame   L1   L2   Picture
        1   ×    ↻ c  1 new
        2 ◆ a    ┊ d  2 new
        3   │    ↻ c  3 new
        4   b    ┊ d  4 new
        5   ×    ↻ c  1
        6   ·    ┊ d  5 new

    Frames held, from the front layer to the back
    L1: blank 1, ◆a 2, b 1, blank 2 = 6
    L2: ↻(c 1, d 1) 6 = 6

    Drawings: a, b, c, d
    """
}

test "a wide name keeps the columns in line, and a control character isn't printed" {
  var shot = Sheet.new(2, "a\tb\n")
  shot.apply(0, :expose(1, "走る走る"))
  shot.apply(0, :expose(2, "\x1b[2J"))
  lines = printed(shot)
  expect lines[3] == "    1   走る走る  1 new"
    and tui.display_width(lines[4]) == tui.display_width(lines[3])
  expect lines.all(line => not line.has('\x1b') and not line.has('\n') and not line.has('\t'))
}
