// Presses each key in README.md on the real view, and looks at what it did. The cursor is first put
// on frame 5 of the second layer.
import ./sheet { Sheet }
import ./strips { sheet_of, strips_of }
import ./typing { after, new_sheet, sheet_after }

fn shot() -> Sheet { sheet_of(["f-------", "a-b--..c", "z-------"]) }

fn cursor_after(typed: Str) -> (Int, Int) {
  var long = shot()
  long.set_length(60) catch _ { panic("a shot can always grow") }
  app = after(long, 5, "l{typed}")
  expect app.sheet == long
  (app.layer, app.frame)
}

test cursor_after {
  "k"        => (1, 4)
  "\x1b[A"   => (1, 4)  // Up
  "j"        => (1, 6)
  "\x1b[B"   => (1, 6)  // Down
  "h"        => (0, 5)
  "\x1b[D"   => (0, 5)  // Left
  "l"        => (2, 5)
  "\x1b[C"   => (2, 5)  // Right
  "["        => (1, 3)
  "]]"       => (1, 8)
  "g"        => (1, 1)
  "\x1b[H"   => (1, 1)  // Home
  "G"        => (1, 60)
  "\x1b[F"   => (1, 60)  // End
  "\x1b[6~"  => (1, 29)  // Page Down
  "G\x1b[5~" => (1, 36)  // Page Up
}

fn lanes_after(typed: Str) -> Text { strips_of(after(shot(), 5, "l{typed}").sheet).join(" ") }

test lanes_after {
  "n"         => "f------- a-b-b1..c z-------"
  "\ra\r"     => "f------- a-b-a..c z-------"
  "x"         => "f------- a-b-...c z-------"
  "\x1b[3~"   => "f------- a-b-...c z-------"  // Delete
  "K"         => "f------- ab--...c z-------"
  "\x1b[1;2A" => "f------- ab--...c z-------"  // Shift-Up
  "J"         => "f------- a--b--.c z-------"
  "\x1b[1;2B" => "f------- a--b--.c z-------"  // Shift-Down
  "t+2\r"     => "f------- a---b-.c z-------"
  "T2\r"      => "f------- ab---..c z-------"
  "k-"        => "f------- a-b-...c z-------"
  "+"         => "f------- a-b---.c z-------"
  "="         => "f------- a-b---.c z-------"
  "f"         => "f------- a-b----c z-------"
  "i"         => "f-------- a-b---..c z--------"
  "d"         => "f------ a-b-..c z------"
  "p"         => "f------- a-B--..c z-------"
  "vgc"       => "f------- a-b--a-c z-------"
  "vgcC"      => "f------- a-b--..c z-------"
  "<"         => "a-b--..c f------- z-------"
  "\x1b[1;2D" => "a-b--..c f------- z-------"  // Shift-Left
  ">"         => "f------- z------- a-b--..c"
  "\x1b[1;2C" => "f------- z------- a-b--..c"  // Shift-Right
  "a"         => "f------- ........ a-b--..c z-------"
  "D"         => "f------- z-------"
  "L9\r"      => "f-------- a-b--..c- z--------"
  "+pu"       => "f------- a-b---.c z-------"
  "+puuU"     => "f------- a-b---.c z-------"
}

test "r renames the cursor's layer, which keeps that name through other changes" {
  app = after(shot(), 5, "lrBall\r+L9\r")
  expect app.sheet.layers.map(layer => layer.name) == ["L1", "Ball", "L3"]
}

test "- doesn't take back +, nor K J, once the first key has made two holds touch" {
  apart = sheet_after(new_sheet(), "njjxjng")
  expect strips_of(apart) == ["A1-.A2{"-".repeat(44)}"]
  expect strips_of(sheet_after(apart, each("+-", "JK"))) == ["A1-A2{"-".repeat(45)}"]
}
