// How wide the lanes are on the screen, and what's shown of a long name.
import ./app { Command }
import ./sample
import ./sheet { Sheet }
import ./typing { lines_after }

// The lines of the screen from the layers' names down, after these keys. So frame 1 is at index 1,
// until the sheet scrolls.
fn rows_after(shot: Sheet, typed: Str, columns: Int) -> List<Text> {
  lines_after(shot, typed, columns, rows: 12)[2..]
}

fn studio_shot() -> Sheet {
  var shot = Sheet.new(48, "Back")
  shot.apply(0, :expose(1, "BG"))
  shot.add_layer(0, "Hero")
  shot.apply(0, :expose(1, "SC12_hero_A_001"))
  shot.apply(0, :expose(3, "SC12_hero_A_002"))
  shot
}

test "a lane widens for its own names, and no other does" {
  expect rows_after(studio_shot(), "", 80)[..4] == [
    "Frame   Hero                Back       Picture",
    "    1   SC12_hero_A_001     BG         1 new",
    "    2   │                   │          1",
    "    3   SC12_hero_A_002     │          2 new",
  ]

  expect rows_after(studio_shot(), "G", 80)[1] == "   42   (SC12_hero_A_002)   (BG)       2"
}

test "a lane's width follows its names as they're changed, restacked and undone" {
  expect rows_after(studio_shot(), ">", 80)[0] == "Frame   Back         Hero              Picture"
  expect rows_after(studio_shot(), "xjjx", 80)[0] == "Frame   Hero         Back       Picture"
  expect rows_after(studio_shot(), "xjjxu", 80)[0] == rows_after(studio_shot(), "", 80)[0]
}

test "the sample's lanes are 12 columns wide" {
  expect rows_after(sample.bouncing_ball(), "", 80)[0]
    == "Frame   Grass        Ball         Shadow       Sky        Picture"
}

test "a name that's too long for a lane, or for the terminal, loses its beginning" {
  long = "\rEP104_SC012_hero_left_arm_overlay_0007\r"
  expect rows_after(studio_shot(), long, 80)[1].starts_with("    1   …o_left_arm_overlay_0007 ")
  expect rows_after(studio_shot(), "", 30)[1] == "    1   …_hero_A_001 1 new"
  expect rows_after(studio_shot(), "G", 30)[1] == "   42   (…ero_A_002) 2"
  expect rows_after(studio_shot(), "", 14)[1] == "    1   …A_001"
}

table Letter | text: Str  | on_screen: Str | columns: Int {
  narrow     | "x"        | "x"            | 1
  wide       | "走"       | "走"           | 2
  accented   | "e\u{301}" | "e\u{301}"     | 1
  control    | "\x1b"     | "?"            | 1
  tab        | "\t"       | " "            | 1
}

type Repeats = Int where 0 <= it <= 30
type Depth = Int where 0 <= it <= 3

// A lane with one drawing, whose name is a run of one letter between A and a digit.
data Plan { letter: Letter, repeats: Repeats, depth: Depth }
type Plans = List<Plan> where 1 <= it.size <= 6
type Columns = Int where 15 <= it <= 160

fn shot_of(plans: Plans) -> Sheet {
  var shot = Sheet.new(48, "L0")
  for index, plan in plans {
    if index > 0 { shot.add_layer(index, "L{index}") }
    shot.apply(index, :expose(1, "A{plan.letter.text.repeat(plan.repeats)}{index}"))
    for _ in 0..plan.depth { shot.apply(index, :nest(1, 48)) }
  }

  shot
}

// The cell under the cursor, which is the last thing to be highlighted on a screen of one frame.
fn cursor_cell(app: App, columns: Int) -> Text {
  var canvas = Frame.new((columns, heading_rows + 1))
  draw(edit canvas, app)
  cell = canvas.runs()[heading_rows].last_where(run => run.style.reverse) else panic("no cursor")
  cell.text
}

test "wherever the cursor is, its drawing's name is whole or ends as it should" (
  plans: Plans,
  columns: Columns,
) {
  var app = App.new(shot_of(plans))
  for index, plan in plans {
    name = "A{plan.letter.on_screen.repeat(plan.repeats)}{index}"
    name_columns = 2 + plan.repeats * plan.letter.columns

    // The pin's and the cycle's marks and the brackets are beside it, and the frames' and the
    // pictures' numbers take 16 columns.
    needed = name_columns + if plan.depth > 0 { 6 } else { 4 }
    has_room = needed <= columns - 16
    for (command, closing) in [(Command.first_frame, ""), (:last_frame, ")")] {
      app.run(command)
      cell = cursor_cell(app, columns).trim_end()
      expect cell.ends_with("{index}{closing}")
      if name_columns <= 24 and has_room { expect cell.contains(name) }
      if name_columns > 24 { expect not cell.contains(name) }
      expect cell.contains("…") != cell.contains(name)
    }

    app.run(:step_layer(1))
  }
}

test "a lane keeps one width wherever the cursor is, and as many are shown as fit" (
  plans: Plans,
  columns: Columns,
) {
  shot = shot_of(plans)
  var widths = Map<Text, Int>(), spare = List<(List<Text>, Int)>()
  for index in 0..plans.size {
    for key in ["g", "G"] {
      // Picture is only sure to be on a terminal that has room for a lane of 12.
      heading = rows_after(shot, "{"l".repeat(index)}{key}", max(columns, 28))[0]
      names = heading.words().filter(word => word.starts_with("L")).map(word => Text(word))
      expect names.has("L{index}") and heading.ends_with("Picture")

      lefts = names.map(name => (heading.find_bytes(name) else panic("it's there")) - 2)
        + [heading.size - "Picture".size]
      for nth, name in names {
        width = lefts[nth + 1] - lefts[nth] - 1
        expect 12 <= width <= 30 and widths.get_or_insert(name, width) == width
      }

      spare.push((names, max(columns, 28) - lefts[names.size] - 9))
    }
  }

  for (names, unused) in spare {
    for index in 0..plans.size {
      is_next_to_shown = names.has("L{index - 1}") or names.has("L{index + 1}")
      if is_next_to_shown and not names.has("L{index}") { expect widths["L{index}"] >= unused }
    }
  }
}
