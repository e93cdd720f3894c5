// These tests run the real main on a fake terminal and disk. Time is simulated, so waiting takes no
// time.
import ./lane { max_cycle_depth }
import ./strips { strips_of }

with main

fn saved_strips() -> List<Text> { strips_of(SheetFile.open("shot.json").saved else return []) }

// If keys were lost, the program would rightly keep running, so these runs have no faults.
fn run_typing(typed: Str) -> u8 {
  run_as_written()
  Stdin.after(1s, typed)
  main()
}

test "q quits, the terminal is put back, and the next run carries on" {
  expect run_typing("L5\r\ra\rj\rb\rvkcpq") == 0 and Terminal.mode is :normal
  expect saved_strips() == ["Ababa"]
  expect run_typing("Gxq") == 0 and saved_strips() == ["Abab."]
}

test "no file is made until something changes" {
  expect run_typing("jjq") == 0 and not Fs.files.has("shot.json")
}

test "a new file is made even if its first change is undone at once" {
  expect run_typing("nuq") == 0 and saved_strips() == [".".repeat(48)]
}

test "Ctrl-C isn't a success, but the work is saved" {
  expect run_typing("L2\r\ra\r\x03") == 130 and saved_strips() == ["a-"]
}

test "after SIGTERM, the terminal is put back and the work is saved" {
  Signals.after(1100ms, :term)
  _ = run_typing("L2\r\ra\r")
  expect Terminal.mode is :normal and Signals.exit_signal == :term and saved_strips() == ["a-"]
}

test "the deepest cycle is saved and read back" {
  expect run_typing("L2\r\ra\r{"vc".repeat(max_cycle_depth + 1)}q") == 0
  expect saved_strips() == ["aa"]
}

test "a sheet that can't be saved, even in a spare, is printed at the end" {
  Fs.free_bytes = 0
  Stdin.after(2s, "q")
  expect run_typing("n") == 1
  expect Stdout.out.contains("Not saved") and Stdout.out.contains(`"drawing": "A1"`)
}

fn file_with(holds: Str, lane_length: Int = 4) -> Text {
  `{"length":4,"layers":[{"name":"x","lane":{"length":`
    + "{lane_length}"
    + `,"holds":[`
    + holds
    + "]}}]}"
}

fn hold(start: Int, frames: Int, content: Str = `{"drawing":"a"}`) -> Text {
  "\{\"start\":{start},\"frames\":{frames},\"content\":{content}}"
}

fn cycle(length: Int, holds: Str) -> Text {
  "\{\"cycle\":\{\"length\":{length},\"holds\":[{holds}]}}"
}

test "a file can be written by hand" {
  Fs.files["shot.json"] = file_with(hold(2, 3, cycle(2, hold(1, 1)))).into_bytes()
  expect saved_strips() == [".a.a"]
}

test "a file that's nested deeper by hand is refused, or else can be saved and read back" {
  var content = Text(`{"drawing":"a"}`), opened = 0
  for _ in 1..=100 {
    content = cycle(1, hold(1, 1, content))
    Fs.files["shot.json"] = file_with(hold(1, 4, content)).into_bytes()
    source = open("shot.json") catch _ { continue }
    :old_file(_, shot) = source else panic("the file is there")
    expect json.decode_saved<Sheet>(sheet_file.to_json(shot)) == shot
    opened += 1
  }

  expect max_cycle_depth <= opened < 100
}

test "a file that breaks a rule is refused, and left alone" {
  contents = each(
    Text("shopping list"),
    `{"length":4,"layers":[]}`,
    file_with("", lane_length: 3),
    file_with(hold(1, 0)),
    file_with(hold(2, 4)),
    file_with(hold(1, Int.max_value())),
    file_with("{hold(1, 2)},{hold(2, 1)}"),
    file_with("{hold(3, 1)},{hold(1, 1)}"),
    file_with(hold(1, 1, `{"drawing":""}`)),
    file_with(hold(1, 1, cycle(2, hold(1, 1)))),
    file_with(hold(1, 4, cycle(2, ""))),
    file_with(hold(1, 4, cycle(2, hold(2, 1)))),
    file_with(hold(1, 4, cycle(2, hold(1, 3)))),
    file_with(
      hold(1, 4, cycle(2, `{"start":1,"frames":1,"content":{"drawing":"a"},"is_pinned":true}`))
    ),
  )

  Fs.files["shot.json"] = copy contents.bytes
  expect run_typing("nq") == 1 and Fs.files["shot.json"] == contents
  expect Log.lines.any(line => line.contains("doesn't hold a valid sheet"))
}

fn blank_file(length: Str) -> Text {
  `{"length":N,"layers":[{"name":"x","lane":{"length":N,"holds":[]}}]}`.replace("N", length)
}

test "a file of more than an hour is refused, with the limit, and left alone" {
  if each(false, true) { Env.arguments = ["--print", "shot.json"] }
  contents = blank_file(each("86401", "99999999999999999999"))
  Fs.files["shot.json"] = copy contents.bytes
  expect run_typing("nq") == 1 and Fs.files["shot.json"] == contents
  expect Log.lines.any(line => line.ends_with("sheet: a shot has 1 to 86,400 frames (an hour)"))
}

test "a length is taken up to 86,400 frames, whether it's typed or in a file" (number: Int) {
  length = each(i128(number), i128(number) + 86_400, i128(number) * 86_400)
  is_allowed = 1 <= length <= 86_400

  var app = App.new(Sheet.new(48, "x"))
  app.run(:ask(:shot_length))
  app.run(:answer("{if length < 0 { length - 48 } else { length }}"))  // `-` counts back from 48.
  expect app.sheet.length == if is_allowed { length } else { 48 }
  if length > 86_400 { expect app.refusal?.contains("86,400") == true }

  Fs.files["shot.json"] = blank_file("{length}").into_bytes()
  expect run_typing("q") == if is_allowed { 0 } else { 1 }
  if length > 86_400 { expect Log.lines.any(line => line.contains("86,400 frames")) }
}

test "a name in a sheet that can't be saved sends no command to the terminal" {
  Fs.files["shot.json"] = file_with(hold(1, 2, `{"drawing":"\u009b2J"}`)).into_bytes()
  Fs.free_bytes = 0
  expect run_typing("+q") == 1 and Stdout.out.contains(`"frames": 3`)
  expect not Stdout.out.contains("\u{9b}")
}

fn unsafe_chars() -> List<Char> {
  var found = List<Char>()
  for code in 0..0x110000 {
    if Char.of(u32(code)) is some(c) and c.is_unsafe_to_print() { found.push(c) }
  }

  found
}

const every_unsafe_char = unsafe_chars()

test "no name reaches the terminal with an unsafe character, and the rescued JSON keeps it" {
  run_as_written()
  name = "{each(every_unsafe_char)}@@"
  var shot = Sheet.new(2, name)
  shot.apply(0, :expose(1, name))
  Fs.files["shot.json"] = sheet_file.to_json(shot).into_bytes()

  // The screen, the printout, and the JSON of a sheet that can't be saved.
  expect run_typing("pP") == 0
  Fs.free_bytes = 0
  expect run_typing("pq") == 1
  expect Stdout.out.contains("@@") and not Stdout.out.contains(name)

  start = Stdout.out.find_bytes("\{\n") else panic("no JSON was printed")
  expect json.decode_saved<Sheet>(Stdout.out[start..]) == shot
}

test "it says so if there's no terminal" {
  Terminal.attached = false
  expect main() == 1 and Log.lines.any(line => line.contains("can't use the terminal"))
}

test "P saves, quits and prints the sheet" {
  expect run_typing("L2\r\ra\rP") == 0 and saved_strips() == ["a-"]
  expect Stdout.out.ends_with("Layer 1: a 2 = 2\n\nDrawings: a\n")
}

test "the first shot in README.md runs as shown" {
  printed = """
    8 frames · 4 drawings · 4 pictures

    Frame   Layer 1  Picture
        1   A1       1 new
        2   │        1
        3   │        1
        4   A2       2 new
        5   │        2
        6   A3       3 new
        7 ◆ A4       4 new
        8   │        4

    Frames held, from the front layer to the back
    Layer 1: A1 3, A2 2, A3 1, ◆A4 2 = 8

    Drawings: A1, A2, A3, A4
    """

  Stdin.after(2s, "[[t4\rP")
  expect run_typing("L8\rnjjnjjnjjnpJ") == 0 and Stdout.out.ends_with("{printed}\n")
  expect Stdout.out.contains("Refused: A4 is pinned to frame 7.")
}

test "--print needs no terminal, but does need the file" {
  run_as_written()
  Terminal.attached = false
  Env.arguments = ["--print", "shot.json"]
  expect main() == 1 and Log.lines.any(line => line.contains("no such file"))
  Fs.files["shot.json"] = file_with(hold(1, 3)).into_bytes()
  expect main() == 0 and Stdout.out.starts_with("4 frames · 1 drawing · 1 picture\n")
}

test "--print with no file prints the sample" {
  run_as_written()
  Env.arguments = ["--print"]
  expect main() == 0 and Fs.files.is_empty()
  expect Stdout.out.starts_with("48 frames · 10 drawings · 12 pictures\n")
}

test "with no file, the sample opens, and nothing is saved" {
  Env.arguments = []
  expect run_typing("nq") == 0 and Fs.files.is_empty()
  expect Stdout.out.contains("Squash") and Stdout.out.contains("isn't saved")
}
