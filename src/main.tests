// These tests run the real main on a fake terminal and disk. Time is simulated, so waiting takes no
// time.
import sim
import sockets { FakeSignals }
import system { FakeDisk, FakeEnv, FakeLog, FakeStdin, FakeStdout }
import tasks
import unix { FakeTerminal }
import ./lane { max_cycle_depth }
import ./strips { sheet_of, strips_of }
import ./typing { sheet_after }

with Env = FakeEnv { vars: Map(), arguments: ["shot.json"] },
  Fs, Disk = FakeDisk.new(),
  Log = FakeLog.new(),
  Signals = FakeSignals.new(),
  Stdin = FakeStdin { input: [], stays_open: true },
  Stdout, Console = FakeStdout.new(),
  Terminal = FakeTerminal.new()

fn saved_strips() -> List<Text> { strips_of(open("shot.json").1 else return []) }

// If keys were lost, the program would rightly keep running, so these runs have no faults.
fn run_typing(typed: Str) -> u8 {
  run_as_written()
  Stdin.after(1s, typed)
  main()
}

test "q quits, the terminal is put back, and the next run carries on" {
  expect run_typing("L5\r\ra\rj\rb\rvkcpq") == 0 and Terminal.mode is :normal
  expect saved_strips() == ["Ababa"]
  expect run_typing("Gxq") == 0 and saved_strips() == ["Abab."]
}

test "no file is made until something changes" {
  expect run_typing("jjq") == 0 and not Fs.files.has("shot.json")
}

test "a new file is made even if its first change is undone at once" {
  expect run_typing("nuq") == 0 and saved_strips() == [".".repeat(48)]
}

test "Ctrl-C isn't a success, but the work is saved" {
  expect run_typing("L2\r\ra\r\x03") == 130 and saved_strips() == ["a-"]
}

test "after SIGTERM, the terminal is put back and the work is saved" {
  Signals.after(1100ms, :term)
  _ = run_typing("L2\r\ra\r")
  expect Terminal.mode is :normal and Signals.exit_signal == :term and saved_strips() == ["a-"]
}

test "the deepest cycle is saved and read back" {
  expect run_typing("L2\r\ra\r{"vc".repeat(max_cycle_depth + 1)}q") == 0
  expect saved_strips() == ["aa"]
}

test "a sheet that can't be saved, even in a spare, is printed at the end" {
  Fs.free_bytes = 0
  Stdin.after(2s, "q")
  expect run_typing("n") == 1
  expect Stdout.out.contains("Not saved") and Stdout.out.contains(`"drawing": "A1"`)
}

fn file_with(holds: Str, lane_length: Int = 4) -> Text {
  `{"length":4,"layers":[{"name":"x","lane":{"length":`
    + "{lane_length}"
    + `,"holds":[`
    + holds
    + "]}}]}"
}

fn hold(start: Int, frames: Int, content: Str = `{"drawing":"a"}`) -> Text {
  "\{\"start\":{start},\"frames\":{frames},\"content\":{content}}"
}

fn cycle(length: Int, holds: Str) -> Text {
  "\{\"cycle\":\{\"length\":{length},\"holds\":[{holds}]}}"
}

test "a file can be written by hand" {
  Fs.files["shot.json"] = file_with(hold(2, 3, cycle(2, hold(1, 1)))).into_bytes()
  expect saved_strips() == [".a.a"]
}

test "a file that's nested deeper by hand is refused, or else can be saved and read back" {
  var content = Text(`{"drawing":"a"}`), opened = 0
  for _ in 1..=100 {
    content = cycle(1, hold(1, 1, content))
    Fs.files["shot.json"] = file_with(hold(1, 4, content)).into_bytes()
    (_, saved) = open("shot.json") catch _ { continue }
    shot = saved else panic("the file is there")
    expect json.decode_saved<Sheet>(sheet_file.to_json(shot)) == shot
    opened += 1
  }

  expect max_cycle_depth <= opened < 100
}

test "a file that breaks a rule is refused, and left alone" {
  contents = each(
    Text("shopping list"),
    `{"length":4,"layers":[]}`,
    file_with("", lane_length: 3),
    file_with(hold(1, 0)),
    file_with(hold(2, 4)),
    file_with(hold(1, Int.max_value())),
    file_with("{hold(1, 2)},{hold(2, 1)}"),
    file_with("{hold(3, 1)},{hold(1, 1)}"),
    file_with(hold(1, 1, `{"drawing":""}`)),
    file_with(hold(1, 1, cycle(2, hold(1, 1)))),
    file_with(hold(1, 4, cycle(2, ""))),
    file_with(hold(1, 4, cycle(2, hold(2, 1)))),
    file_with(hold(1, 4, cycle(2, hold(1, 3)))),
    file_with(
      hold(1, 4, cycle(2, `{"start":1,"frames":1,"content":{"drawing":"a"},"is_pinned":true}`))
    ),
  )

  Fs.files["shot.json"] = copy contents.bytes
  expect run_typing("nq") == 1 and Fs.files["shot.json"] == contents
  expect Log.lines.any(line => line.contains("doesn't hold a valid sheet"))
}

fn blank_file(length: Str) -> Text {
  `{"length":N,"layers":[{"name":"x","lane":{"length":N,"holds":[]}}]}`.replace("N", length)
}

test "a file of more than an hour is refused, with the limit, and left alone" {
  if each(false, true) { Env.arguments = ["--print", "shot.json"] }
  contents = blank_file(each("86401", "99999999999999999999"))
  Fs.files["shot.json"] = copy contents.bytes
  expect run_typing("nq") == 1 and Fs.files["shot.json"] == contents
  expect Log.lines.any(line => line.contains("86,400 frames"))
}

test "a length is taken up to 86,400 frames, whether it's typed or in a file" (number: Int) {
  length = each(i128(number), i128(number) + 86_400, i128(number) * 86_400)
  is_allowed = 1 <= length <= 86_400

  var app = App.new(Sheet.new(48, "x"))
  app.run(:ask(:shot_length))
  app.run(:answer("{if length < 0 { length - 48 } else { length }}"))  // `-` counts back from 48.
  expect app.sheet.length == if is_allowed { length } else { 48 }
  if length > 86_400 { expect app.refusal?.contains("86,400") == true }

  Fs.files["shot.json"] = blank_file("{length}").into_bytes()
  expect run_typing("q") == if is_allowed { 0 } else { 1 }
  if length > 86_400 { expect Log.lines.any(line => line.contains("86,400 frames")) }
}

test "a name in a sheet that can't be saved sends no command to the terminal" {
  Fs.files["shot.json"] = file_with(hold(1, 2, `{"drawing":"\u009b2J"}`)).into_bytes()
  Fs.free_bytes = 0
  expect run_typing("+q") == 1 and Stdout.out.contains(`"frames": 3`)
  expect not Stdout.out.contains("\u{9b}")
}

fn unsafe_chars() -> List<Char> {
  var found = List<Char>()
  for code in 0..0x110000 {
    if Char.of(u32(code)) is some(c) and c.is_unsafe_to_print() { found.push(c) }
  }

  found
}

const every_unsafe_char = unsafe_chars()

test "no name reaches the terminal with an unsafe character, and the rescued JSON keeps it" {
  run_as_written()
  name = "{each(every_unsafe_char)}@@"
  var shot = Sheet.new(2, name)
  shot.apply(0, :expose(1, name))
  Fs.files["shot.json"] = sheet_file.to_json(shot).into_bytes()

  // The screen, the printout, and the JSON of a sheet that can't be saved.
  expect run_typing("pP") == 0
  Fs.free_bytes = 0
  expect run_typing("pq") == 1
  expect Stdout.out.contains("@@") and not Stdout.out.contains(name)

  start = Stdout.out.find_bytes("\{\n") else panic("no JSON was printed")
  expect json.decode_saved<Sheet>(Stdout.out[start..]) == shot
}

test "it says so if there's no terminal" {
  Terminal.attached = false
  expect main() == 1 and Log.lines.any(line => line.contains("can't use the terminal"))
}

test "P saves, quits and prints the sheet" {
  expect run_typing("L2\r\ra\rP") == 0 and saved_strips() == ["a-"]
  expect Stdout.out.ends_with("Layer 1: a 2 = 2\n\nDrawings: a\n")
}

test "--print needs no terminal, but does need the file" {
  run_as_written()
  Terminal.attached = false
  Env.arguments = ["--print", "shot.json"]
  expect main() == 1 and Log.lines.any(line => line.contains("no such file"))
  Fs.files["shot.json"] = file_with(hold(1, 3)).into_bytes()
  expect main() == 0 and Stdout.out.starts_with("4 frames · 1 drawing · 1 picture\n")
}

test "--print with no file prints the sample" {
  run_as_written()
  Env.arguments = ["--print"]
  expect main() == 0 and Fs.files.is_empty()
  expect Stdout.out.starts_with("48 frames · 10 drawings · 12 pictures\n")
}

test "with no file, the sample opens, and nothing is saved" {
  Env.arguments = []
  expect run_typing("nq") == 0 and Fs.files.is_empty()
  expect Stdout.out.contains("Squash") and Stdout.out.contains("isn't saved")
}

// Keys that are typed all at once, each with how many milliseconds it takes to carry out.
type Strokes = List<(u8, u8)> where it.size <= 24

// Some of these only look, and some open a question or the list of keys.
const waiting_keys = "pp+-Jnuj?r\r"

test "a change is saved within a quarter of a second and one key, however many keys are waiting" (
  strokes: Strokes,
) {
  sim.set_max_delay(0ms)  // The write's own time isn't part of the promise.
  run_as_written()
  opened = sheet_of(["a-b-"])
  Fs.files["shot.json"] = sheet_file.to_json(opened).into_bytes()
  var editor = Editor { app: App.new(opened), file: SheetFile.open("shot.json"), kept: opened }

  // Even the shortest run starts with a change, and Ctrl-C comes well after the last key.
  typed = [(u8(0), u8(0))] + strokes
  keys = typed.map(((choice, _)) => "{Char(waiting_keys[choice % waiting_keys.size])}")
  Stdin.after(1s, keys.join(""))
  Stdin.after(10s, "\x03")

  var keys_done = 0, last_key = 0ms, last_key_ended = Clock.monotonic()
  var unsaved_since: MonotonicTime? = none
  _ = terminal.full_screen(time_to_stop, screen => with ScreenIo = screen.io() {
    ui.run_without_undo(ui.Options {}, (edit provider) => with ui.View = edit provider {
      now = Clock.monotonic()
      if unsaved_since is some(changed) {
        key_ran_over = last_key_ended - changed >= 250ms
        expect now - changed <= 250ms + if key_ran_over { last_key } else { 0ms }
      }

      view.show(edit editor.app, "")
      autosave(edit editor)
      is_saved = Fs.files["shot.json"] == sheet_file.to_json(editor.app.sheet)
      unsaved_since = if is_saved { none } else { unsaved_since else now }

      // Nothing takes simulated time by itself.
      ui.intercept_keys(_ => {
        (_, ms) = typed.get(keys_done) else return false
        last_key = Duration.from_ms(Int(ms))
        _ = tasks.sleep(last_key)
        (keys_done, last_key_ended) = (keys_done + 1, Clock.monotonic())
        false
      })
    })
  })

  expect keys_done == typed.size and unsaved_since is none
}

fn is_on_disk(mine: Sheet) -> Bool {
  text = sheet_file.to_json(mine)
  ["shot.json", "shot.json.unsaved"].any(
    name => Fs.files.get(name) is some(found) and found == text
  )
}

// A terminal that takes no output from `freezes` on.
type FrozenOutput { freezes: MonotonicTime, last_sheet: Sheet }

// On a real terminal, `write` and `flush` would hold up the whole program.
fn FrozenOutput.block(self) {
  if Clock.monotonic() >= @freezes { expect is_on_disk(@last_sheet) }
}

FrozenOutput is Stdout {
  fn write(self, _data: [u8]) { @block() }

  fn flush(self) -> Stdout.flush {
    @block()
    :done
  }

  fn write_unbuffered(self, _data: [u8], _more_ms: Int) -> Stdout.write_unbuffered {
    if Clock.monotonic() < @freezes { return :done }
    if tasks.sleep(@freezes + 1h - Clock.monotonic()) is :woke { :done } else { :canceled }
  }
}

test "a terminal that takes no output holds up no save, however the editor is left" (
  strokes: Strokes,
  is_spoiled: Bool,
) {
  (last_key, signal) = each(
    ("q", none),
    ("P", none),
    ("\x03", none),
    ("", some(unix.SignalKind.term)),
    ("", some(:hup)),
    ("\x1a", some(:term)),
  )
  sim.set_max_delay(0ms)  // The write's own time isn't part of the promise.
  run_as_written()
  opened = sheet_of(["a-b-"])
  Fs.files["shot.json"] = sheet_file.to_json(opened).into_bytes()

  // Even the shortest run starts with a change.
  var typed = "", at = 1s
  for (choice, pause) in [(u8(0), u8(0))] + strokes {
    key = "{Char("p+-Jnujk"[choice % 8])}"
    at += Duration.from_ms(Int(pause))
    Stdin.after(at, key)
    typed.add(key)
  }

  mine = sheet_after(opened, typed)
  if not last_key.is_empty() { Stdin.after(at, last_key) }
  if signal is some(kind) { Signals.after(at + 150ms, kind) }

  output = FrozenOutput { freezes: Clock.monotonic() + 500ms, last_sheet: mine }

  // This runs in a task, since after a signal the program ends by `tasks.quit`.
  tasks.each_index(1, _ => {
    _ = tasks.all(
      () => with Stdout = output { main() },
      () => {
        _ = tasks.sleep(500ms)
        if is_spoiled { Fs.write_file("shot.json", "\{}") }
        _ = tasks.sleep(at)
        expect is_on_disk(mine)
      },
    )
  })

  expect is_on_disk(mine) and Signals.exit_signal == signal
}
