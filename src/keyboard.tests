// Types into the real main, with keys that arrive together or apart.
import ./main as program
import ./sheet { Sheet }
import ./sheet_file { SheetFile }

with program

// Starts with A1 to A4 on twos, and the cursor on A4. Each burst arrives all at once.
fn sheet_after(bursts: [Text], pause: Duration = 1s) -> Sheet {
  run_as_written()
  Fs.files.clear()
  Stdin.input.clear()
  Stdin.scheduled.clear()
  Stdin.after(500ms, "njjnjjnjjn")
  for index, burst in bursts { Stdin.after(1s + pause * index, burst) }
  Stdin.after(5s + pause * bursts.size, "\x03")
  _ = program.main()
  SheetFile.open("shot.json").saved else panic("nothing was saved")
}

// The pauses are written as `…`.
fn holds_after(typed: Str, pause: Duration = 1s) -> Text {
  shot = sheet_after(typed.split_text("…").map(burst => Text(burst)), pause)
  shot.layers[0].lane.holds
    .map(hold => {
      "{if hold.is_pinned { "◆" } else { "" }}{hold.content.pose()} {hold.start}-{hold.end() - 1}"
    })
    .join(", ")
}

fn after_a_mark(typed: Str) -> Text { holds_after("v…{typed}") }

test after_a_mark {
  "\x1b[kx"       => "A1 1-2, A2 3-3, A3 5-6, A4 7-48"
  "\x1b[p"        => "A1 1-2, A2 3-4, ◆A3 5-6, A4 7-48"
  "\x1b[[p"       => "A1 1-2, ◆A2 3-4, A3 5-6, A4 7-48"
  "\x1b[\rD2\r"   => "A1 1-2, A2 3-4, D2 5-6, A4 7-48"
  "\x1b[…p"       => "A1 1-2, A2 3-4, ◆A3 5-6, A4 7-48"
  "\x1b]lx"       => "A1 1-2, A2 3-4, A3 5-6, A4 7-47"
  "\rab\x1b[p"    => "A1 1-2, A2 3-4, ◆A3 5-6, A4 7-48"
  "\rab…\x1bO…\r" => "A1 1-2, A2 3-4, A3 5-6, A4 7-48"  // Alt-Shift-O
  "\x1b[97;5u"    => "A1 1-2, A2 3-4, A3 5-6, A4 7-48"  // Ctrl-A
}

test "a terminal's own key is one key, even if its bytes come a little apart" {
  up = each("\x1b[A", "\x1bOA", "\x1b…[…A", "\x1b\x1b[A")
  expect holds_after("{up}x", pause: 30ms) == "A1 1-2, A2 3-4, A3 5-5, A4 7-48"
  shift_down = each("\x1b[1;2B", "\x1b[1;…2B", "\x1b[b")
  expect holds_after(shift_down, pause: 500ms) == "A1 1-2, A2 3-4, A3 5-7, A4 8-48"
}

test "a terminal's key or reply that has no command does nothing, in a question too" {
  run = each(
    "OP",
    "[15~",
    "[99~",
    "[[D",
    "[E",
    "[G",
    "O2P",
    "Oq",
    "[I",
    "[Mxxx",
    "[<0;1;1M",
    "[?1;2c",
    "]11;rgb:00/…00/00\x07",
    "]lxterm\x1b\\",
    "P>|xt…erm\x1b\\",
    "_Gi=1;OK\x1b\\",
  )

  expect holds_after("\x1b{run}p", pause: 500ms) == "A1 1-2, A2 3-4, A3 5-6, ◆A4 7-48"
  expect holds_after("\rD\x1b{run}2\r", pause: 500ms) == "A1 1-2, A2 3-4, A3 5-6, D2 7-48"
}

test "keys that can't begin a reply don't wait for its end" {
  Signals.after(1020ms, :term)
  expect holds_after("\x1b]x") == "A1 1-2, A2 3-4, A3 5-6, A4 7-47"
}

fn wait_after_esc(run: Str) -> Duration {
  var input = Input.new()
  now = Clock.monotonic()
  input.add("\x1b{run}", now)
  input.patience(now)
}

test wait_after_esc {
  ""     => 50ms
  "["    => 50ms
  "]"    => 50ms
  "]l"   => 50ms
  "]L12" => 50ms
  "P>"   => 50ms
  "P!x"  => 50ms
  "]1"   => 1s
  "P1$r" => 1s
  "P>|"  => 1s
  "P!|0" => 1s
  "_G"   => 1s
  "]x"   => forever  // Nothing is held.
}

test "a paste is text and never commands, however it's split" {
  expect holds_after("\r\x1b[200~D2\x1b[201~\r") == "A1 1-2, A2 3-4, A3 5-6, D2 7-48"

  paste = "\x1b[200~x\x1b[kx\x1b[201~"
  at = each(0..paste.size)
  typed = "{paste[..at]}…{paste[at..]}G\x1b[[p"
  expect holds_after(typed, pause: 2s) == "A1 1-2, A2 3-4, ◆A3 5-6, A4 7-48"
}

// What follows Esc in a terminal's own keys and replies. It ends in any one of the second column.
const terminal_runs = [
  ("[", "ABCDEFGHIMOPQRSZabcd0123456789"),
  ("[[", "ABCDE"),
  ("[<", "0123456789"),
  ("[=", "0123456789"),
  ("[>", "0123456789"),
  ("[?", "0123456789"),
  ("[;", "0123456789"),
  ("O", "ABCDEFHIMPQRSXabcdjklmnopqrstuvwxy0123456789"),
]

fn ends_in_terminal_run(typed: Str) -> Bool {
  typed.ends_with("\x1b\\") or terminal_runs.any(((start, ends)) => {
    ends.bytes.any(end => typed.ends_with("\x1b{start}{Char(end)}"))
  })
}

// These are drawn far more often than the other characters. A comma parts two keys.
const likely_keys = [
  "\x1b", "\x1b,[", "\x1b,[", "\x1b,[,[", "\x1b,]", "\x1b,],l", "\x1b,O", "\x1b,_", "\r", "\r", "r",
  "L", "t", "?", "x", "p", "n", "k", "+", "<", "J", "1", "é", "\t", "\n", "\x7f", "\x15", "\x19",
  "\x1f", "\x1b[A", "\x1b[D", "\x1b[200~x\x1b[201~",
]

type Choices = List<u8> where it.size <= 40

test "apart from a terminal's own keys, how fast the keys arrive never changes the sheet" (
  choices: Choices,
) {
  var keys = List<Text>()
  for choice in choices {
    if choice < 160 {
      for key in likely_keys[choice % likely_keys.size].split(',') { keys.push(key) }
    } else {
      keys.push("{Char(choice - 128)}")
    }

    if ends_in_terminal_run(keys.join("")) and keys[keys.size - 1].size == 1 { _ = keys.pop() }
  }

  keys.extend(["z", "\r", "p"])  // These show what was open, and where the cursor was.
  slowly = sheet_after(keys, pause: 2s)
  expect sheet_after([keys.join("")]) == slowly
  expect sheet_after(keys, pause: 30ms) == slowly
}

test "a question starts afresh, however soon it follows another" {
  (close, recall) = (each("\x1b", "\r"), each("\x19", "\x1f", "\x1b[A"))
  typed = "\r…ab…\x15…{close}…\r…{recall}…D…\r"
  expect holds_after(typed.replace("…", "")) == holds_after(typed)
}
