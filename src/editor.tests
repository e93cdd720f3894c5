// When the sheet is saved. Most tests run the real program on a simulated machine. Those that need
// slow keys or a frozen terminal use main.fakes instead.
import screen_io { ScreenIo }
import sim
import tasks
import terminal
import unix
import extra/term_ui as ui
import server/scenarios { read_file }
import ./machine { Departure, depart, editing, exit_code, old_sheet }
import ./main as program
import ./sheet { Sheet }
import ./sheet_file { to_json }
import ./strips { sheet_of }
import ./typing { new_sheet, sheet_after }

test "a change is saved within a quarter of a second, even while keys keep coming" with scenarios {
  editing(old_sheet(), editor => {
    editor.type_text("+")
    for key in "jkjkj".chars {
      _ = tasks.sleep(50ms)
      editor.type_text("{key}")
    }

    expect read_file("shot.json") == to_json(sheet_of(["a--b"]))
  })
}

// Keys that are typed all at once, each with how many milliseconds it takes to carry out.
type Strokes = List<(u8, u8)> where it.size <= 24

// Some of these only look, and some open a question or the list of keys.
const waiting_keys = "pp+-Jnuj?r\r"

test "a change is saved within a quarter of a second and one key, however many keys are waiting" (
  strokes: Strokes,
) with program {
  sim.set_max_delay(0ms)  // The write's own time isn't part of the promise.
  run_as_written()
  opened = old_sheet()
  Fs.files["shot.json"] = to_json(opened).into_bytes()
  var editor = Editor.new(App.new(opened), SheetFile.open("shot.json"))

  // Even the shortest run starts with a change, and Ctrl-C comes well after the last key.
  typed = [(u8(0), u8(0))] + strokes
  keys = typed.map(((choice, _)) => "{Char(waiting_keys[choice % waiting_keys.size])}")
  Stdin.after(1s, keys.join(""))
  Stdin.after(10s, "\x03")

  var keys_done = 0, last_key = 0ms, last_key_ended = Clock.monotonic()
  var unsaved_since: MonotonicTime? = none
  _ = terminal.full_screen(time_to_stop, screen => with ScreenIo = screen.io() {
    ui.run_without_undo(ui.Options {}, (edit provider) => with ui.View = edit provider {
      now = Clock.monotonic()
      if unsaved_since is some(changed) {
        key_ran_over = last_key_ended - changed >= 250ms
        expect now - changed <= 250ms + if key_ran_over { last_key } else { 0ms }
      }

      view.show(edit editor.app, "")
      autosave(edit editor)
      is_saved = Fs.files["shot.json"] == to_json(editor.app.sheet)
      unsaved_since = if is_saved { none } else { unsaved_since else now }

      // Nothing takes simulated time by itself.
      ui.intercept_keys(_ => {
        (_, ms) = typed.get(keys_done) else return false
        last_key = Duration.from_ms(Int(ms))
        _ = tasks.sleep(last_key)
        (keys_done, last_key_ended) = (keys_done + 1, Clock.monotonic())
        false
      })
    })
  })

  expect keys_done == typed.size and unsaved_since is none
}

test "a change is saved before Ctrl-Z suspends the editor" with scenarios {
  editing(old_sheet(), editor => {
    editor.type_text("+\x1a")
    _ = tasks.sleep(1s)
    expect read_file("shot.json") == to_json(sheet_of(["a--b"]))
  })
}

// Some of these leave a question or the list of keys open.
const editing_keys = "+-JKnxpuUjk?r\r"

test "however the editor is left, the file has every change" (strokes: List<(u8, u8)>)
    with scenarios {
  departure = each(Departure.all)
  editing(old_sheet(), editor => {
    // Even the shortest run starts with a change. Each key has time to be read before a signal.
    var typed = ""
    for (choice, pause) in [(u8(0), u8(0))] + strokes {
      key = "{Char(editing_keys[choice % editing_keys.size])}"
      editor.type_text(key)
      typed.add(key)
      _ = tasks.sleep(Duration.from_ms(20 + Int(pause)))
    }

    depart(editor, departure)
    _ = tasks.sleep(250ms)
    expect read_file("shot.json") == to_json(sheet_after(old_sheet(), typed))
  })
}

test "after only looking, quitting is quiet even if the file is gone" with scenarios {
  editing(old_sheet(), editor => {
    editor.type_text("jj")
    scenarios.remove_file("shot.json")
    editor.type_text("q")
    expect editor.wait_for_exit(5s) == 0 and read_file("shot.json") is none
    expect not editor.terminal_output().contains(`"layers"`)
    expect not editor.terminal_output().contains("lanes:")
  })
}

test "a signal doesn't end the editor before its last save, however slow that is" (
  sync_seconds: u8,
  is_spoiled: Bool,
  has_quit: Bool,
) with scenarios {
  departure = each(Departure.terminate, :hang_up)
  editing(none, editor => {
    if is_spoiled { scenarios.write_file("shot.json", "\{}") }
    scenarios.set_disk_fault(:slow(1s * Int(sync_seconds) + 1s))
    editor.type_text(if has_quit { "nq" } else { "n" })
    _ = tasks.sleep(100ms)
    depart(editor, departure)

    expect editor.wait_for_exit(1h) == exit_code(departure, is_spoiled)
    mine = to_json(sheet_after(new_sheet(), "n"))
    expect read_file("shot.json") == mine or read_file("shot.json.unsaved") == mine
  })
}

fn is_on_disk(mine: Sheet) -> Bool {
  ["shot.json", "shot.json.unsaved"].any(name => program.has_file(name, to_json(mine)))
}

// A terminal that takes no output from `freezes` on.
type FrozenOutput { freezes: MonotonicTime, last_sheet: Sheet }

// On a real terminal, `write` and `flush` would hold up the whole program.
fn FrozenOutput.block(self) {
  if Clock.monotonic() >= @freezes { expect is_on_disk(@last_sheet) }
}

FrozenOutput is Stdout {
  fn write(self, _data: [u8]) { @block() }

  fn flush(self) -> Stdout.flush {
    @block()
    :done
  }

  fn write_unbuffered(self, _data: [u8], _more_ms: Int) -> Stdout.write_unbuffered {
    if Clock.monotonic() < @freezes { return :done }
    if tasks.sleep(@freezes + 1h - Clock.monotonic()) is :woke { :done } else { :canceled }
  }
}

test "a terminal that takes no output holds up no save, however the editor is left" (
  strokes: Strokes,
  is_spoiled: Bool,
) with program {
  (last_key, signal) = each(
    ("q", none),
    ("P", none),
    ("\x03", none),
    ("", some(unix.SignalKind.term)),
    ("", some(:hup)),
    ("\x1a", some(:term)),
  )
  sim.set_max_delay(0ms)  // The write's own time isn't part of the promise.
  run_as_written()
  opened = old_sheet()
  Fs.files["shot.json"] = to_json(opened).into_bytes()

  // Even the shortest run starts with a change.
  var typed = "", at = 1s
  for (choice, pause) in [(u8(0), u8(0))] + strokes {
    key = "{Char("p+-Jnujk"[choice % 8])}"
    at += Duration.from_ms(Int(pause))
    Stdin.after(at, key)
    typed.add(key)
  }

  mine = sheet_after(opened, typed)
  if not last_key.is_empty() { Stdin.after(at, last_key) }
  if signal is some(kind) { Signals.after(at + 150ms, kind) }

  output = FrozenOutput { freezes: Clock.monotonic() + 500ms, last_sheet: mine }

  // This runs in a task, since after a signal the program ends by `tasks.quit`.
  tasks.each_index(1, _ => {
    _ = tasks.all(
      () => with Stdout = output { program.main() },
      () => {
        _ = tasks.sleep(500ms)
        if is_spoiled { Fs.write_file("shot.json", "\{}") }
        _ = tasks.sleep(at)
        expect is_on_disk(mine)
      },
    )
  })

  expect is_on_disk(mine) and Signals.exit_signal == signal
}
