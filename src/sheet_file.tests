// Runs the real program on a simulated machine, beside other copies of itself and among faults.
import sim
import tasks
import server/scenarios { becomes_true, read_file }
import ./machine {
  Departure, depart, editing, old_sheet, on_machine, open_editor, shows, start_editor,
}
import ./strips { sheet_of }
import ./typing { new_sheet, sheet_after }

with scenarios

test "of two editors on one file, the second to save doesn't erase the first's work" {
  on_machine(none, () => {
    first = start_editor()
    second = start_editor()
    expect shows(first, "Frame") and shows(second, "Frame")

    first.type_text("L2\r\ra\rq")
    second.type_text("L2\r\rb\rq")
    codes = (first.wait_for_exit(5s), second.wait_for_exit(5s))
    expect codes == (0, 1) or codes == (1, 0)
    saved = json.decode_saved<Sheet>(read_file("shot.json") else panic("neither saved"))
    expect saved.picture_at(1) == if codes.0 == 0 { ["a"] } else { ["b"] }
  })
}

test "a crash or a failing disk leaves a whole sheet, from before a change or after it" {
  on_machine(old_sheet(), () => {
    var code: Int? = none
    simulate(() => {
      editor = start_editor()
      _ = shows(editor, "Frame")
      editor.type_text("+")
      _ = tasks.sleep(1s)
      editor.type_text("q")
      code = editor.wait_for_exit(1m)
    })

    saved = json.decode_saved<Sheet>(read_file("shot.json") else panic("the file is gone"))
    expect saved == sheet_of(["a--b"]) or (code != 0 and saved == old_sheet())
  })
}

test "a change that's undone isn't left in the file, even if its save seemed to fail" {
  on_machine(old_sheet(), () => {
    var code: Int? = none
    simulate(() => {
      editor = start_editor()
      _ = shows(editor, "Frame")
      for key in ["+", "u", "q"] {
        editor.type_text(key)
        _ = tasks.sleep(1s)
      }

      code = editor.wait_for_exit(1m)
    })

    saved = json.decode_saved<Sheet>(read_file("shot.json") else panic("the file is gone"))
    expect saved == old_sheet() or (code != 0 and saved == sheet_of(["a--b"]))
  })
}

test "saving carries on after a save that replaced the file and then failed" {
  (key, strip) = each(("j", "a--b"), ("u", "a-b-"), ("p", "A--b"))
  on_machine(old_sheet(), () => {
    simulate(replay: "error(Disk.close, 1, failed(other))", () => {
      editor = open_editor()
      editor.type_text("+")
      expect shows(editor, "Not saved")
      editor.type_text("{key}q")
      expect editor.wait_for_exit(1m) == 0
    })

    expect read_file("shot.json") == to_json(sheet_of([strip]))
  })
}

test "a change is saved within a quarter of a second, even while keys keep coming" {
  editing(old_sheet(), editor => {
    editor.type_text("+")
    for key in "jkjkj".chars {
      _ = tasks.sleep(50ms)
      editor.type_text("{key}")
    }

    expect read_file("shot.json") == to_json(sheet_of(["a--b"]))
  })
}

test "a file that something else has changed is left alone, and the screen says so" {
  keys = each("q", "uq")
  editing(old_sheet(), editor => {
    scenarios.write_file("shot.json", to_json(sheet_of(["z---"])))
    editor.type_text("+")
    expect shows(editor, "Not saved")

    _ = tasks.sleep(1s)  // The save is tried again meanwhile.
    editor.type_text(keys)
    expect editor.wait_for_exit(5s) == 1
    expect read_file("shot.json") == to_json(sheet_of(["z---"]))
  })
}

test "a change is saved before Ctrl-Z suspends the editor" {
  editing(old_sheet(), editor => {
    editor.type_text("+\x1a")
    _ = tasks.sleep(1s)
    expect read_file("shot.json") == to_json(sheet_of(["a--b"]))
  })
}

// Some of these leave a question or the list of keys open.
const editing_keys = "+-JKnxpuUjk?r\r"

test "however the editor is left, the file has every change" (strokes: List<(u8, u8)>) {
  departure = each(Departure.all)
  editing(old_sheet(), editor => {
    // Even the shortest run starts with a change. Each key has time to be read before a signal.
    var typed = ""
    for (choice, pause) in [(u8(0), u8(0))] + strokes {
      key = "{Char(editing_keys[choice % editing_keys.size])}"
      editor.type_text(key)
      typed.add(key)
      _ = tasks.sleep(Duration.from_ms(20 + Int(pause)))
    }

    depart(editor, departure)
    _ = tasks.sleep(250ms)
    expect read_file("shot.json") == to_json(sheet_after(old_sheet(), typed))
  })
}

test "quitting makes a spare of a saved sheet whose file has since been replaced or deleted" {
  left: Text? = each(some(Text("\{}")), none)
  editing(none, editor => {
    editor.type_text("n")
    expect becomes_true(1s, () => read_file("shot.json") is not none)
    _ = tasks.sleep(1s)

    match left {
      some(text) => scenarios.write_file("shot.json", text)
      none => scenarios.remove_file("shot.json")
    }

    editor.type_text("q")
    expect editor.wait_for_exit(5s) == 1 and read_file("shot.json") == left
    expect read_file("shot.json.unsaved") == to_json(sheet_after(new_sheet(), "n"))
    why = if left is none { "deleted" } else { "changed" }
    expect editor.terminal_output().contains("something else has {why} the file")
  })
}

test "after only looking, quitting is quiet even if the file is gone" {
  editing(old_sheet(), editor => {
    editor.type_text("jj")
    scenarios.remove_file("shot.json")
    editor.type_text("q")
    expect editor.wait_for_exit(5s) == 0 and read_file("shot.json") is none
    expect not editor.terminal_output().contains(`"layers"`)
    expect not editor.terminal_output().contains("lanes:")
  })
}

// What the animator does, and what something else does to the file meanwhile.
type Incident = pin | draw | undo | look | pause | spoil | swap_sheet | reformat | delete
type Incidents = List<Incident> where it.size <= 12

table key_for(incident: Incident) -> Str {
  :pin  => "p"
  :draw => "n"
  :undo => "u"
  :look => "j"
  else  => ""
}

fn sheet_in_file() -> Sheet? {
  json.decode_saved<Sheet>(try read_file("shot.json")) catch _ { none }
}

fn disturb_file(incident: Incident) {
  match incident {
    :pin | :draw | :undo | :look | :pause => {}
    :spoil => scenarios.write_file("shot.json", "\{}")
    :swap_sheet => scenarios.write_file("shot.json", to_json(sheet_of(["z---"])))
    :reformat => if read_file("shot.json") is some(text) {
      scenarios.write_file("shot.json", text.replace("\n", " "))
    }
    :delete => if read_file("shot.json") is not none { scenarios.remove_file("shot.json") }
  }
}

type FinalDeparture = Departure where it is not :walk_away | :suspend

table exit_code(departure: FinalDeparture, is_unsaved: Bool) -> Int {
  :terminate                  | _     => 143
  :hang_up                    | _     => 129
  _                           | true  => 1
  :interrupt or :end_of_input | false => 130
  _                           | false => 0
}

const spare_names = ["shot.json.unsaved", "shot.json.unsaved-2", "shot.json.unsaved-3"]

test "however the editor ends, a changed sheet is in its file, or else in the first free spare" (
  incidents: Incidents,
  is_new: Bool,
  departure: FinalDeparture,
  is_taken: [Bool; 2],
) {
  opened = if is_new { new_sheet() } else { old_sheet() }
  on_machine(if is_new { none } else { opened }, () => {
    for index in 0..is_taken.size {
      if is_taken[index] { scenarios.write_file(spare_names[index], "earlier") }
    }

    editor = open_editor()

    var spares = spare_names.map(name => read_file(name))
    var typed = "", has_changed = false, is_disturbed = false
    for incident in incidents {
      editor.type_text(key_for(incident))
      typed.add(key_for(incident))
      if sheet_after(opened, typed) != opened { has_changed = true }
      disturb_file(incident)
      if incident is :spoil | :swap_sheet | :reformat | :delete { is_disturbed = true }
      _ = tasks.sleep(if incident is :pause { 1s } else { 30ms })
    }

    expect spare_names.map(name => read_file(name)) == spares
    found = read_file("shot.json")
    depart(editor, departure)
    code = editor.wait_for_exit(5s)
    mine = sheet_after(opened, typed)
    is_unsaved = has_changed and sheet_in_file() != mine
    expect code == exit_code(departure, is_unsaved)
    if is_unsaved or not has_changed { expect read_file("shot.json") == found }

    free = is_taken.find(false) else is_taken.size
    if is_unsaved { spares[free] = to_json(mine) }
    expect spare_names.map(name => read_file(name)) == spares
    expect editor.terminal_output().contains(spare_names[free]) == is_unsaved
    expect not editor.terminal_output().contains(`"layers"`)
    if is_unsaved { expect is_disturbed }
  })
}

test "editors that end together each get a spare of their own" {
  on_machine(none, () => {
    editors = spare_names.map(_ => start_editor())
    for editor in editors { expect shows(editor, "Frame") }
    scenarios.write_file("shot.json", "\{}")

    typed = ["n", "jn", "jjn"]
    for index, editor in editors { editor.type_text("{typed[index]}q") }
    for editor in editors { expect editor.wait_for_exit(5s) == 1 }

    spares = spare_names.filter_map(name => read_file(name))
    for keys in typed { expect spares.has(to_json(sheet_after(new_sheet(), keys))) }
  })
}

test "a signal doesn't end the editor before its last save, however slow that is" (
  sync_seconds: u8,
  is_spoiled: Bool,
  has_quit: Bool,
) {
  departure = each(Departure.terminate, :hang_up)
  editing(none, editor => {
    if is_spoiled { disturb_file(:spoil) }
    scenarios.set_disk_fault(:slow(1s * Int(sync_seconds) + 1s))
    editor.type_text(if has_quit { "nq" } else { "n" })
    _ = tasks.sleep(100ms)
    depart(editor, departure)

    expect editor.wait_for_exit(1h) == exit_code(departure, is_spoiled)
    mine = to_json(sheet_after(new_sheet(), "n"))
    expect read_file("shot.json") == mine or read_file("shot.json.unsaved") == mine
  })
}
