// What ends up in the file or in a spare, beside other editors and among faults.
import sim
import tasks
import server/scenarios { becomes_true, read_file }
import ./machine {
  FinalDeparture, depart, editing, exit_code, old_sheet, on_machine, open_editor, shows,
  start_editor,
}
import ./strips { sheet_of }
import ./typing { new_sheet, sheet_after }

with scenarios

test "of two editors on one file, the second to save doesn't erase the first's work" {
  on_machine(none, () => {
    first = start_editor()
    second = start_editor()
    expect shows(first, "Frame") and shows(second, "Frame")

    first.type_text("L2\r\ra\rq")
    second.type_text("L2\r\rb\rq")
    codes = (first.wait_for_exit(5s), second.wait_for_exit(5s))
    expect codes == (0, 1) or codes == (1, 0)
    saved = json.decode_saved<Sheet>(read_file("shot.json") else panic("neither saved"))
    expect saved.picture_at(1) == if codes.0 == 0 { ["a"] } else { ["b"] }
  })
}

test "a crash or a failing disk leaves a whole sheet, from before a change or after it" {
  on_machine(old_sheet(), () => {
    var code: Int? = none
    simulate(() => {
      editor = start_editor()
      _ = shows(editor, "Frame")
      editor.type_text("+")
      _ = tasks.sleep(1s)
      editor.type_text("q")
      code = editor.wait_for_exit(1m)
    })

    saved = json.decode_saved<Sheet>(read_file("shot.json") else panic("the file is gone"))
    expect saved == sheet_of(["a--b"]) or (code != 0 and saved == old_sheet())
  })
}

test "a change that's undone isn't left in the file, even if its save seemed to fail" {
  on_machine(old_sheet(), () => {
    var code: Int? = none
    simulate(() => {
      editor = start_editor()
      _ = shows(editor, "Frame")
      for key in ["+", "u", "q"] {
        editor.type_text(key)
        _ = tasks.sleep(1s)
      }

      code = editor.wait_for_exit(1m)
    })

    saved = json.decode_saved<Sheet>(read_file("shot.json") else panic("the file is gone"))
    expect saved == old_sheet() or (code != 0 and saved == sheet_of(["a--b"]))
  })
}

test "saving carries on after a save that replaced the file and then failed" {
  (key, strip) = each(("j", "a--b"), ("u", "a-b-"), ("p", "A--b"))
  on_machine(old_sheet(), () => {
    simulate(replay: "error(Disk.close, 1, failed(other))", () => {
      editor = open_editor()
      editor.type_text("+")
      expect shows(editor, "Not saved")
      editor.type_text("{key}q")
      expect editor.wait_for_exit(1m) == 0
    })

    expect read_file("shot.json") == to_json(sheet_of([strip]))
  })
}

test "a file that something else has changed is left alone, and the screen says so" {
  keys = each("q", "uq")
  editing(old_sheet(), editor => {
    scenarios.write_file("shot.json", to_json(sheet_of(["z---"])))
    editor.type_text("+")
    expect shows(editor, "Not saved")

    _ = tasks.sleep(1s)  // The save is tried again meanwhile.
    editor.type_text(keys)
    expect editor.wait_for_exit(5s) == 1
    expect read_file("shot.json") == to_json(sheet_of(["z---"]))
  })
}

test "quitting makes a spare of a saved sheet whose file has since been replaced or deleted" {
  left: Text? = each(some(Text("\{}")), none)
  editing(none, editor => {
    editor.type_text("n")
    expect becomes_true(1s, () => read_file("shot.json") is not none)
    _ = tasks.sleep(1s)

    match left {
      some(text) => scenarios.write_file("shot.json", text)
      none => scenarios.remove_file("shot.json")
    }

    editor.type_text("q")
    expect editor.wait_for_exit(5s) == 1 and read_file("shot.json") == left
    expect read_file("shot.json.unsaved") == to_json(sheet_after(new_sheet(), "n"))
    why = if left is none { "deleted" } else { "changed" }
    expect editor.terminal_output().contains("something else has {why} the file")
  })
}

// What the animator does, and what something else does to the file meanwhile.
type Incident = pin | draw | undo | look | pause | spoil | swap_sheet | reformat | delete
type Incidents = List<Incident> where it.size <= 12

table key_for(incident: Incident) -> Str {
  :pin  => "p"
  :draw => "n"
  :undo => "u"
  :look => "j"
  else  => ""
}

fn sheet_in_file() -> Sheet? {
  json.decode_saved<Sheet>(try read_file("shot.json")) catch _ { none }
}

fn disturb_file(incident: Incident) {
  match incident {
    :pin | :draw | :undo | :look | :pause => {}
    :spoil => scenarios.write_file("shot.json", "\{}")
    :swap_sheet => scenarios.write_file("shot.json", to_json(sheet_of(["z---"])))
    :reformat => if read_file("shot.json") is some(text) {
      scenarios.write_file("shot.json", text.replace("\n", " "))
    }
    :delete => if read_file("shot.json") is not none { scenarios.remove_file("shot.json") }
  }
}

const spare_names = ["shot.json.unsaved", "shot.json.unsaved-2", "shot.json.unsaved-3"]

test "however the editor ends, a changed sheet is in its file, or else in the first free spare" (
  incidents: Incidents,
  is_new: Bool,
  departure: FinalDeparture,
  is_taken: [Bool; 2],
) {
  opened = if is_new { new_sheet() } else { old_sheet() }
  on_machine(if is_new { none } else { opened }, () => {
    for index in 0..is_taken.size {
      if is_taken[index] { scenarios.write_file(spare_names[index], "earlier") }
    }

    editor = open_editor()

    var spares = spare_names.map(name => read_file(name))
    var typed = "", has_changed = false, is_disturbed = false
    for incident in incidents {
      editor.type_text(key_for(incident))
      typed.add(key_for(incident))
      if sheet_after(opened, typed) != opened { has_changed = true }
      disturb_file(incident)
      if incident is :spoil | :swap_sheet | :reformat | :delete { is_disturbed = true }
      _ = tasks.sleep(if incident is :pause { 1s } else { 30ms })
    }

    expect spare_names.map(name => read_file(name)) == spares
    found = read_file("shot.json")
    depart(editor, departure)
    code = editor.wait_for_exit(5s)
    mine = sheet_after(opened, typed)
    is_unsaved = has_changed and sheet_in_file() != mine
    expect code == exit_code(departure, is_unsaved)
    if is_unsaved or not has_changed { expect read_file("shot.json") == found }

    free = is_taken.find(false) else is_taken.size
    if is_unsaved { spares[free] = to_json(mine) }
    expect spare_names.map(name => read_file(name)) == spares
    expect editor.terminal_output().contains(spare_names[free]) == is_unsaved
    expect not editor.terminal_output().contains(`"layers"`)
    if is_unsaved { expect is_disturbed }
  })
}

test "editors that end together each get a spare of their own" {
  on_machine(none, () => {
    editors = spare_names.map(_ => start_editor())
    for editor in editors { expect shows(editor, "Frame") }
    scenarios.write_file("shot.json", "\{}")

    typed = ["n", "jn", "jjn"]
    for index, editor in editors { editor.type_text("{typed[index]}q") }
    for editor in editors { expect editor.wait_for_exit(5s) == 1 }

    spares = spare_names.filter_map(name => read_file(name))
    for keys in typed { expect spares.has(to_json(sheet_after(new_sheet(), keys))) }
  })
}
