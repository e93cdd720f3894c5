// Runs the real program on a simulated machine, beside other copies of itself and among faults.
import sim
import tasks
import server/scenarios { HostProcess, becomes_true, read_file, start_command }
import ./main as program
import ./strips { sheet_of }

fn shows(editor: HostProcess, text: Str) -> Bool {
  becomes_true(5s, () => editor.terminal_output().contains(text))
}

test "of two editors on one file, the second to save doesn't erase the first's work"
    with scenarios {
  scenarios.run(program.main, autostart: false, () => {
    first = start_command("shot.json", has_terminal: true)
    second = start_command("shot.json", has_terminal: true)
    expect shows(first, "Frame") and shows(second, "Frame")

    first.type_text("L2\r\ra\rq")
    second.type_text("L2\r\rb\rq")
    codes = (first.wait_for_exit(5s), second.wait_for_exit(5s))
    expect codes == (0, 1) or codes == (1, 0)
    saved = json.decode_saved<Sheet>(read_file("shot.json") else panic("neither saved"))
    expect saved.picture_at(1) == if codes.0 == 0 { ["a"] } else { ["b"] }
  })
}

test "a crash or a failing disk leaves a whole sheet, from before a change or after it"
    with scenarios {
  scenarios.run(program.main, autostart: false, () => {
    scenarios.write_file("shot.json", to_json(sheet_of(["a-b-"])))
    var code: Int? = none
    simulate(() => {
      editor = start_command("shot.json", has_terminal: true)
      _ = shows(editor, "Frame")
      editor.type_text("+")
      _ = tasks.sleep(1s)
      editor.type_text("q")
      code = editor.wait_for_exit(1m)
    })

    saved = json.decode_saved<Sheet>(read_file("shot.json") else panic("the file is gone"))
    expect saved == sheet_of(["a--b"]) or (code != 0 and saved == sheet_of(["a-b-"]))
  })
}

test "a change that's undone isn't left in the file, even if its save seemed to fail"
    with scenarios {
  scenarios.run(program.main, autostart: false, () => {
    scenarios.write_file("shot.json", to_json(sheet_of(["a-b-"])))
    var code: Int? = none
    simulate(() => {
      editor = start_command("shot.json", has_terminal: true)
      _ = shows(editor, "Frame")
      for key in ["+", "u", "q"] {
        editor.type_text(key)
        _ = tasks.sleep(1s)
      }

      code = editor.wait_for_exit(1m)
    })

    saved = json.decode_saved<Sheet>(read_file("shot.json") else panic("the file is gone"))
    expect saved == sheet_of(["a-b-"]) or (code != 0 and saved == sheet_of(["a--b"]))
  })
}

test "saving carries on after a save that replaced the file and then failed" with scenarios {
  (key, strip) = each(("j", "a--b"), ("u", "a-b-"), ("p", "A--b"))
  scenarios.run(program.main, autostart: false, () => {
    scenarios.write_file("shot.json", to_json(sheet_of(["a-b-"])))
    simulate(replay: "error(Disk.close, 1, failed(other))", () => {
      editor = start_command("shot.json", has_terminal: true)
      expect shows(editor, "Frame")
      editor.type_text("+")
      expect shows(editor, "Not saved")
      editor.type_text("{key}q")
      expect editor.wait_for_exit(1m) == 0
    })

    expect read_file("shot.json") == to_json(sheet_of([strip]))
  })
}

test "a change is saved within a quarter of a second, even while keys keep coming" with scenarios {
  scenarios.run(program.main, autostart: false, () => {
    scenarios.write_file("shot.json", to_json(sheet_of(["a-b-"])))
    editor = start_command("shot.json", has_terminal: true)
    expect shows(editor, "Frame")
    editor.type_text("+")
    for key in "jkjkj".chars {
      _ = tasks.sleep(50ms)
      editor.type_text("{key}")
    }

    expect read_file("shot.json") == to_json(sheet_of(["a--b"]))
  })
}

test "a file that something else has changed is left alone, and the screen says so" with scenarios {
  (keys, code) = each(("q", 1), ("uq", 0))
  scenarios.run(program.main, autostart: false, () => {
    scenarios.write_file("shot.json", to_json(sheet_of(["a-b-"])))
    editor = start_command("shot.json", has_terminal: true)
    expect shows(editor, "Frame")
    scenarios.write_file("shot.json", to_json(sheet_of(["z---"])))
    editor.type_text("+")
    expect shows(editor, "Not saved")

    _ = tasks.sleep(1s)  // The save is tried again meanwhile.
    editor.type_text(keys)
    expect editor.wait_for_exit(5s) == code
    expect read_file("shot.json") == to_json(sheet_of(["z---"]))
  })
}

test "a change is saved before Ctrl-Z suspends the editor" with scenarios {
  scenarios.run(program.main, autostart: false, () => {
    scenarios.write_file("shot.json", to_json(sheet_of(["a-b-"])))
    editor = start_command("shot.json", has_terminal: true)
    expect shows(editor, "Frame")
    editor.type_text("+\x1a")
    _ = tasks.sleep(1s)
    expect read_file("shot.json") == to_json(sheet_of(["a--b"]))
  })
}
