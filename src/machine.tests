// Helps tests to run the real program on a simulated machine. They need `with scenarios`.
import server/scenarios { HostProcess, becomes_true, start_command }
import ./main as program
import ./sheet { Sheet }
import ./sheet_file { to_json }
import ./strips { sheet_of }

// A sheet for a file that's already there.
pub fn old_sheet() -> Sheet { sheet_of(["a-b-"]) }

// shot.json starts with the `saved` sheet. If that's none, there's no such file.
pub fn on_machine(saved: Sheet?, scene: fn()) {
  scenarios.run(program.main, autostart: false, () => {
    if saved is some(shot) { scenarios.write_file("shot.json", to_json(shot)) }
    scene()
  })
}

// The same, with one editor already open.
pub fn editing(saved: Sheet?, scene: fn(HostProcess)) {
  on_machine(saved, () => scene(open_editor()))
}

pub fn start_editor() -> HostProcess { start_command("shot.json", has_terminal: true) }

// Starts an editor, and waits for it to show its sheet.
pub fn open_editor() -> HostProcess {
  editor = start_editor()
  expect shows(editor, "Frame")
  editor
}

pub fn shows(editor: HostProcess, text: Str) -> Bool {
  becomes_true(5s, () => editor.terminal_output().contains(text))
}

// The ways to leave an editor.
pub type Departure =
  | walk_away
  | suspend
  | quit
  | print
  | interrupt
  | terminate
  | hang_up
  | end_of_input

pub fn depart(editor: HostProcess, departure: Departure) {
  match departure {
    :walk_away => {}
    :suspend => editor.type_text("\x1a")
    :quit => editor.type_text("q")
    :print => editor.type_text("P")
    :interrupt => editor.type_text("\x03")
    :terminate => editor.signal(:term)
    :hang_up => editor.signal(:hup)
    :end_of_input => editor.close_input()
  }
}

// Those that end it.
pub type FinalDeparture = Departure where it is not :walk_away | :suspend

pub table exit_code(departure: FinalDeparture, is_unsaved: Bool) -> Int {
  :terminate                  | _     => 143
  :hang_up                    | _     => 129
  _                           | true  => 1
  :interrupt or :end_of_input | false => 130
  _                           | false => 0
}
