// Keeps a sheet in a JSON file.
import file_changes { Snapshot }
import io
import json
import ./sheet { Sheet, max_length }

pub type SheetFile {
  path: Path,
  // What the file held when it was last read or written.
  seen: Frozen<Snapshot>,
  // The sheet that was last read or saved. It's none if there's no file yet, or if a failed save
  // has replaced that sheet.
  pub readonly saved: Sheet?,
  // A save can fail after it has replaced the file, so the file may hold this instead.
  unconfirmed: Frozen<Snapshot>? = none,
}

// The file needn't exist yet.
pub fn SheetFile.open(path: Path) -> SheetFile {
  claim if succeeds and result.saved is some(shot) { shot.length <= max_length }

  seen = Frozen.of(file_changes.snapshot(path))
  SheetFile { path, saved: sheet_in(seen.value), seen }
}

pub fn SheetFile.name(self) -> Text { "{@path.display()}" }

pub data BadLength {}

// Returns none if there's no file yet. Reading a sheet tests the claims of its types, so a file
// that breaks a rule is refused.
fn sheet_in(file: Snapshot) -> Sheet? {
  // A length can be too large to read at all.
  shot = json.decode_saved<Sheet>(try file.bytes) catch e {
    if e.path == "length" and e.cause is :invalid { fail BadLength {} }
    fail e
  }

  if shot.length > max_length { fail BadLength {} }
  shot
}

// This goes by what has been read and written, and doesn't look at the file again.
pub fn SheetFile.is_up_to_date(self, current: Sheet) -> Bool {
  @saved == current and @unconfirmed is none
}

// Writes the sheet, unless it's the one that was last read or saved.
pub fn SheetFile.save(edit self, current: Sheet) {
  @settle_failed_save()
  if @saved != current { @write(current) }
  @saved = current
}

// Fails if something else has changed the file, so as not to erase that work.
fn SheetFile.write(edit self, current: Sheet) {
  text = to_json(current)
  attempt = Frozen.of(Snapshot { bytes: copy text.bytes })
  @unconfirmed = attempt
  @seen.replace_if_unchanged(@path, text, mode: 0o666)  // Without a mode, a new file is private.
  (@seen, @unconfirmed) = (attempt, none)
}

// Finds out whether a save that failed did replace the file, so that the next doesn't take that for
// somebody else's work.
fn SheetFile.settle_failed_save(edit self) {
  attempt = @unconfirmed else return
  if file_changes.snapshot(@path).bytes == attempt.bytes { (@seen, @saved) = (attempt, none) }
  @unconfirmed = none
}

// Saves the sheet beside the file, under the first spare name that's free, and returns that name.
pub fn SheetFile.save_spare(self, current: Sheet) -> Text {
  // That call refuses any name that's taken, so a spare never replaces anything.
  claim never uses files except [io.save_new_private]
  claim if succeeds { io.save_new_private returned _ }

  text = to_json(current)
  var number = 1
  loop {
    spare: Path = if number == 1 { "{@path}.unsaved" } else { "{@path}.unsaved-{number}" }
    number += 1
    io.save_new_private(spare, text) catch io.Error { reason: :exists, .. } { continue }
    return spare.display()
  }
}

// What has become of a file that no longer holds its sheet.
pub type Loss = deleted | changed

Loss is Shown {
  fn text(self) -> LogLine { "something else has {@name} the file" }
}

// Reads the file again, and fails unless it holds this sheet, however that's laid out.
pub fn SheetFile.confirm_holds(self, current: Sheet) {
  bytes = file_changes.snapshot(@path).bytes else fail Loss.deleted
  found = json.decode_saved<Sheet>(bytes) catch _ { fail Loss.changed }
  if found != current { fail Loss.changed }
}

pub fn to_json(current: Sheet) -> Text {
  compact = json.encode_deep(current) catch _ { panic("max_cycle_depth keeps a sheet shallow") }
  json.pretty(compact) + "\n"
}

// The same JSON, for a terminal. JSON only has to escape the ASCII controls, so this escapes the
// rest of what a name could use to send commands. Its only line breaks are between values.
pub fn to_printable_json(current: Sheet) -> Text {
  var printable = ""
  for char in to_json(current).chars {
    if char == '\n' or not char.is_unsafe_to_print() {
      printable.push_char(char)
    } else {
      for unit in "{char}".to_utf16() { printable.add("\\u{unit.hex(4)}") }
    }
  }

  printable
}
