// Keeps a sheet in a JSON file.
import file_changes { Snapshot }
import json
import ./sheet { Sheet }

// `seen` is what the file held when it was last read or written.
pub type SheetFile { path: Path, seen: Frozen<Snapshot> }

pub fn SheetFile.open(path: Path) -> SheetFile {
  SheetFile { path, seen: Frozen.of(file_changes.snapshot(path)) }
}

pub fn SheetFile.name(self) -> Text { "{@path.display()}" }

// Returns none if there's no file yet. Reading a sheet tests the claims of its types, so a file
// that breaks a rule is refused.
pub fn SheetFile.contents(self) -> Sheet? { json.decode_saved<Sheet>(try @seen.bytes) }

// Fails if something else has changed the file, so as not to erase that work.
pub fn SheetFile.save(edit self, current: Sheet) {
  text = to_json(current)
  @seen.replace_if_unchanged(@path, text)
  @seen = Frozen.of(Snapshot { bytes: text.into_bytes() })
}

pub fn to_json(current: Sheet) -> Text {
  compact = json.encode_deep(current) catch _ { panic("max_cycle_depth keeps a sheet shallow") }
  json.pretty(compact) + "\n"
}
