// The app together with its file, and the rules for when its sheet is saved.
import io
import tasks
import extra/term_ui as ui
import ./app { App }
import ./sheet { Sheet }
import ./sheet_file { SheetFile }
import ./view

// After a signal such as SIGTERM, how long to wait for the sheet's file, and then for the terminal.
pub const time_to_stop = 5s

// This leaves time for the write itself, within the quarter of a second that NOTES.md promises.
const save_interval = 200ms

// Why the last save failed, and what became of the sheet.
pub type Unsaved =
  | in_spare(reason: LogLine, name: Text)
  | nowhere(reason: LogLine, no_spare: io.Error)

// `kept` is the sheet that was last read from the file or saved in it. It's none if there's no file
// yet, or if a failed save has replaced that sheet. The sample has no file.
pub data Editor {
  app: App,
  file: SheetFile?,
  kept: Sheet?,
  save_error: Text? = none,
  // When the changes that aren't saved yet have to be.
  save_due: MonotonicTime = MonotonicTime.distant_past(),
  unsaved: Unsaved? = none,
}

// A new file is only made once there's a change.
fn Editor.has_changes(self) -> Bool {
  @app.has_been_edited() and (@kept != @app.sheet or @file?.is_in_doubt() == true)
}

fn Editor.save_changes(edit self) {
  if edit @file is some(file) {
    if file.settle_failed_save() { @kept = none }
    if @kept != @app.sheet { file.save(@app.sheet) }
  }

  @kept = @app.sheet
}

// A signal cancels the task, but the keys that have been read are still carried out. They can use
// up all the time that `as_cleanup` allows, so each later save gets its own.
fn even_if_canceled<E>(save: fn() fails E) {
  if tasks.is_canceled() { tasks.uncanceled(time_to_stop, save) } else { as_cleanup(save) }
}

// Editing goes on after a save fails, and the save is tried again.
fn Editor.try_to_save(edit self) {
  @save_error = none
  even_if_canceled(() => @save_changes()) catch e { @save_error = "{e}" }
}

// The interval starts again after each try, and whenever there's nothing to save.
fn Editor.save_if_due(edit self) {
  if @has_changes() {
    if Clock.monotonic() < @save_due { return }
    @try_to_save()
  }

  @save_due = Clock.monotonic() + save_interval
}

pub fn autosave(edit editor: Editor) {
  // No timer runs while keys are waiting, or while the program is suspended. Each key is passed on.
  ui.intercept_keys(event => {
    editor.save_if_due()
    if event is :key(:char('z'), :ctrl) and editor.has_changes() { editor.try_to_save() }
    false
  })

  if not editor.has_changes() { return }
  if editor.save_error is some(problem) { view.warning("Not saved: {problem}") }
  if ui.every("save", editor.save_due - Clock.monotonic()) { editor.save_if_due() }
}

pub fn Editor.save_and_confirm(edit self) {
  // This only succeeds for a changed sheet once it has been read back from its file.
  claim if succeeds and (old @app).has_been_edited() and (old @file) is not none {
    last SheetFile.confirm_holds(_, found) returned _ and found == (old @app).sheet
  }

  if not @app.has_been_edited() { return }

  // Something else may have replaced or deleted the file since the last save.
  @save_changes()
  if @file is some(file) { file.confirm_holds(@app.sheet) }
}

pub fn Editor.save_last(edit self) {
  claim if @unsaved is none { Editor.save_and_confirm returned _ }

  // A spare of this sheet is tried exactly when that fails.
  claim if Editor.save_and_confirm returned _ {
    SheetFile.save_spare never called
  } else {
    SheetFile.save_spare(current: (old @app).sheet) called
  }

  even_if_canceled(() => @save_and_confirm()) catch e { @unsaved = @try_spare("{e}") }
}

fn Editor.try_spare(self, reason: LogLine) -> Unsaved {
  file = @file else panic("only a file's save can fail")
  name = tasks.uncanceled(forever, () => file.save_spare(@app.sheet)) catch no_spare {
    return :nowhere(reason, no_spare)
  }

  :in_spare(reason, name)
}
