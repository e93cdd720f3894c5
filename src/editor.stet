// The app together with its file, and the rules for when its sheet is saved.
import io
import tasks
import extra/term_ui as ui
import ./app { App }
import ./sheet_file { SheetFile }
import ./view

// After a signal such as SIGTERM, how long to wait for the sheet's file, and then for the terminal.
pub const time_to_stop = 5s

// This leaves time for the write itself, within the quarter of a second that NOTES.md promises.
const save_interval = 200ms

// Why the last save failed, and what became of the sheet.
pub type Unsaved =
  | in_spare(reason: LogLine, name: Text)
  | nowhere(reason: LogLine, no_spare: io.Error)

pub type Editor {
  pub app: App,
  // The sample has no file.
  pub readonly file: SheetFile?,
  autosave_error: Text? = none,
  // When the changes that aren't saved yet have to be.
  autosave_due: MonotonicTime = MonotonicTime.distant_past(),
  pub readonly unsaved: Unsaved? = none,
}

pub fn Editor.new(take app: App, take file: SheetFile?) -> Editor { Editor { app, file } }

// A new file is only made once there's a change.
fn Editor.needs_saving(self) -> Bool {
  @app.has_been_edited() and @file is some(file) and not file.is_up_to_date(@app.sheet)
}

// A signal cancels the task, but the keys that have been read are still carried out. They can use
// up all the time that `as_cleanup` allows, so each later save gets its own.
fn even_if_canceled<E>(save: fn() fails E) {
  if tasks.is_canceled() { tasks.uncanceled(time_to_stop, save) } else { as_cleanup(save) }
}

// If this fails, editing goes on with a warning, and it's tried again.
fn Editor.autosave_now(edit self) {
  edit file = @file else return
  @autosave_error = none
  even_if_canceled(() => file.save(@app.sheet)) catch e { @autosave_error = "{e}" }
}

// The interval starts again after each try, and whenever there's nothing to save.
fn Editor.autosave_if_due(edit self) {
  if @needs_saving() {
    if Clock.monotonic() < @autosave_due { return }
    @autosave_now()
  }

  @autosave_due = Clock.monotonic() + save_interval
}

// Saves while the sheet is being edited. Call it each time that the screen is drawn.
pub fn autosave(edit editor: Editor) {
  // No timer runs while keys are waiting, or while the program is suspended. Each key is passed on.
  ui.intercept_keys(event => {
    editor.autosave_if_due()
    if event is :key(:char('z'), :ctrl) and editor.needs_saving() { editor.autosave_now() }
    false
  })

  if not editor.needs_saving() { return }
  if editor.autosave_error is some(problem) { view.warning("Not saved: {problem}") }
  if ui.every("save", editor.autosave_due - Clock.monotonic()) { editor.autosave_if_due() }
}

pub fn Editor.save_and_confirm(edit self) {
  // This only succeeds for a changed sheet once it has been read back from its file.
  claim if succeeds and (old @app).has_been_edited() and (old @file) is not none {
    last SheetFile.confirm_holds(_, found) returned _ and found == (old @app).sheet
  }

  if not @app.has_been_edited() { return }
  edit file = @file else return
  file.save(@app.sheet)

  // Something else may have replaced or deleted the file since it was last written.
  file.confirm_holds(@app.sheet)
}

// The save when editing is over. If it fails, `unsaved` says what became of the sheet.
pub fn Editor.save_last(edit self) {
  claim if @unsaved is none { Editor.save_and_confirm returned _ }

  // A spare of this sheet is tried exactly when that fails.
  claim if Editor.save_and_confirm returned _ {
    SheetFile.save_spare never called
  } else {
    SheetFile.save_spare(current: (old @app).sheet) called
  }

  even_if_canceled(() => @save_and_confirm()) catch e { @unsaved = @try_spare("{e}") }
}

fn Editor.try_spare(self, reason: LogLine) -> Unsaved {
  file = @file else panic("only a file's save can fail")
  name = tasks.uncanceled(forever, () => file.save_spare(@app.sheet)) catch no_spare {
    return :nowhere(reason, no_spare)
  }

  :in_spare(reason, name)
}
