// lanes [--print] [FILE]
//
// Edits an animation's exposure sheet on the terminal, and saves it in FILE as it changes.
import cli
import io
import json
import screen_io { ScreenIo }
import sockets
import tasks
import terminal
import extra/term_ui as ui
import ./app { App, frames_per_second }
import ./backlog { Backlog, Unsent }
import ./keyboard { Keyboard, Unread }
import ./printout
import ./sample
import ./sheet { Sheet, max_length }
import ./sheet_file { BadLength, SheetFile }
import ./view

// Edits the exposure sheet in FILE, or starts one there. With no FILE, opens a sample.
data Options {
  file: cli.File?,
  print: Bool,  // print the sheet and its counts, without editing it
}

Options is cli.Cli { file as "FILE" }

// After a signal such as SIGTERM, how long to wait for the sheet's file, and then for the terminal.
const time_to_stop = 5s

// This leaves time for the write itself, within the quarter of a second that NOTES.md promises.
const save_interval = 200ms

type Failure { message: LogLine }

// Why the last save failed, and what became of the sheet.
type Unsaved = in_spare(reason: LogLine, name: Text) | nowhere(reason: LogLine, no_spare: io.Error)

// `kept` is the sheet that was last read from the file or saved in it. It's none if there's no file
// yet, or if a failed save has replaced that sheet. The sample has no file.
type Editor {
  app: App,
  file: SheetFile?,
  kept: Sheet?,
  save_error: Text? = none,
  // When the changes that aren't saved yet have to be.
  save_due: MonotonicTime = MonotonicTime.distant_past(),
  unsaved: Unsaved? = none,
}

fn open(path: Path) -> (SheetFile?, Sheet?) {
  {
    file = SheetFile.open(path)
    (file, file.contents())
  } catch e {
    fail Failure {
      message: match e {
        io.Error(problem) => "can't read the sheet: {problem}"
        json.Error(problem) => "that file doesn't hold a valid sheet: {problem}"
        BadLength(_) =>
          "that file doesn't hold a valid sheet: a shot has 1 to 86,400 frames (an hour)"
      },
    }
  }
}

// A new file is only made once there's a change.
fn Editor.has_changes(self) -> Bool {
  @app.has_been_edited() and (@kept != @app.sheet or @file?.is_in_doubt() == true)
}

fn Editor.save_changes(edit self) {
  if edit @file is some(file) {
    if file.settle_failed_save() { @kept = none }
    if @kept != @app.sheet { file.save(@app.sheet) }
  }

  @kept = @app.sheet
}

// A signal cancels the task, but the keys that have been read are still carried out. They can use
// up all the time that `as_cleanup` allows, so each later save gets its own.
fn even_if_canceled<E>(save: fn() fails E) {
  if tasks.is_canceled() { tasks.uncanceled(time_to_stop, save) } else { as_cleanup(save) }
}

// Editing goes on after a save fails, and the save is tried again.
fn Editor.try_to_save(edit self) {
  @save_error = none
  even_if_canceled(() => @save_changes()) catch e { @save_error = "{e}" }
}

// The interval starts again after each try, and whenever there's nothing to save.
fn Editor.save_if_due(edit self) {
  if @has_changes() {
    if Clock.monotonic() < @save_due { return }
    @try_to_save()
  }

  @save_due = Clock.monotonic() + save_interval
}

fn autosave(edit editor: Editor) {
  // No timer runs while keys are waiting, or while the program is suspended. Each key is passed on.
  ui.intercept_keys(event => {
    editor.save_if_due()
    if event is :key(:char('z'), :ctrl) and editor.has_changes() { editor.try_to_save() }
    false
  })

  if not editor.has_changes() { return }
  if editor.save_error is some(problem) { view.warning("Not saved: {problem}") }
  if ui.every("save", editor.save_due - Clock.monotonic()) { editor.save_if_due() }
}

fn Editor.save_and_confirm(edit self) {
  // This only succeeds for a changed sheet once it has been read back from its file.
  claim if succeeds and (old @app).has_been_edited() and (old @file) is not none {
    last SheetFile.confirm_holds(_, found) returned _ and found == (old @app).sheet
  }

  if not @app.has_been_edited() { return }

  // Something else may have replaced or deleted the file since the last save.
  @save_changes()
  if @file is some(file) { file.confirm_holds(@app.sheet) }
}

fn Editor.save_last(edit self) {
  claim if @unsaved is none { Editor.save_and_confirm returned _ }

  // A spare of this sheet is tried exactly when that fails.
  claim if Editor.save_and_confirm returned _ {
    SheetFile.save_spare never called
  } else {
    SheetFile.save_spare(current: (old @app).sheet) called
  }

  even_if_canceled(() => @save_and_confirm()) catch e { @unsaved = @try_spare("{e}") }
}

fn Editor.try_spare(self, reason: LogLine) -> Unsaved {
  file = @file else panic("only a file's save can fail")
  name = tasks.uncanceled(forever, () => file.save_spare(@app.sheet)) catch no_spare {
    return :nowhere(reason, no_spare)
  }

  :in_spare(reason, name)
}

fn edit_and_save(edit editor: Editor) -> ui.Ending {
  title: Text = if editor.file is some(file) { file.name() } else { "a sample, which isn't saved" }
  options = ui.Options { uses_mouse: false, uses_alt: false }
  ending = with Unread = keyboard.Input.new(), ScreenIo = Keyboard {} {
    ui.run(edit editor, options, (edit draft, edit provider) => with ui.View = edit provider {
      view.show(edit draft.app, title)
      autosave(edit draft)
    })
  }

  editor.save_last()
  ending
}

// Runs `f`, and waits for the terminal to take its output. After a signal, a terminal that stays
// frozen would block whatever came next, so the program ends here.
fn finish_drawing(f: fn() -> ui.Ending) -> ui.Ending {
  sockets.receive_signals([:term, :int, :hup, :quit], signals => {
    ending = f()
    if backlog.wait_until_sent() { return ending }
    tasks.uncanceled(forever, () => {
      if not backlog.wait_until_sent(time_to_stop) and signals.next(wait: 0s) is some(signal) {
        Signals.exit_with_signal(signal)
        tasks.quit(1)
      }
    })

    ending
  })
}

// The last save comes before the terminal is put back, since that waits for it to take output. Any
// time limit on a signal here could end the program in the middle of that save.
fn run_on_screen(edit editor: Editor) -> ui.Ending {
  (ending, received) = terminal.full_screen(forever, screen => {
    with ScreenIo = screen.io(), Unsent = backlog.Output.new() {
      backlog.send_while(() => with ScreenIo = Backlog {} {
        finish_drawing(() => edit_and_save(edit editor))
      })
    }
  })

  // If a signal stopped the program, it exits by that signal once main has returned.
  if received is some(signal) { Signals.exit_with_signal(signal) }
  ending
}

fn fail_if_unsaved(editor: Editor) {
  unsaved = editor.unsaved else return
  match unsaved {
    :in_spare(reason, name) => fail Failure {
      message: "can't save the sheet, so it's in {name} instead: {reason}",
    }
    :nowhere(reason, no_spare) => {
      Console.print(sheet_file.to_printable_json(editor.app.sheet))
      Log.line("lanes: can't save a spare: {no_spare}")
      fail Failure {
        message: "can't save the sheet, so its file's text is printed above: {reason}",
      }
    }
  }
}

fn print_sheet(shot: Sheet) {
  proved require shot.length <= max_length

  io.with_stdout(add => printout.write(shot, line => add("{line}\n"))) catch e {
    if e.reason is not :closed { fail Failure { message: "can't print the sheet: {e}" } }
  }
}

fn edit_sheet(file: SheetFile?, saved: Sheet?) -> u8 {
  proved require if saved is some(shot) { shot.length <= max_length }
  claim if succeeds { Editor.save_and_confirm returned _ }

  opened = saved else Sheet.new(2 * frames_per_second, "Layer 1")
  var editor = Editor { app: App.new(opened), file, kept: saved }
  ending = run_on_screen(edit editor) catch e {
    fail_if_unsaved(editor)
    fail Failure { message: "can't use the terminal: {e}" }
  }

  fail_if_unsaved(editor)
  if editor.app.prints_on_exit { print_sheet(editor.app.sheet) }
  match ending {
    :quit => 0
    :interrupted => 130  // as a shell reports Ctrl-C
  }
}

fn run(options: Options) -> u8 {
  (file, saved) = if options.file is some(named) {
    open(named.path())
  } else {
    (none, sample.bouncing_ball())
  }

  if options.print {
    print_sheet(saved else fail Failure { message: "can't print the sheet: there's no such file" })
    return 0
  }

  edit_sheet(file, saved)
}

fn main() -> u8 {
  options = cli.read<Options>("lanes") catch e { return cli.report(e) }
  run(options) catch failure { io.report(1, "lanes: {failure.message}") }
}
