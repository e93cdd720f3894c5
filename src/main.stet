// lanes [--print] [FILE]
//
// Edits an animation's exposure sheet on the terminal, and saves it in FILE as it changes.
import cli
import io
import json
import system
import ./app { App, frames_per_second }
import ./editor { Editor }
import ./full_screen
import ./printout
import ./sample
import ./sheet { Sheet, max_length }
import ./sheet_file { BadLength, SheetFile }
import ./wording

// Edits the exposure sheet in FILE, or starts one there. With no FILE, opens a sample.
data Options {
  file: cli.File?,
  print: Bool,  // print the sheet and its counts, without editing it
}

Options is cli.Cli { file as "FILE" }

type Failure { message: LogLine }

// Where the sheet comes from.
type Source = sample | new_file(SheetFile) | old_file(SheetFile, Sheet)

fn open(path: Path) -> Source {
  file = SheetFile.open(path) catch e {
    fail Failure {
      message: match e {
        io.Error(problem) => "can't read the sheet: {problem}"
        json.Error(problem) => "that file doesn't hold a valid sheet: {problem}"
        BadLength(_) => {
          limit = system.unquoted_line(wording.longest_shot)
          "that file doesn't hold a valid sheet: a shot has 1 to {limit}"
        }
      },
    }
  }

  saved = file.saved else return :new_file(file)
  :old_file(file, saved)
}

fn fail_if_unsaved(editor: Editor) {
  unsaved = editor.unsaved else return
  match unsaved {
    :in_spare(reason, name) => fail Failure {
      message: "can't save the sheet, so it's in {name} instead: {reason}",
    }
    :nowhere(reason, no_spare) => {
      Console.print(sheet_file.to_printable_json(editor.app.sheet))
      Log.line("lanes: can't save a spare: {no_spare}")
      fail Failure {
        message: "can't save the sheet, so its file's text is printed above: {reason}",
      }
    }
  }
}

fn print_sheet(shot: Sheet) {
  proved require shot.length <= max_length

  io.with_stdout(add => printout.write(shot, line => add("{line}\n"))) catch e {
    if e.reason is not :closed { fail Failure { message: "can't print the sheet: {e}" } }
  }
}

// Returns the exit code.
fn edit_sheet(source: Source) -> u8 {
  proved require if source is :old_file(_, saved) { saved.length <= max_length }
  claim if succeeds { Editor.save_and_confirm returned _ }

  var editor = match source {
    :sample => Editor.new(App.new(sample.bouncing_ball()), none)
    :new_file(file) => Editor.new(App.new(Sheet.new(2 * frames_per_second, "Layer 1")), file)
    :old_file(file, saved) => Editor.new(App.new(saved), file)
  }

  ending = full_screen.run(edit editor) catch e {
    fail_if_unsaved(editor)
    fail Failure { message: "can't use the terminal: {e}" }
  }

  fail_if_unsaved(editor)
  if editor.app.prints_on_exit { print_sheet(editor.app.sheet) }
  match ending {
    :quit => 0
    :interrupted => 130  // as a shell reports Ctrl-C
  }
}

fn run(options: Options) -> u8 {
  source: Source = if options.file is some(named) { open(named.path()) } else { :sample }
  if not options.print { return edit_sheet(source) }

  match source {
    :sample => print_sheet(sample.bouncing_ball())
    :new_file(_) => fail Failure { message: "can't print the sheet: there's no such file" }
    :old_file(_, saved) => print_sheet(saved)
  }

  0
}

fn main() -> u8 {
  options = cli.read<Options>("lanes") catch e { return cli.report(e) }
  run(options) catch failure { io.report(1, "lanes: {failure.message}") }
}
