// Runs the editor on the terminal, and sees that it ends in good order, even after a signal.
import screen_io { ScreenIo }
import sockets { SignalQueue }
import tasks
import terminal
import extra/term_ui as ui
import ./backlog { Backlog, Unsent }
import ./editor { Editor, autosave, time_to_stop }
import ./keyboard { Keyboard, Unread }
import ./view

// The last save comes before the terminal is put back, since that waits for it to take output. Any
// time limit on a signal here could end the program in the middle of that save.
pub fn run(edit editor: Editor) -> ui.Ending {
  (ending, received) = terminal.full_screen(forever, screen => {
    with ScreenIo = screen.io(), Unsent = backlog.Output.new() {
      backlog.send_while(() => with ScreenIo = Backlog {} {
        sockets.receive_signals([:term, :int, :hup, :quit], signals => {
          ended = take_keys(edit editor)
          editor.save_last()
          wait_for_terminal(signals)
          ended
        })
      })
    }
  })

  // If a signal stopped the program, it exits by that signal once main has returned.
  if received is some(signal) { Signals.exit_with_signal(signal) }
  ending
}

// Shows the sheet and carries out keys, until one of them or a signal ends that.
fn take_keys(edit editor: Editor) -> ui.Ending {
  title: Text = if editor.file is some(file) { file.name() } else { "a sample, which isn't saved" }
  options = ui.Options { uses_mouse: false, uses_alt: false }
  with Unread = keyboard.Input.new(), ScreenIo = Keyboard {} {
    ui.run(edit editor, options, (edit draft, edit provider) => with ui.View = edit provider {
      view.show(edit draft.app, title)
      autosave(edit draft)
    })
  }
}

// Waits for the terminal to take what has been drawn. After a signal, one that stays frozen would
// block whatever came next, so the program ends here.
fn wait_for_terminal(signals: SignalQueue) {
  if backlog.wait_until_sent() { return }
  tasks.uncanceled(forever, () => {
    if not backlog.wait_until_sent(time_to_stop) and signals.next(wait: 0s) is some(signal) {
      Signals.exit_with_signal(signal)
      tasks.quit(1)
    }
  })
}
