// Queues what's drawn, so that a terminal that takes no output holds up neither keys nor saves.
import screen_io { ScreenIo }
import tasks

// A frame waits this long for the terminal, so that a slow one is sent fewer frames.
const frame_wait = 100ms

const changed = tasks.Notify.new()

pub type Output { text: Text = "" }

pub shared port Unsent = Output { add, is_empty, all, remove_first }

pub fn Output.new() -> Output { Output {} }
fn Output.add(edit self, more: Str) { @text.add(more) }
fn Output.is_empty(self) -> Bool { @text.is_empty() }
fn Output.all(self) -> Text { @text }
fn Output.remove_first(edit self, size: Size) { @text = copy @text[size..] }

// Wraps the terminal's provider. Use it inside `send_while`.
pub data Backlog {}

pub Backlog is ScreenIo {
  forward size, palette, is_full_screen, hold, release, read, wait_for_resize

  fn draw(self, text: Str) -> ScreenIo.draw {
    enqueue(text)
    _ = changed.wait_until(frame_wait, () => Unsent.is_empty())
    :done
  }

  fn write(self, text: Str) { enqueue(text) }

  fn suspend(self) -> ScreenIo.suspend {
    if changed.wait_until(() => Unsent.is_empty()) { ScreenIo.suspend() } else { :canceled }
  }
}

fn enqueue(text: Str) {
  Unsent.add(text)
  changed.wake_all()
}

fn keep_sending() {
  while changed.wait_until(() => not Unsent.is_empty()) {
    text = Unsent.all()
    if ScreenIo.draw(text) is not :done { return }
    Unsent.remove_first(text.size)
    changed.wake_all()
  }
}

// Sends what's queued while `f` runs. Then it blocks the program until the terminal takes the rest.
pub fn send_while<R: Plain>(f: fn() -> R) -> R {
  outcome = tasks.cancel_when(f, keep_sending)
  ScreenIo.write(Unsent.all())
  outcome
}
