// Queues what's drawn, so that a terminal that takes no output holds up neither keys nor saves.
import screen_io { ScreenIo }
import tasks

// A frame waits this long for the terminal, so that a slow one is sent fewer frames.
const frame_wait = 100ms

const changed = tasks.Notify.new()

pub type Output { text: Text = "", is_finished: Bool = false }

pub shared port Unsent = Output { add, is_empty, all, remove_first, finish, has_finished }

pub fn Output.new() -> Output { Output {} }
fn Output.add(edit self, more: Str) { @text.add(more) }
fn Output.is_empty(self) -> Bool { @text.is_empty() }
fn Output.all(self) -> Text { @text }
fn Output.remove_first(edit self, size: Size) { @text = copy @text[size..] }
fn Output.finish(edit self) { @is_finished = true }
fn Output.has_finished(self) -> Bool { @is_finished }

// Wraps the terminal's provider. Use it inside `send_while`.
pub data Backlog {}

pub Backlog is ScreenIo {
  forward size, palette, is_full_screen, hold, release, read, wait_for_resize

  fn draw(self, text: Str) -> ScreenIo.draw {
    enqueue(text)
    _ = wait_until_sent(frame_wait)
    :done
  }

  fn write(self, text: Str) { enqueue(text) }

  fn suspend(self) -> ScreenIo.suspend {
    if wait_until_sent() { ScreenIo.suspend() } else { :canceled }
  }
}

fn enqueue(text: Str) {
  Unsent.add(text)
  changed.wake_all()
}

// Returns false if the time runs out first, or the task is canceled.
pub fn wait_until_sent(timeout: Duration = forever) -> Bool {
  changed.wait_until(timeout, () => Unsent.is_empty())
}

fn keep_sending() {
  while changed.wait_until(() => not Unsent.is_empty() or Unsent.has_finished()) {
    text = Unsent.all()
    if text.is_empty() { return }
    _ = ScreenIo.draw(text)  // Nothing cancels this, so it only fails if the terminal has gone.
    Unsent.remove_first(text.size)
    changed.wake_all()
  }
}

// Runs `f`, and sends all that it queues, even after a signal.
pub fn send_while<R: Plain>(f: fn() -> R) -> R {
  (outcome, _) = tasks.all(
    () => {
      returned = f()
      Unsent.finish()
      changed.wake_all()
      returned
    },
    () => tasks.uncanceled(forever, keep_sending),
  )

  outcome
}
