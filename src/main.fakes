// A fake terminal and disk, for tests that call main themselves.
import sockets { FakeSignals }
import system { FakeDisk, FakeEnv, FakeLog, FakeStdin, FakeStdout }
import unix { FakeTerminal }

with Env = FakeEnv { vars: Map(), arguments: ["shot.json"] },
  Fs, Disk = FakeDisk.new(),
  Log = FakeLog.new(),
  Signals = FakeSignals.new(),
  Stdin = FakeStdin { input: [], stays_open: true },
  Stdout, Console = FakeStdout.new(),
  Terminal = FakeTerminal.new()

// This looks straight at the fake disk, so it never waits.
pub fn has_file(name: Str, text: Str) -> Bool {
  Fs.files.get(name) is some(found) and found == text
}
