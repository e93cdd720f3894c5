"""Helps scripts to drive the built program, $PROGRAM, on a terminal of its own."""
import contextlib
import fcntl
import os
import pty
import select
import struct
import subprocess
import termios
import time

PROGRAM = os.environ["PROGRAM"]


def printout(path):
    """Gives the lines that --print writes."""
    return subprocess.check_output([PROGRAM, "--print", path], encoding="utf-8").splitlines()


class Editor(contextlib.AbstractContextManager):
    def __init__(self, path, umask=0o022, command=(PROGRAM,)):
        self.keyboard, self.terminal = pty.openpty()
        fcntl.ioctl(self.terminal, termios.TIOCSWINSZ, struct.pack("4H", 24, 80, 0, 0))
        self.output = b""
        self.process = subprocess.Popen(
            [*command, path],
            stdin=self.terminal,
            stdout=self.terminal,
            stderr=self.terminal,
            umask=umask,
            start_new_session=True,
            preexec_fn=lambda: fcntl.ioctl(0, termios.TIOCSCTTY, 0),
        )
        self.wait_until(lambda: b"Picture" in self.output)

    def __exit__(self, *_):
        self.process.kill()
        self.process.wait()
        os.close(self.terminal)
        if self.keyboard:
            self.close_terminal()

    def type(self, keys):
        os.write(self.keyboard, keys.encode())

    def stop_output(self):
        termios.tcflow(self.terminal, termios.TCOOFF)

    def resume_output(self):
        termios.tcflow(self.terminal, termios.TCOON)

    def close_terminal(self):
        os.close(self.keyboard)
        self.keyboard = None

    def read(self):
        """Returns whether there was any output."""
        if not select.select([self.keyboard] if self.keyboard else [], [], [], 0.01)[0]:
            return False
        self.output += os.read(self.keyboard, 65536)
        return True

    def wait_until(self, look, seconds=60):
        """Reads the output until `look` gives something true, and returns that."""
        deadline = time.monotonic() + seconds
        while not (found := look()):
            assert time.monotonic() < deadline, f"not done in {seconds} s, after {self.output[-500:]}"
            self.read()
        return found

    def seconds_to_show(self, keys, *words):
        """Types the keys, and waits for all the words to be newly drawn."""
        started, seen = time.monotonic(), len(self.output)
        self.type(keys)
        self.wait_until(lambda: all(word.encode() in self.output[seen:] for word in words), seconds=30)
        return time.monotonic() - started

    def page_down(self, frames):
        """Moves by whole seconds. Use it before any change, since the refusal of u says when it's done."""
        self.seconds_to_show("\x1b[6~" * (frames // 24) + "u", "undo.")

    def exit_code(self, seconds=60):
        self.wait_until(lambda: self.process.poll() is not None, seconds)
        while self.read():
            pass
        return self.process.returncode
