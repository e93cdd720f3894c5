"""Helps scripts to drive the built program, $PROGRAM, on a terminal of its own."""
import contextlib
import fcntl
import json
import os
import pty
import select
import struct
import subprocess
import termios
import time

PROGRAM = os.environ["PROGRAM"]


def holds(path):
    """Gives the front layer's drawings, each with its first and last frame, or None if there's no file."""
    if not os.path.exists(path):
        return None
    with open(path) as file:
        found = json.load(file)["layers"][0]["lane"]["holds"]
    return [(hold["content"]["drawing"], hold["start"], hold["start"] + hold["frames"] - 1) for hold in found]


class Editor(contextlib.AbstractContextManager):
    def __init__(self, path, umask=0o022, command=(PROGRAM,)):
        self.keyboard, self.terminal = pty.openpty()
        fcntl.ioctl(self.terminal, termios.TIOCSWINSZ, struct.pack("4H", 24, 80, 0, 0))
        self.output = b""
        self.process = subprocess.Popen(
            [*command, path],
            stdin=self.terminal,
            stdout=self.terminal,
            stderr=self.terminal,
            umask=umask,
            start_new_session=True,
            preexec_fn=lambda: fcntl.ioctl(0, termios.TIOCSCTTY, 0),
        )
        self.wait_until(lambda: b"Picture" in self.output)

    def __exit__(self, *_):
        self.process.kill()
        self.process.wait()

    def type(self, keys):
        os.write(self.keyboard, keys.encode())

    def stop_output(self):
        termios.tcflow(self.terminal, termios.TCOOFF)

    def resume_output(self):
        termios.tcflow(self.terminal, termios.TCOON)

    def close_terminal(self):
        os.close(self.keyboard)
        self.keyboard = None

    def read(self):
        """Returns whether there was any output."""
        if not select.select([self.keyboard] if self.keyboard else [], [], [], 0.01)[0]:
            return False
        self.output += os.read(self.keyboard, 65536)
        return True

    def wait_until(self, is_done, seconds=60):
        deadline = time.monotonic() + seconds
        while not is_done():
            assert time.monotonic() < deadline, f"not done in {seconds} s, after {self.output[-200:]}"
            self.read()

    def exit_code(self):
        self.wait_until(lambda: self.process.poll() is not None)
        while self.read():
            pass
        return self.process.returncode
