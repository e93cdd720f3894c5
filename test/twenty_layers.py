"""Helps scripts to time keys on a shot of twenty layers, in the built program, $PROGRAM."""
import contextlib
import fcntl
import json
import os
import pty
import select
import struct
import subprocess
import termios
import time

PROGRAM = os.environ["PROGRAM"]
LAYERS = 20


def write_shot(frames):
    def lane(layer):
        holds = [
            {"start": start, "frames": 2, "content": {"drawing": f"D{start // 2 % (50 + layer)}"}}
            for start in range(1, frames, 2)
        ]
        return {"length": frames, "holds": holds}

    layers = [{"name": f"L{layer}", "lane": lane(layer)} for layer in range(LAYERS)]
    with open("shot.json", "w") as file:
        file.write(json.dumps({"length": frames, "layers": layers}))


def totals():
    return subprocess.check_output([PROGRAM, "--print", "shot.json"]).splitlines()[0]


def seconds_to_show(keyboard, keys, *words):
    started = time.monotonic()
    os.write(keyboard, keys.encode())
    drawn = b""
    while not all(word.encode() in drawn for word in words):
        assert select.select([keyboard], [], [], 30)[0], f"it didn't show {words}, but {drawn[-500:]}"
        drawn += os.read(keyboard, 65536)
    return time.monotonic() - started


@contextlib.contextmanager
def editing_the_middle(frames):
    """Gives the editor's keyboard, with the cursor just past half way. Afterwards it quits."""
    keyboard, terminal = pty.openpty()
    fcntl.ioctl(terminal, termios.TIOCSWINSZ, struct.pack("4H", 24, 80, 0, 0))
    editor = subprocess.Popen([PROGRAM, "shot.json"], stdin=terminal, stdout=terminal)
    os.close(terminal)

    try:
        seconds_to_show(keyboard, "", "Picture")

        # Page down to the middle. The refusal of u says that those keys are done.
        seconds_to_show(keyboard, "\x1b[6~" * (frames // 2 // 24) + "u", "undo.")
        yield keyboard
        os.write(keyboard, b"q")
        try:
            while os.read(keyboard, 65536):
                pass
        except OSError:
            pass  # On Linux, this is how a read says that the program has closed the terminal.

        assert editor.wait() == 0
    finally:
        editor.kill()
