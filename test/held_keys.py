#!/usr/bin/env python3
"""Sends 200 changes at once to the built program, $PROGRAM, on a ten-minute shot of twenty layers."""
import fcntl
import json
import os
import pty
import select
import struct
import subprocess
import termios
import time

PROGRAM = os.environ["PROGRAM"]
FRAMES = 10 * 60 * 24
LAYERS = 20
CHANGES = 200


def lane(layer):
    holds = [
        {"start": start, "frames": 2, "content": {"drawing": f"D{start // 2 % (50 + layer)}"}}
        for start in range(1, FRAMES, 2)
    ]
    return {"length": FRAMES, "holds": holds}


def pins():
    with open("shot.json", "rb") as file:
        return file.read().count(b'"is_pinned": true')


with open("shot.json", "w") as file:
    layers = [{"name": f"L{layer}", "lane": lane(layer)} for layer in range(LAYERS)]
    json.dump({"length": FRAMES, "layers": layers}, file)

keyboard, terminal = pty.openpty()
fcntl.ioctl(terminal, termios.TIOCSWINSZ, struct.pack("4H", 24, 80, 0, 0))
editor = subprocess.Popen([PROGRAM, "shot.json"], stdin=terminal, stdout=terminal)
os.close(terminal)

screen = b""
while b"Picture" not in screen:
    screen += os.read(keyboard, 4096)

# Each p pins one more hold, so the pins in the file say how many of the keys it has.
started = time.monotonic()
os.write(keyboard, b"p]" * CHANGES + b"q")
first_save = 0
try:
    while True:
        first_save = first_save or pins()
        if select.select([keyboard], [], [], 0.05)[0] and not os.read(keyboard, 65536):
            break
except OSError:
    pass  # On Linux, this is how a read says that the program has closed the terminal.

assert editor.wait() == 0
seconds = time.monotonic() - started
assert pins() == CHANGES
assert seconds <= 1 or 0 < first_save < CHANGES, f"the first save in {seconds:.1f} s had {first_save} changes"
