#!/usr/bin/env python3
"""Prints and edits a ten-minute shot of ten layers with the built program, $PROGRAM."""
import fcntl
import json
import os
import pty
import struct
import subprocess
import termios

PROGRAM = os.environ["PROGRAM"]
FRAMES = 10 * 60 * 24
LAYERS = 10


def drawing(layer, frame):
    """Each layer is on twos, and reuses a different number of drawings."""
    return f"D{(frame - 1) // 2 % (50 + layer)}"


def lane(layer):
    holds = [
        {"start": start, "frames": 2, "content": {"drawing": drawing(layer, start)}}
        for start in range(1, FRAMES, 2)
    ]
    return {"length": FRAMES, "holds": holds}


with open("long.json", "w") as file:
    layers = [{"name": f"L{layer}", "lane": lane(layer)} for layer in range(LAYERS)]
    json.dump({"length": FRAMES, "layers": layers}, file)

pictures = {tuple(drawing(layer, frame) for layer in range(LAYERS)) for frame in range(1, FRAMES + 1)}
drawings = {name for picture in pictures for name in picture}
printed = subprocess.check_output([PROGRAM, "--print", "long.json"], encoding="utf-8").splitlines()
assert printed[0] == f"14,400 frames · {len(drawings)} drawings · {len(pictures):,} pictures", printed[0]
assert printed[2 + FRAMES].split()[0] == str(FRAMES)

keyboard, terminal = pty.openpty()
fcntl.ioctl(terminal, termios.TIOCSWINSZ, struct.pack("4H", 24, 80, 0, 0))
editor = subprocess.Popen([PROGRAM, "long.json"], stdin=terminal, stdout=terminal)
os.close(terminal)

screen = b""
while b"Picture" not in screen:
    screen += os.read(keyboard, 4096)

# Shift the second hold back and forth, and end with it one frame late and pinned.
os.write(keyboard, b"]" + b"JK" * 10 + b"Jpq")
try:
    while os.read(keyboard, 4096):
        pass
except OSError:
    pass  # On Linux, this is how a read says that the program has closed the terminal.

assert editor.wait() == 0
with open("long.json") as file:
    holds = json.load(file)["layers"][0]["lane"]["holds"]
timing = [(hold["start"], hold["frames"], hold["is_pinned"]) for hold in holds[:3]]
assert timing == [(1, 3, False), (4, 2, True), (6, 1, False)], timing
