#!/usr/bin/env python3
"""Sends a pose on twenty layers with the built program, $PROGRAM, in shots of ten minutes and an hour."""
import fcntl
import json
import os
import pty
import select
import struct
import subprocess
import termios
import time

PROGRAM = os.environ["PROGRAM"]
LAYERS = 20


def write_shot(frames):
    def lane(layer):
        holds = [
            {"start": start, "frames": 2, "content": {"drawing": f"D{start // 2 % (50 + layer)}"}}
            for start in range(1, frames, 2)
        ]
        return {"length": frames, "holds": holds}

    layers = [{"name": f"L{layer}", "lane": lane(layer)} for layer in range(LAYERS)]
    with open("shot.json", "w") as file:
        file.write(json.dumps({"length": frames, "layers": layers}))


def totals():
    return subprocess.check_output([PROGRAM, "--print", "shot.json"]).splitlines()[0]


def seconds_to_show(keyboard, keys, *words):
    started = time.monotonic()
    os.write(keyboard, keys.encode())
    drawn = b""
    while not all(word.encode() in drawn for word in words):
        assert select.select([keyboard], [], [], 30)[0], f"it didn't show {words}, but {drawn[-500:]}"
        drawn += os.read(keyboard, 65536)
    return time.monotonic() - started


def send_middle_pose(frames, earliest, latest):
    """Returns how long the slower of a refusal and a send took."""
    write_shot(frames)
    needed = totals()
    keyboard, terminal = pty.openpty()
    fcntl.ioctl(terminal, termios.TIOCSWINSZ, struct.pack("4H", 24, 80, 0, 0))
    editor = subprocess.Popen([PROGRAM, "shot.json"], stdin=terminal, stdout=terminal)
    os.close(terminal)

    sent_to = frames // 2 + 1001
    try:
        seconds_to_show(keyboard, "", "Picture")

        # Page down to the middle. The refusal of u says that those keys are done.
        seconds_to_show(keyboard, "\x1b[6~" * (frames // 2 // 24) + "u", "undo.")
        seconds_to_show(keyboard, "T", "frame:")
        refusing = seconds_to_show(keyboard, "2\r", earliest, latest)
        sending = seconds_to_show(keyboard, "T+1000\rT", "frame:")
        os.write(keyboard, b"\rq")
        try:
            while os.read(keyboard, 65536):
                pass
        except OSError:
            pass  # On Linux, this is how a read says that the program has closed the terminal.

        assert editor.wait() == 0
    finally:
        editor.kill()

    with open("shot.json") as file:
        for layer in json.load(file)["layers"]:
            assert layer["lane"]["holds"][frames // 4]["start"] == sent_to
    assert totals() == needed
    print(f"{frames} frames: refused in {refusing:.2f} s, sent in {sending:.2f} s")
    return max(refusing, sending)


assert send_middle_pose(14_400, "3,601", "10,801") < 1
send_middle_pose(86_400, "21,601", "64,801")
