#!/usr/bin/env python3
"""Types behind slow changes in the built program, $PROGRAM, on an hour of twenty layers."""
import time

from editor import Editor
from shots import holds, shot_on_twos, write_shot

FRAMES = 86_400

shot = shot_on_twos(FRAMES, layers=20)
shot["layers"][0]["lane"]["holds"] = [
    {"start": start, "frames": frames, "content": {"drawing": name}}
    for name, start, frames in [("A1", 1, 2), ("A2", 3, 2), ("A3", 5, 2), ("A4", 7, FRAMES - 6)]
]
write_shot("shot.json", shot)

with Editor("shot.json") as editor:
    editor.type("jjjjjjv")
    for key in "J\x1b[kx":
        time.sleep(0.2)
        editor.type(key)

    # These take several reads, which end partway through an arrow.
    editor.type("\x1b[B" * 2000 + "xq")
    assert editor.exit_code() == 0

assert holds("shot.json") == [("A1", 1, 2), ("A2", 3, 3), ("A3", 5, 7), ("A4", 8, 2003)]
