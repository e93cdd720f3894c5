#!/usr/bin/env python3
"""Gives the built program, $PROGRAM, eight cycles that stay out of step, for an hour and for longer."""
import subprocess
from pathlib import Path

from editor import PROGRAM, printout
from shots import write_shot

PASSES = [7, 11, 13, 17, 19, 23, 29, 31]


def layer(frames, length):
    holds = [{"start": at, "frames": 1, "content": {"drawing": f"C{frames}_{at}"}} for at in range(1, frames + 1)]
    cycle = {"start": 1, "frames": length, "content": {"cycle": {"length": frames, "holds": holds}}}
    return {"name": f"L{frames}", "lane": {"length": length, "holds": [cycle]}}


def shot_of_cycles(length):
    return {"length": length, "layers": [layer(frames, length) for frames in PASSES]}


write_shot("shot.json", shot_of_cycles(86_400))
printed = printout("shot.json")
assert printed[0] == f"86,400 frames · {sum(PASSES)} drawings · 86,400 pictures", printed[0]

write_shot("shot.json", shot_of_cycles(1_000_000_000))
written = Path("shot.json").read_text()
for options in [[], ["--print"]]:
    ended = subprocess.run([PROGRAM, *options, "shot.json"], capture_output=True, encoding="utf-8", timeout=1)
    assert ended.returncode == 1 and ended.stdout == "" and "86,400 frames" in ended.stderr, ended
    assert Path("shot.json").read_text() == written
