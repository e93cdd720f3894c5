#!/usr/bin/env python3
"""Gives the built program, $PROGRAM, eight cycles that stay out of step, for an hour and for longer."""
import json
import os
import subprocess

PROGRAM = os.environ["PROGRAM"]
PASSES = [7, 11, 13, 17, 19, 23, 29, 31]


def layer(frames, length):
    holds = [{"start": at, "frames": 1, "content": {"drawing": f"C{frames}_{at}"}} for at in range(1, frames + 1)]
    cycle = {"start": 1, "frames": length, "content": {"cycle": {"length": frames, "holds": holds}}}
    return {"name": f"L{frames}", "lane": {"length": length, "holds": [cycle]}}


def write_shot(length):
    text = json.dumps({"length": length, "layers": [layer(frames, length) for frames in PASSES]})
    with open("shot.json", "w") as file:
        file.write(text)
    return text


write_shot(86_400)
printed = subprocess.check_output([PROGRAM, "--print", "shot.json"], encoding="utf-8").splitlines()
assert printed[0] == f"86,400 frames · {sum(PASSES)} drawings · 86,400 pictures", printed[0]

written = write_shot(1_000_000_000)
for options in [[], ["--print"]]:
    ended = subprocess.run([PROGRAM, *options, "shot.json"], capture_output=True, encoding="utf-8", timeout=1)
    assert ended.returncode == 1 and ended.stdout == "" and "86,400 frames" in ended.stderr, ended
    with open("shot.json") as file:
        assert file.read() == written
