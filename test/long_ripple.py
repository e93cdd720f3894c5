#!/usr/bin/env python3
"""Adds and takes out a frame on twenty layers with the built program, $PROGRAM, in long shots."""
import json
import os

from twenty_layers import editing_the_middle, seconds_to_show, totals, write_shot


def ripple_the_middle(frames, key, by):
    """Returns how long the key took."""
    write_shot(frames)
    counts = totals().split()[1:]
    with editing_the_middle(frames) as keyboard:
        # The question that L asks is only shown once the key before it is done.
        seconds = seconds_to_show(keyboard, key + "L", "shot:")
        os.write(keyboard, b"\r")

    middle = frames // 2 + 1
    starts = [start + by if start > middle else start for start in range(1, frames, 2)]
    with open("shot.json") as file:
        for layer in json.load(file)["layers"]:
            assert [hold["start"] for hold in layer["lane"]["holds"]] == starts
    assert totals().split() == [f"{frames + by:,}".encode(), *counts]
    print(f"{frames} frames: {key} took {seconds:.2f} s")
    return seconds


assert ripple_the_middle(14_400, "i", 1) < 1
assert ripple_the_middle(14_400, "d", -1) < 1

# The cursor is paged down by whole seconds, so this is the longest such shot with room for i.
ripple_the_middle(86_352, "i", 1)
