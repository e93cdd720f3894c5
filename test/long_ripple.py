#!/usr/bin/env python3
"""Adds and takes out a frame on twenty layers with the built program, $PROGRAM, in long shots."""
from editor import Editor, printout
from shots import lanes, shot_on_twos, write_shot


def ripple_the_middle(frames, key, by):
    """Returns how long the key took."""
    write_shot("shot.json", shot_on_twos(frames, layers=20))
    counts = printout("shot.json")[0].split()[1:]
    with Editor("shot.json") as editor:
        editor.page_down(frames // 2)

        # The question that L asks is only shown once the key before it is done.
        seconds = editor.seconds_to_show(key + "L", "shot:")
        editor.type("\rq")
        assert editor.exit_code() == 0

    middle = frames // 2 + 1
    starts = [start + by if start > middle else start for start in range(1, frames, 2)]
    for holds in lanes("shot.json"):
        assert [hold["start"] for hold in holds] == starts
    assert printout("shot.json")[0].split() == [f"{frames + by:,}", *counts]
    print(f"{frames} frames: {key} took {seconds:.2f} s")
    return seconds


assert ripple_the_middle(14_400, "i", 1) < 1
assert ripple_the_middle(14_400, "d", -1) < 1

# The cursor is paged down by whole seconds, so this is the longest such shot with room for i.
ripple_the_middle(86_352, "i", 1)
