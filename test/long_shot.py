#!/usr/bin/env python3
"""Prints and edits a ten-minute shot of ten layers with the built program, $PROGRAM."""
from editor import Editor, printout
from shots import drawing_on_twos, lanes, shot_on_twos, write_shot

FRAMES = 10 * 60 * 24
LAYERS = 10

write_shot("long.json", shot_on_twos(FRAMES, LAYERS))
pictures = {tuple(drawing_on_twos(layer, frame) for layer in range(LAYERS)) for frame in range(1, FRAMES + 1)}
drawings = {name for picture in pictures for name in picture}
printed = printout("long.json")
assert printed[0] == f"14,400 frames · {len(drawings)} drawings · {len(pictures):,} pictures", printed[0]
assert printed[2 + FRAMES].split()[0] == str(FRAMES)

with Editor("long.json") as editor:
    # Shift the second hold back and forth, and end with it one frame late and pinned.
    editor.type("]" + "JK" * 10 + "Jpq")
    assert editor.exit_code() == 0

timing = [(hold["start"], hold["frames"], hold["is_pinned"]) for hold in lanes("long.json")[0][:3]]
assert timing == [(1, 3, False), (4, 2, True), (6, 1, False)], timing
