#!/usr/bin/env python3
"""Sends 200 changes at once to the built program, $PROGRAM, on a ten-minute shot of twenty layers."""
import time

from editor import Editor
from shots import count_pins, shot_on_twos, write_shot

CHANGES = 200

write_shot("shot.json", shot_on_twos(14_400, layers=20))
with Editor("shot.json") as editor:
    # Each p pins one more hold, so the pins in the file say how many of the keys it has.
    started = time.monotonic()
    editor.type("p]" * CHANGES + "q")
    first_save = editor.wait_until(lambda: count_pins("shot.json"))
    assert editor.exit_code(seconds=300) == 0
    seconds = time.monotonic() - started

assert count_pins("shot.json") == CHANGES
assert seconds <= 1 or first_save < CHANGES, f"the first save in {seconds:.1f} s had {first_save} changes"
