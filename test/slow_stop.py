#!/usr/bin/env python3
"""Sends SIGTERM to the built program, $PROGRAM, while it's busy with an hour of twenty layers."""
import time
from pathlib import Path
from signal import SIGTERM

from editor import Editor
from shots import count_pins, shot_on_twos, write_shot

CHANGES = 24

write_shot("shot.json", shot_on_twos(86_400, layers=20))
with Editor("shot.json") as editor:
    Path("shot.json").write_text("{}")
    editor.type("p]" * CHANGES)
    time.sleep(1)
    editor.process.send_signal(SIGTERM)
    assert editor.exit_code() == -SIGTERM

assert count_pins("shot.json.unsaved") == CHANGES
