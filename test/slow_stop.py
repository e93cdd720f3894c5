#!/usr/bin/env python3
"""Sends SIGTERM to the built program, $PROGRAM, while it's busy with an hour of twenty layers."""
import time
from pathlib import Path
from signal import SIGTERM

from editor import Editor
from twenty_layers import write_shot

CHANGES = 24

write_shot(86_400)
with Editor("shot.json") as editor:
    Path("shot.json").write_text("{}")
    editor.type("p]" * CHANGES)
    time.sleep(1)
    editor.process.send_signal(SIGTERM)
    assert editor.exit_code() == -SIGTERM

assert Path("shot.json.unsaved").read_bytes().count(b'"is_pinned": true') == CHANGES
