#!/usr/bin/env python3
"""Changes a sheet and leaves the built program, $PROGRAM, while its terminal takes no output."""
import contextlib
import os
import tempfile
import time
from pathlib import Path
from signal import SIGHUP, SIGTERM

from editor import Editor
from shots import holds

MINE = [("A1", 1, 2), ("A2", 3, 48)]

# Other scripts save huge sheets meanwhile, and a sync on their disk would wait for those.
QUIET_DISK = "/dev/shm" if os.access("/dev/shm", os.W_OK) else "."


@contextlib.contextmanager
def frozen_session():
    with tempfile.TemporaryDirectory(dir=QUIET_DISK) as folder, Editor(f"{folder}/shot.json") as editor:
        path = Path(folder) / "shot.json"
        editor.type("njj")
        editor.wait_until(path.exists)
        editor.stop_output()
        yield editor, path


for keys, signal, code in [
    ("n", SIGTERM, -SIGTERM),
    ("n", SIGHUP, -SIGHUP),
    ("nq", None, 0),
    ("nP", None, 0),
    ("n\x03", None, 130),
]:
    with frozen_session() as (editor, path):
        editor.type(keys)
        time.sleep(0.15)
        if signal:
            editor.process.send_signal(signal)
        editor.wait_until(lambda: holds(path) == MINE, seconds=0.85)

        editor.resume_output()
        assert editor.exit_code() == code
        assert (b"Drawings: A1, A2" in editor.output) == (keys == "nP")

# A signal ends the editor, even after q, though the terminal never takes output again.
for keys in ["n", "nq"]:
    with frozen_session() as (editor, path):
        path.write_text("{}")
        editor.type(keys)
        time.sleep(0.15)
        editor.process.send_signal(SIGTERM)
        assert editor.process.wait(timeout=20) == -SIGTERM
        assert holds(f"{path}.unsaved") == MINE and path.read_text() == "{}"
