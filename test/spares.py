#!/usr/bin/env python3
"""Leaves the built program, $PROGRAM, in each way, after something else has spoiled its file."""
import contextlib
import os
import shutil
import tempfile
from pathlib import Path
from signal import SIGHUP, SIGTERM

from editor import PROGRAM, Editor, printout
from shots import holds, lanes, write_shot

MINE = [("A1", 1, 2), ("A2", 3, 48)]

# Each way to leave, and its exit code.
DEPARTURES = [
    (lambda editor: editor.type("q"), 1),
    (lambda editor: editor.type("\x03"), 1),
    (lambda editor: editor.process.send_signal(SIGTERM), -SIGTERM),
    (lambda editor: editor.process.send_signal(SIGHUP), -SIGHUP),
    (Editor.close_terminal, -SIGHUP),
]

# The sheets are outside the working folder, where the program's limits have to allow a spare too.
os.mkdir("elsewhere")
os.chdir("elsewhere")


@contextlib.contextmanager
def unsaved_session(spoil=lambda path: path.write_text("{}")):
    folder = Path(tempfile.mkdtemp(dir=".."))
    with Editor(folder / "shot.json") as editor:
        editor.type("n")
        editor.wait_until((folder / "shot.json").exists)
        spoil(folder / "shot.json")
        editor.type("jjn")
        editor.wait_until(lambda: b"saved:" in editor.output)
        assert not list(folder.glob("*.unsaved*"))
        yield editor, folder


for depart, code in DEPARTURES:
    with unsaved_session() as (editor, folder):
        depart(editor)
        assert editor.exit_code() == code
    spare = folder / "shot.json.unsaved"
    assert holds(spare) == MINE and spare.stat().st_mode & 0o777 == 0o600
    assert "Drawings: A1, A2" in printout(spare)
    assert sorted(os.listdir(folder)) == ["shot.json", "shot.json.unsaved"]
    assert (folder / "shot.json").read_text() == "{}" and b'"layers"' not in editor.output
    assert bytes(spare) in editor.output or depart is Editor.close_terminal

with unsaved_session(spoil=Path.unlink) as (editor, folder):
    editor.type("q")
    assert editor.exit_code() == 1
assert os.listdir(folder) == ["shot.json.unsaved"] and holds(folder / "shot.json.unsaved") == MINE

with unsaved_session() as (editor, folder):
    (folder / "shot.json.unsaved").write_text("earlier")
    (folder / "shot.json.unsaved-2").symlink_to("../nothing")
    editor.type("q")
    assert editor.exit_code() == 1
assert holds(folder / "shot.json.unsaved-3") == MINE and b"shot.json.unsaved-3" in editor.output
assert (folder / "shot.json.unsaved").read_text() == "earlier"
assert os.readlink(folder / "shot.json.unsaved-2") == "../nothing" and not (folder / "../nothing").exists()

with unsaved_session(spoil=lambda path: shutil.rmtree(path.parent)) as (editor, folder):
    editor.type("q")
    assert editor.exit_code() == 1
assert b'"drawing": "A2"' in editor.output and not folder.exists()

# P prints nothing if the sheet went in a spare. The spare can be edited, and stays private.
with unsaved_session() as (editor, folder):
    editor.type("P")
    assert editor.exit_code() == 1
spare = folder / "shot.json.unsaved"
assert holds(spare) == MINE and bytes(spare) in editor.output and b"Drawings:" not in editor.output
with Editor(spare) as editor:
    editor.type("pq")
    assert editor.exit_code() == 0
assert lanes(spare)[0][0]["is_pinned"] and spare.stat().st_mode & 0o777 == 0o600
assert sorted(os.listdir(folder)) == ["shot.json", "shot.json.unsaved"]

# A sheet is saved through a link, but its spare goes beside the link.
folder = Path(tempfile.mkdtemp(dir=".."))
link, real = folder / "shot.json", folder / "real/a.json"
real.parent.mkdir()
write_shot(real, {"length": 48, "layers": [{"name": "Layer 1", "lane": {"length": 48, "holds": []}}]})
link.symlink_to("real/a.json")
with Editor(link) as editor:
    editor.type("nq")
    assert editor.exit_code() == 0
assert link.is_symlink() and holds(real) == [("A1", 1, 48)]
with Editor(link) as editor:
    real.write_text("{}")
    editor.type("jjnq")
    assert editor.exit_code() == 1
assert holds(folder / "shot.json.unsaved") == MINE and os.listdir(real.parent) == ["a.json"]

# A shell's `kill` resumes a suspended editor in the background, where it can't take the terminal back.
shell = ["bash", "-c", 'set -m; "$0" "$1"; kill %1; read', PROGRAM]
with Editor("shot.json", command=shell) as editor:
    Path("shot.json").write_text("{}")
    editor.type("njjn\x1a")
    editor.wait_until(lambda: b"shot.json.unsaved" in editor.output)
assert holds("shot.json.unsaved") == MINE
