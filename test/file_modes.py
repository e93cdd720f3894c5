#!/usr/bin/env python3
"""Checks the modes of the files that the built program, $PROGRAM, saves on a real disk."""
import os

from editor import Editor


def mode_after(keys, path, umask):
    with Editor(path, umask) as editor:
        editor.type(keys)
        assert editor.exit_code() == 0
    return os.stat(path).st_mode & 0o777


for umask, mode in [(0o002, 0o664), (0o022, 0o644), (0o077, 0o600)]:
    path = f"shot-{umask:o}.json"
    found = mode_after("nq", path, umask)
    assert found == mode, f"a new file has mode {found:o} under umask {umask:03o}"

    os.chmod(path, 0o640)
    assert mode_after("jnq", path, umask) == 0o640
